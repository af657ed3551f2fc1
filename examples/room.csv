hours,rh
0,50.0
6,48.8
12,43.2
18,44.5
24,50.0
30,48.8
36,43.3
42,44.6
48,50.1
54,49.0
60,43.5
66,44.7
72,50.3
78,49.2
84,43.7
90,45.0
96,50.6
102,49.5
108,44.0
114,45.3
120,51.0
126,49.8
132,44.4
138,45.7
144,51.4
150,50.3
156,44.9
162,46.2
168,51.9
174,50.8
180,45.4
186,46.7
192,52.4
198,51.4
200,53.0
200.1,95.0
200.25,53.0
204,46.0
210,47.3
216,53.0
222,52.0
228,46.6
234,48.0
240,53.7
246,52.6
252,47.3
258,48.7
264,54.4
270,53.4
276,48.0
282,49.4
288,55.1
294,54.1
300,48.8
306,50.2
312,55.9
318,54.9
324,49.5
330,50.9
336,56.7
342,55.7
348,50.3
354,51.7
360,57.5
366,56.5
372,51.1
378,52.5
384,58.3
390,57.3
396,51.9
402,53.3
408,59.1
414,58.1
420,52.7
426,54.1
432,59.9
438,58.8
444,53.5
450,54.9
456,60.6
462,59.6
468,54.3
474,55.7
480,61.4
486,60.3
492,55.0
498,56.4
504,62.1
510,61.0
516,55.7
522,57.1
528,62.7
534,61.7
540,56.3
546,57.7
552,63.4
558,62.3
564,56.9
570,58.3
576,63.9
582,62.9
588,57.5
594,58.8
600,64.4
606,63.3
612,57.9
618,59.2
624,64.9
630,63.8
636,58.3
642,59.6
648,65.2
654,64.1
660,58.7
666,59.9
672,65.5
678,64.4
684,58.9
690,60.2
696,65.8
702,64.6
708,59.1
714,60.3
720,65.9
726,64.7
732,59.2
738,60.4
744,66.0
750,64.8
756,59.2
762,60.4
768,65.9
774,64.7
780,59.2
786,60.3
792,65.8
798,64.6
804,59.0
810,60.2
816,65.7
822,64.4
828,58.8
834,59.9
840,65.4
846,64.1
852,58.5
858,59.6
864,65.1
870,63.8
876,58.1
882,59.2
888,64.7
894,63.3
900,57.7
906,58.8
912,64.2
918,62.9
924,57.2
930,58.3
936,63.7
942,62.3
948,56.6
954,57.7
960,63.1
966,61.7
972,56.0
978,57.1
984,62.4
990,61.0
996,55.3
1002,56.4
1008,61.7

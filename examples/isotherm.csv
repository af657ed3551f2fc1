rh,water
0,0
10,0.06
20,0.115
30,0.17
40,0.22
50,0.265
60,0.30
70,0.325
80,0.34
90,0.35
100,0.355

# Notes

## Open questions
- The spec doesn't say how the air and the gel start. They start in equilibrium with each other,
  at the room's first reading, unless the user says otherwise.
- The spec doesn't define the gel's exchange rate. It's taken as a linear driving force: each hour,
  that fraction of the gap between the water that the gel holds and what the isotherm gives.
- The spec doesn't say what happens beyond the ends of the isotherm. A run that takes the case
  there is rejected, since any answer would rest on a guess about the gel.

## Rules that must always hold
1. An isotherm that decreases anywhere is refused, and every pair of rows where it does is named.
2. I never see results from a run that made or lost water: what the air and the gel gained is what
   leaked in, within the tolerance.
3. No step passes over a reading of the room, so even the briefest spike reaches the case.
4. The humidity that I'm shown is the model's, to 0.01 % RH, however fast or slow the gel is.
5. I'm never told that the case stayed safe when it didn't, and the time I'm given is the first.
6. No result rests on a guess about the gel beyond my isotherm's rows.

## Other rules
- A case that starts outside the safe range is reported as such, even if it comes inside later.
- Rows out of order are refused and named, not sorted. A file's faults are reported in turn: all its
  bad cells, then all its rows out of order, then all its decreases.
- The room may go beyond the isotherm's rows, as long as the case doesn't.
- A run is rejected if it tries ten million steps between two readings of the room, or needs a step
  that's too short to add to the hour that it has reached.
- `--every` is at least 0.001 hours, since that's how finely times are printed.

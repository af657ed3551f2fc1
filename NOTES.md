# Notes

## Open questions
- The spec doesn't say how the air and the gel start. They start in equilibrium with each other,
  at the room's first reading, unless the user says otherwise.
- The spec doesn't define the gel's exchange rate. It's taken as a linear driving force: each hour,
  that fraction of the gap between the water that the gel holds and what the isotherm gives.
- The spec doesn't say what happens beyond the ends of the isotherm. A run that takes the case
  there is rejected, since any answer would rest on a guess about the gel.
- Should the verdict say when a case is too close to call? Today a case counts as outside once it's
  0.0001 % RH past a limit, so rule 5 holds only that closely, and a slow exit is reported late.
  With a limit of 55 and a time constant of 1,000 hours, a room at 55.1 gives an exit 2 hours late
  in 3,932, one at 55.01 gives 16 hours late in 6,217, and one at 55.00009 "stays within". The
  alternative is a third verdict, or a span of times, for a case within 0.01 % RH of a limit.
- Will anyone give hours since 1970, with gel that responds in a fraction of a second? If that gel
  starts out of equilibrium, the run is rejected, from about 100,000 exchanges an hour in a
  well-buffered case. The alternative is to count time internally from the first reading.
- Should the water balance allow for rounding? Its tolerance is fixed, so that nothing can hide a
  loss. But 2 kg of gel in 20 liters of air, at 100 air changes a day, is rejected after seven years
  of identical readings a minute apart. The alternative is a tolerance that grows with the gel and
  the number of steps.
- Should a row of empty cells be skipped, as an empty line is? A spreadsheet saves a blank row that
  way. It's refused and named today, since it may be a reading that's missing.

## Rules that must always hold
1. An isotherm that decreases anywhere is refused, and every pair of rows where it does is named.
2. I never see results from a run that made or lost water: what the air and the gel gained is what
   leaked in, within the tolerance.
3. No step passes over a reading of the room, so even the briefest spike reaches the case.
4. The humidity that I'm shown is the model's, to 0.01 % RH, however fast or slow the gel is.
5. I'm never told that the case stayed safe when it didn't, and the time I'm given is the first.
6. No result rests on a guess about the gel beyond my isotherm's rows.

## Other rules
- A case that starts outside the safe range is reported as such, even if it comes inside later.
- Rows out of order are refused and named, not sorted. A file's faults are reported in turn: all its
  bad cells, then all its rows out of order, then all its decreases.
- The room may go beyond the isotherm's rows, as long as the case doesn't.
- A run is rejected if it tries ten million steps between two readings of the room, or needs a step
  that's too short to add to the hour that it has reached.
- `--every` is at least 0.001 hours, since that's how finely times are printed.
- A row of the table that would print with the same time as the one before it, or as the last, is
  merged into a later row. The first and last rows are always printed.

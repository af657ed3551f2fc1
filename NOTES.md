# Notes

## Rules that must always hold
1. An isotherm that decreases anywhere is refused, and every pair of rows where it does is named.
2. No result, of a run or in any line of a search, rests on water that was made or lost, or on a
   guess about the gel beyond my isotherm's rows. What the air and the gel gained is what leaked in,
   within the tolerance.
3. No step passes over a reading of the room, so even the briefest spike reaches the case.
4. The humidity that I'm shown is the model's, to 0.01 % RH, however fast or slow the gel is.
5. From the end of the settling time on, I'm told of the first moment that the case is outside the
   safe range, so I'm never told that it stayed safe when it didn't. That's of the computed humidity,
   which counts as outside when it's more than 0.0001 % RH past a limit.
6. I never get results from an isotherm with more than 2 grams of water per gram of gel in any row,
   or from a record with no humidity above 1.
7. Adding blank rows to either file changes nothing but the row and line numbers in messages.
8. A line with anything written in it is never skipped. Whenever I get results, every such line, in
   both files, was used as one row.
9. The order is safe: a plain run with its grams, conditioning and settling time stays within the
   range once settled, with the same table and summary.
10. No fewer packs, from 1 up, at any conditioning that I listed, would have been enough.
11. A run's table, and the figures under its verdict, are the same with or without `--settle`.
12. With a settling time, the air starts at my `--air-rh` or the room's first reading, and is never
    assumed to be at my `--gel-rh`.
13. I never get results with an option's value dropped for a later one.

## Other rules
These are the ones that neither SPEC.md nor README.md gives.

### Options
- `--settle` is compared with the record's length as the hours are written, so 0.1 is too long for a
  record from hour 0.7 to 0.8. A fault in either file is reported before a `--settle` that's too long.
- `--every` is at least 0.001 hours, since that's how finely times are printed.
- Conditionings are compared as numbers, so `50,50.0` is a repeat. The list can't have spaces.

### Files
- A file with a zero byte in its line of headings, such as a workbook or UTF-16, is refused as not
  plain text.
- Any character in a cell but a space or a tab counts as written, even a no-break space.
- Reading stops at the first row that isn't valid CSV, has a line break in a cell, or has the wrong
  headings or number of cells. If that row has several of those faults, only the first in this list
  is reported.
- Rows out of order are refused and named, not sorted. A file's faults are reported in turn: all its
  bad cells, such as a `water` that isn't from 0 to 2, then all its rows out of order, then all its
  decreases.

### Runs
- A case that's outside the safe range when its settling time ends, or at the start if it has none,
  is reported as such, even if it comes inside later.
- The room may go beyond the isotherm's rows.
- A run is rejected if it tries ten million steps between two readings of the room, or needs a step
  that's too short to add to the hour that it has reached. When that happens depends on the gel's
  mass as well as its speed: starting out of equilibrium at hour 499,000, in 0.5 m³, 500 kg was
  rejected at 10,000 exchanges an hour, while 500 g ran at a million.
- A row of the table that would print with the same time as the one before it, or as the last, is
  merged into a later row. The first and last rows are always printed.

### Searches
- A trial that leaves the safe range and the isotherm's rows at the same moment is just not enough.
  But gel that starts beyond the rows rejects the search, even if the case starts outside the range.
- A rejected search names its first rejected trial, by the list's order and then by packs. Trials with
  more packs than their conditioning needs don't count, but a conditioning that isn't ordered does.
- The trial that lasts longest is chosen by its hours from the record's start, rounded to 0.001, and
  then by fewer packs.
- The order's tie-break compares each trial's closest approach to a safe limit, rounded to 0.01 % RH.

# Notes

## Rules that must always hold
1. An isotherm that decreases anywhere is refused, and every pair of rows where it does is named.
2. I never see results from a run that made or lost water: what the air and the gel gained is what
   leaked in, within the tolerance.
3. No step passes over a reading of the room, so even the briefest spike reaches the case.
4. The humidity that I'm shown is the model's, to 0.01 % RH, however fast or slow the gel is.
5. From the end of the settling time on, I'm told of the first moment that the case is outside the
   safe range, so I'm never told that it stayed safe when it didn't.
   That's of the computed humidity, which counts as outside when it's more than 0.0001 % RH past a
   limit. So it can't settle a case that comes within 0.01 % RH of a limit, and the time of an exit
   is less sure the more slowly the case gets there.
6. No result rests on a guess about the gel beyond my isotherm's rows.
7. I never get results from an isotherm with more than 2 grams of water per gram of gel in any row.
8. Adding blank rows to either file changes nothing but the row and line numbers in messages.
9. A row with anything written in it is never skipped.
10. The order is safe: a plain run with its grams, conditioning and settling time stays within the
    range once settled, with the same table and summary.
11. No fewer packs, from 1 up, at any conditioning that I listed, would have been enough.
12. No line of a search rests on lost water, or on a guess beyond my isotherm's rows.
13. A run's table, and the figures under its verdict, are the same with or without `--settle`.
14. Whenever I get results, every line with anything written in it, in both files, was used as one
    row.
15. With a settling time, the air starts at my `--air-rh` or the room's first reading, and is never
    assumed to be at my `--gel-rh`.
16. I never get results from a record with no humidity above 1.
17. I never get results with an option's value dropped for a later one.

## Other rules
- The air and the gel start in equilibrium with each other, at the room's first reading, unless the
  user says otherwise.
- The gel's exchange rate is a linear driving force: each hour, that fraction of the gap between the
  water that the gel holds and what the isotherm gives.
- There's no "too close to call" verdict, since no hygrometer reads that finely.
- A case that's outside the safe range when its settling time ends, or at the start if it has none,
  is reported as such, even if it comes inside later. A search's trial is then over.
- `--settle` is compared with the record's length as the hours are written, so 0.1 is too long for a
  record from hour 0.7 to 0.8. A fault in either file is reported before a `--settle` that's too long.
- Rows out of order are refused and named, not sorted. A file's faults are reported in turn: all its
  bad cells, then all its rows out of order, then all its decreases.
- A `water` cell that isn't from 0 to 2 is a bad cell. No value is ever converted from percent.
- A row is blank if all its cells are empty or hold only spaces and tabs. Any other character counts
  as written, even a no-break space.
- Reading stops at the first row that isn't valid CSV, has a line break in a cell, or has the wrong
  headings or number of cells. If that row has several of those faults, only the first in this list
  is reported.
- A file that's cut within its last number is read as it stands.
- A file with a zero byte in its line of headings, such as a workbook or UTF-16, is refused as not
  plain text.
- A run that takes the case beyond the isotherm's rows is rejected, unless it's a search's trial that
  is over by then. The room may go beyond the rows.
- Going beyond the isotherm's rows while settling rejects the run or the whole search, and no count
  is passed over.
- Gel with `--exchange 0` takes no part, so the isotherm's rows then reject no run and no search.
- A run is rejected if it tries ten million steps between two readings of the room, or needs a step
  that's too short to add to the hour that it has reached. So hours since 1970 may be rejected with
  gel that starts out of equilibrium, from about 100,000 exchanges an hour.
- The water balance's tolerance is fixed, so that nothing can hide a loss. A run that misses it only
  by rounding is rejected too.
- `--every` is at least 0.001 hours, since that's how finely times are printed.
- A row of the table that would print with the same time as the one before it, or as the last, is
  merged into a later row. The first and last rows are always printed.
- A trial that leaves the safe range and the isotherm's rows at the same moment is just not enough.
  But gel that starts beyond the rows rejects the search, even if the case starts outside the range.
- A rejected search names its first rejected trial, by the list's order and then by packs. Trials with
  more packs than their conditioning needs don't count, but a conditioning that isn't ordered does.
- The trial that lasts longest is chosen by its hours from the record's start, rounded to 0.001, and
  then by fewer packs.
- Of conditionings that need equally few packs, the order has the one whose closest approach to a
  safe limit once settled, rounded to 0.01 % RH, is farthest, and then the first listed.
- Conditionings are compared as numbers, so `50,50.0` is a repeat. The list can't have spaces.

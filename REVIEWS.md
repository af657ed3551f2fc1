# Reviews

## 2027-01-06, after `--settle`
**No bug found.**

Tried, on the built program:
- 30,000 random runs against a separately written exact solution, with level and steep isotherms,
  uneven readings, 10 g to 1000 kg of gel for each m³, and settling times. Every table was within
  0.01 % RH, and every verdict, side and time agreed. 18 were rejected, all with hours since 1970.
- About 2,000 random searches against a plain run of every count. The counts, "at best", "not
  settled in time", the ties and the order's table and summary agreed.
- `--settle` at 0, at an exit, at and just under the record's length, and malformed. Repeated options.
- Files with byte-order marks, odd line endings, stray quotes, other encodings and blank rows. Files
  that are doubled, cut short, swapped, linked or piped, and the program's own CSV as its input.
- Ten years a minute apart (3 to 7 s), and a year's search with 200 packs, ten conditionings and
  nearly all of it to settle (33 s).

### For the owner to decide
None of these breaks a written rule, but each could hurt a user. All use `--volume 0.5 --leak 2
--saturation 17.3 --safe-low 45 --safe-high 55`, and examples/isotherm.csv unless another is given.

1. **Ditto marks in a notes column hide readings, with no warning.** With this room and
   `--exchange 0.2 --gel 200`, the verdict is "The case stays within", at 50.00 to 50.00 % RH:

       hours,rh,note
       0,50,Gallery 3
       24,50,"
       48,95,"
       72,50,"
       96,50,"
       120,50,end

   Without the marks, the case goes above at hour 45.502. A search with `--pack 200 --max-packs 9
   --gel-rh 50` orders 1 pack, where 2 are needed. In CSV, each pair of marks makes one cell of
   what's between them, and README.md does ask for quotes to be quoted. But an odd number of marks
   is refused, and rule 9 says that no written row is skipped. It takes a file that's typed by hand,
   since a spreadsheet would quote the marks. Should a cell that spans lines be refused?
2. **Adding `--settle` can turn an order into a rejection.** This is NOTES.md's open question. Take
   a room of `0,75` and `96,75`, an isotherm of `40,0.22`, `50,0.265` and `60,0.30`, and
   `--exchange 0.2 --pack 100 --max-packs 20 --gel-rh 50`. The search orders 9 packs, which keep the
   case within 50.00 to 54.98 % RH throughout. With `--settle 72` it exits with 3 and orders nothing,
   because the trial of 1 pack passes 60 % RH at hour 28.745. So the isotherm has to cover where too
   little gel would go, and not just `--air-rh`. Should such a count be passed over, with a warning?
3. **`--settle` without `--air-rh` starts the air at the gel's conditioning,** as README.md says,
   though the ticket's case is closed on the gallery's air. With a room of `0,65` and `48,65`, and
   `--exchange 0.02 --pack 500 --max-packs 9 --gel-rh 48 --settle 1`, the search orders 1 pack and
   says "Once settled, the case stays within". With `--air-rh 65` it orders 3. Should the output
   point out that there was nothing to settle from?

Smaller things: a file that's cut within its last number, so that `100,55` is `100,5`, is read as it
stands. An option that's given twice takes its last value, so `--gel-rh 47.5 --gel-rh 50` searches
only 50. Hours since 1970 can be rejected at 400 exchanges an hour, and not only from NOTES.md's
100,000, but that took hundreds of kilograms of gel for each m³.

## 2027-01-06, a second look
**No bug found.**

Tried, on the built program:
- 900 year-long runs against a separately written Runge-Kutta model, with a row every 0.1 or 0.02
  hours, to see whether errors add up. They had daily swings, noise, stepped isotherms and gel that
  fills up. All six humidity columns were within 0.0052 % RH, of which printing accounts for 0.005.
- 40,000 runs in which the room and the start never pass the safe limits but often sit on them, and
  those are also the isotherm's ends. The cases ran from 0.1 liters to 50 m³, the isotherms had up to
  1,000 rows, and some hours were negative. Each said "stays within", as it must, within 3 s.
- README.md's gap about rounding, in 3,000 year-long runs with about 20 to 1000 kg of gel for each m³.
  Two missed the balance, both at 1000 kg, after months of mostly identical readings a minute apart.
- A stop signal during a search, input and output that stall for 35 s, closed and full outputs, odd
  file names, `-0`, decimal commas in options, huge hours, and 100,000 falls, which got a line each.
- The time of a search as only the isotherm changes.

### For the owner to decide
The first review's three questions are still open. These two use `--volume 0.5 --saturation 17.3`.

1. **A room's record in fractions gets a false all-clear for a dry case.** Take the example files and
   `--leak 1 --exchange 0.2 --gel 500 --gel-rh 10 --safe-low 0 --safe-high 20`. The case goes above
   its range after 9.9 days. With the room's `rh` divided by 100, so that 50 is 0.5, it "stays
   within". A search with `--pack 500 --max-packs 20` then orders 1 pack, where 6 are needed.
   README.md does ask for percent, and the table shows the room at 0.50. But a spreadsheet holds 50%
   as 0.5, and an isotherm in the wrong unit is refused. Should a record that never passes 1 be too?
2. **A level stretch anywhere in the isotherm can make a search five to seven times slower.** The
   ticket asked for "seconds, not minutes" at this size, and README.md says about 25 s. Take
   `--leak 24 --exchange 2 --safe-low 45 --safe-high 55 --pack 400 --max-packs 100
   --gel-rh 48,49,50,51,52`, on four cores, with this room:

       awk 'BEGIN { print "hours,rh"; for (i = 0; i <= 35040; i++)
         printf "%.2f,%.1f\n", i / 4, (i > 34560 ? 100 : 50 + 3 * sin(i / 15.28) + sin(i * i)) }'

   With examples/isotherm.csv it takes 5 s. Change its last row to `100,0.35`, far above the safe
   range, and the same order takes 26 s. This isotherm, which rounding makes level in many places,
   takes 62 s, but 9 s with `%.4f` for `%.3f`, again for the same order:

       awk 'BEGIN { print "rh,water"; for (i = 0; i <= 1000; i++)
         printf "%.1f,%.3f\n", i / 10, 0.4 * (1 - exp(-i / 450)) }'

   I didn't count it as a bug, since it took a leaky case and 1,001 rows to reach one minute. Is that
   fast enough?

#!/bin/sh
# Searches a year of 15-minute readings with 100 packs and five conditionings. The room is only
# flooded in the last days, so every trial has to run for nearly the whole year.
set -eu
. "$(dirname "$0")/helpers.sh"

awk 'BEGIN {
  print "hours,rh"
  for (i = 0; i <= 35040; i++) printf "%.2f,%.1f\n", i / 4, (i > 34560 ? 100 : 50 + 3 * sin(i / 15.28))
}' > room.csv
printf 'rh,water\n0,0\n40,0.22\n60,0.30\n100,0.355\n' > isotherm.csv

simulate() {
  "$PROGRAM" --room room.csv --isotherm isotherm.csv --volume 0.5 --saturation 17.3 \
    --leak 2 --exchange 0.2 --safe-low 45 --safe-high 55 "$@"
}

started=$(date +%s)
simulate --pack 25 --max-packs 100 --gel-rh 48,49,50,51,52 > found
[ $(($(date +%s) - started)) -lt 120 ] || { echo "the search took minutes"; exit 1; }

# The order is a plain run that's safe, and a pack fewer isn't.
set -- $(sed -n 's/^Order \(.*\) packs, \(.*\) g of dry gel, conditioned to \(.*\) % RH\.$/\1 \2 \3/p' found)
[ "$1" -gt 80 ]
simulate --gel "$2" --gel-rh "$3" > plain
expect_text plain 'stays within the safe range'
grep -v -e '^Gel at ' -e '^Order ' found | cmp - plain
for rh in 48 49 50 51 52; do
  simulate --gel $(($2 - 25)) --gel-rh $rh > plain
  expect_text plain 'first goes above'
done

# Nor is it much slower if the case is closed on damp air, and has a day to settle.
started=$(date +%s)
simulate --pack 25 --max-packs 100 --gel-rh 48,49,50,51,52 --air-rh 60 --settle 24.1 > found
[ $(($(date +%s) - started)) -lt 120 ] || { echo "the search with --settle took minutes"; exit 1; }

set -- $(sed -n 's/^Order .* packs, \(.*\) g of dry gel, conditioned to \(.*\) % RH\.$/\1 \2/p' found)
simulate --gel "$1" --gel-rh "$2" --air-rh 60 --settle 24.1 > plain
expect_text plain 'Once settled, the case stays within'
grep -v -e '^Gel at ' -e '^Order ' found | cmp - plain

# Without a settling time, only the verdict differs.
simulate --gel "$1" --gel-rh "$2" --air-rh 60 |
  sed 's/^The case starts above/Once settled, the case stays within/' | cmp - plain

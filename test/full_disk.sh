#!/bin/sh
# A run whose results couldn't all be written must not exit as a finished one does.
set -u

[ -w /dev/full ] || { echo "there's no /dev/full" > "$SKIP_FILE"; exit 0; }

printf 'hours,rh\n0,70\n48,70\n' > room.csv
printf 'rh,water\n0,0\n100,0.4\n' > isotherm.csv

simulate() {
  "$PROGRAM" --room room.csv --isotherm isotherm.csv --volume 0.5 --saturation 20 --leak 1 \
    --exchange 1 --safe-low 40 --safe-high 60 "$@"
}

expect_code() {
  [ "$1" -eq "$2" ] || { echo "$3: expected exit code $2, but got $1"; exit 1; }
}

simulate --gel 0 --csv > out 2> err
expect_code $? 0 "nothing lost"
simulate --gel 0 > /dev/full 2> err
expect_code $? 2 "table and summary lost"
simulate --gel 0 --csv > /dev/full 2> err
expect_code $? 2 "CSV lost"
simulate --gel 0 --csv > out 2> /dev/full
expect_code $? 2 "summary lost"

# The first finds an order, and the second doesn't.
for pack in 1000 1; do
  search() { simulate --pack $pack --max-packs 2 --gel-rh 50 "$@"; }
  search --csv > out 2> err
  expect_code $? 0 "nothing lost from a search"
  search > /dev/full 2> err
  expect_code $? 2 "findings lost"
  search --csv > out 2> /dev/full
  expect_code $? 2 "findings lost from standard error"
done

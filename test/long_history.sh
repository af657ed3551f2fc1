#!/bin/sh
# Runs the built program on ten years of readings, one every five minutes, with a single spike.
set -eu
. "$(dirname "$0")/helpers.sh"

awk 'BEGIN {
  print "hours,rh"
  for (i = 0; i <= 1051200; i++) {
    rh = i == 900000 ? 100 : 50 + 2 * sin(i / 45.8366)
    printf "%.4f,%.1f\n", i / 12, rh
  }
}' > room.csv
printf 'rh,water\n0,0\n40,0.22\n60,0.30\n100,0.355\n' > isotherm.csv

simulate() {
  "$PROGRAM" --room room.csv --isotherm isotherm.csv --volume 0.5 --saturation 17.3 \
    --leak 48 --exchange 2 --safe-low 45 --safe-high 55 "$@"
}

# The spike at hour 75000 takes an empty case out of its range, and gel absorbs it.
simulate --gel 0 > out
expect_text out 'first goes above the safe range of 45 to 55 % RH at hour 75000.0'

simulate --gel 2000 --every 1 --csv > out 2> err
expect_text err 'stays within the safe range'
[ "$(wc -l < out)" -eq 87602 ]
expect_text out ',100.00'

#!/bin/sh
# Checks every hour that the built program prints against a formula, over ten years of readings,
# one every five minutes, with very fast gel.
set -eu

# The room has a yearly and a daily wave. The gel holds 40 times what the air does, so with one air
# change an hour the case follows each wave with a time constant of 41 hours.
waves='
  function room(t) { return 50 + 20 * sin(year * t) + 5 * sin(day * t) }
  function lagged(w, t) {
    return (sin(w * t) - 41 * w * (cos(w * t) - exp(-t / 41))) / (1 + (41 * w) ^ 2)
  }
  function inside(t) { return 50 + 20 * lagged(year, t) + 5 * lagged(day, t) }
  BEGIN { day = atan2(0, -1) / 12; year = day / 365 }
'

awk "$waves"'BEGIN {
  print "hours,rh"
  for (i = 0; i <= 1051200; i++) printf "%.6f,%.6f\n", i / 12, room(i / 12)
}' > room.csv
printf 'rh,water\n0,0\n100,0.4\n' > isotherm.csv

"$PROGRAM" --room room.csv --isotherm isotherm.csv --volume 0.5 --saturation 20 --leak 24 \
  --gel 1000 --exchange 1e6 --safe-low 20 --safe-high 80 --every 1 --csv > out

[ "$(wc -l < out)" -eq 87602 ]
awk -F, "$waves"'NR > 1 && ($2 - inside($1)) ^ 2 > 0.01 ^ 2 {
  print "at hour " $1 " the case is at " $2 ", and should be at " inside($1)
  exit 1
}' out

#!/bin/sh
# Runs the built program, $PROGRAM, with large forecasts.
set -eu

# Runs a world for its timings, and then with them as its forecast.
foresee() {
  "$PROGRAM" "$@" --report timings > timings.csv
  "$PROGRAM" "$@" --forecast timings.csv --report transfers > out
  awk -F, 'NR > 1 && $7 <= $5 { exit 1 }' out
}

foresee --rows 1000000 --columns 1 --intervals 2
foresee --intervals 10000 --thaw 5000
test "$(wc -l < out)" -gt 5
foresee --rows 360 --columns 72 --intervals 100 --thaw 60 --ocean 60 --air 40 --ice 20
test "$(wc -l < out)" -gt 5

# This forecast refuses a transfer in every interval, and each is judged to the end of the run.
printf '1,ocean,1000000000\n1,air,1000000000\n' > busy.csv
"$PROGRAM" --rows 8 --columns 1 --intervals 50000 --ocean 2 --air 2 --ice 1 --forecast busy.csv > out
grep -q '^Total water' out

#!/bin/sh
# Runs the built program, $PROGRAM, with forecasts that change in every interval. Each may take at
# most three times as much processor time as no forecast does. slow/seasons.sh makes the runs longer.
set -eu

intervals=${INTERVALS:-1200}

if ! /usr/bin/time -f %U true 2> /dev/null; then
  echo "GNU time isn't installed" > "$SKIP_FILE"
  exit 0
fi

run() {
  /usr/bin/time -f %U -o seconds "$PROGRAM" --rows 360 --intervals "$intervals" \
    --ocean 60 --air 40 --ice 20 --report transfers "$@" > out
}

run
without=$(cat seconds)

# Takes a cooldown, and what awk should print for the interval $1.
foresee() {
  seq "$intervals" | awk "{ print $2 }" > forecast.csv
  run --forecast forecast.csv --cooldown "$1"
  echo "$(cat seconds) seconds against $without, with a cooldown of $1, for $2"
  awk -v without="$without" '$1 > 3 * without { exit 1 }' seconds
}

for cooldown in 0 1000000000; do
  foresee "$cooldown" '$1 ",ice," 12 + $1 % 2'
  test "$(wc -l < out)" = 1
done

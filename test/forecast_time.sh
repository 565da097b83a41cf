#!/bin/sh
# Times the built program, $PROGRAM, with forecasts that change in every interval. Each may take at
# most three times as much processor time as no forecast does. slow/forecast_time.sh makes the runs
# longer.
set -eu

intervals=${INTERVALS:-1200}

if ! /usr/bin/time -f %U true 2> /dev/null; then
  echo "GNU time isn't installed" > "$SKIP_FILE"
  exit 0
fi

run() {
  /usr/bin/time -f %U -o seconds "$PROGRAM" --rows 360 --intervals "$intervals" \
    --ocean 60 --air 40 --ice 20 --report transfers "$@" > out
}

run
without=$(cat seconds)

# Takes a cooldown, and what awk should print for the interval $1.
foresee() {
  seq "$intervals" | awk "{ print $2 }" > forecast.csv
  run --forecast forecast.csv --cooldown "$1"
  printf "%s seconds against %s, with a cooldown of %s, for %s\n" "$(cat seconds)" "$without" "$1" "$2"
  awk -v without="$without" '$1 > 3 * without { exit 1 }' seconds
}

for cooldown in 0 1000000000; do
  foresee "$cooldown" '$1 ",ice," 12 + $1 % 2'
  test "$(wc -l < out)" = 1
done

# These are drawn, so nothing can be gained by finding a repeat. They have noise, a trend, rare
# storms, heavy ice that ends halfway, and a line for every component.
foresee 0 '$1 ",ice," 1 + int(rand() * 40)'
foresee 100000 '$1 ",ice," int($1 / 100 + rand() * 10)'
foresee 10000 '$1 ",ice," (rand() < 0.01 ? 300 : 10 + int(rand() * 5))'
foresee 1000000000 '$1 ",ice," ($1 < '$((intervals / 2))' ? 20 : 1) + int(rand() * 5)'
foresee 0 '$1 ",ice," 12 + int(rand() * 2) "\n" $1 ",air," 30 + int(rand() * 7) "\n" $1 ",ocean," 45 + int(rand() * 5)'

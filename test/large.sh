#!/bin/sh
# Runs the built program, $PROGRAM, on large worlds. It checks its own rules, and exits with 1 if one
# is broken. With --compare, that includes that no policy changes the climate.
set -eu

run() {
  "$PROGRAM" "$@" > out
  grep -q '^Total water' out
}

run --rows 360 --columns 720 --intervals 30 --ocean 60 --air 40 --ice 20 --loss 10 --crash-rate 2 --compare
grep -q 'from ocean to ice' out

run --rows 360 --columns 72 --intervals 100 --ocean 60 --air 40 --ice 20 --loss 10 --crash-rate 2 --cooldown 20000 --compare
test "$(grep -c ' from ' out)" -gt 1

run --rows 1000000 --columns 1 --intervals 2
run --rows 1 --columns 1000000 --intervals 2
run --rows 4 --columns 1 --intervals 50000 --ocean 1 --air 1 --ice 1
run --rows 1000 --columns 10 --intervals 10 --ocean 500 --air 300 --ice 200
run --loss 99 --repeats 100 --crash-rate 100
run --delay 1000000 --downtime 1000000 --crash-rate 50 --worker-cost 1000000 --row-cost 1000000

#!/bin/sh
# Runs the built program, $PROGRAM, with 5,000 workers, which have to fit in 1 GB whatever the crews
# and prices. This takes about five minutes, and needs GNU time.
set -eu

kilobytes=$(mktemp)
trap 'rm "$kilobytes"' EXIT

run() {
  /usr/bin/time -f %M -o "$kilobytes" "$PROGRAM" --rows 10000 "$@" > /dev/null
  echo "$(cat "$kilobytes") KB for $*"
  test "$(cat "$kilobytes")" -lt 976000
}

run --thaw 30 --ocean 500 --air 500 --ice 4000
run --intervals 20 --ocean 2500 --air 1500 --ice 1000
run --thaw 30 --ocean 1 --air 1 --ice 4998 --worker-cost 0 --row-cost 1
run --thaw 30 --ocean 4990 --air 5 --ice 5 --row-cost 1000
run --thaw 30 --ocean 1700 --air 1700 --ice 1600 --worker-cost 0 --row-cost 0

#!/bin/sh
# Runs the built program, $PROGRAM, with 5,000 workers, which have to fit in 1 GB. This run is cut
# short, and slow/crowds.sh has longer ones.
set -eu

if ! /usr/bin/time -f %M true 2> /dev/null; then
  echo "GNU time isn't installed" > "$SKIP_FILE"
  exit 0
fi

/usr/bin/time -f %M -o kilobytes "$PROGRAM" --rows 10000 --intervals 7 --ocean 500 --air 500 --ice 4000 > out
grep -q '^Total water' out
echo "It took $(cat kilobytes) KB."
test "$(cat kilobytes)" -lt 976000

#!/bin/sh
# Runs the built program, $PROGRAM, with 5,000 workers, which have to fit in 1 GB. The default run
# is cut short, and slow/memory.sh passes the options for longer ones.
set -eu

if ! /usr/bin/time -f %M true 2> /dev/null; then
  echo "GNU time isn't installed" > "$SKIP_FILE"
  exit 0
fi

if [ $# = 0 ]; then set -- --intervals 7 --ocean 500 --air 500 --ice 4000; fi

/usr/bin/time -f %M -o kilobytes "$PROGRAM" --rows 10000 "$@" > out
grep -q '^Total water' out
echo "$(cat kilobytes) KB for $*"
test "$(cat kilobytes)" -lt 976000

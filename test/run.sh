#!/bin/sh
# Runs the built program, $PROGRAM, in an empty folder.
set -eu

# Runs the program with the options after $1, and keeps its final fields in the file $1.
fields() {
  name=$1
  shift
  "$PROGRAM" "$@" > out
  sed -n '/^Final ocean field/,$p' out > "$name"
  grep -q '^Total water' "$name"
}

fields still --policy fixed
fields lent --loss 30 --repeats 20 --delay 40 --crash-rate 10 --crash ice@5000
grep -q 'from ocean to ice' out
cmp still lent

code=0
"$PROGRAM" --loss 100 2> err || code=$?
test "$code" = 2

if [ -c /dev/full ]; then
  code=0
  "$PROGRAM" > /dev/full 2> err || code=$?
  test "$code" = 3
fi

# One run's timings can be piped to another, and change no field.
"$PROGRAM" --report timings | fields foreseen --forecast /dev/stdin
cmp still foreseen

code=0
"$PROGRAM" --forecast . > out 2> err || code=$?
test "$code" = 2
test ! -s out

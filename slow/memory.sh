#!/bin/sh
# Runs test/memory.sh with whole runs of several crews and prices, in an empty folder. This takes a
# few minutes.
set -eu

script=$(cd "$(dirname "$0")/../test" && pwd)/memory.sh
folder=$(mktemp -d)
trap 'rm -r "$folder"' EXIT
cd "$folder"

run() { SKIP_FILE=/dev/stderr "$script" "$@"; }

run --thaw 30 --ocean 500 --air 500 --ice 4000
run --intervals 20 --ocean 2500 --air 1500 --ice 1000
run --thaw 30 --ocean 1 --air 1 --ice 4998 --worker-cost 0 --row-cost 1
run --thaw 30 --ocean 4990 --air 5 --ice 5 --row-cost 1000
run --thaw 30 --ocean 1700 --air 1700 --ice 1600 --worker-cost 0 --row-cost 0

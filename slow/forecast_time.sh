#!/bin/sh
# Runs test/forecast_time.sh with 5,000 intervals, in an empty folder. This takes a few minutes.
set -eu

script=$(cd "$(dirname "$0")/../test" && pwd)/forecast_time.sh
folder=$(mktemp -d)
trap 'rm -r "$folder"' EXIT
cd "$folder"
INTERVALS=5000 SKIP_FILE=/dev/stderr "$script"

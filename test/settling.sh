#!/bin/sh
# Tests that a long settling time doesn't make the built program, $PROGRAM, much slower.
set -eu

. "$(dirname "$0")/helpers.sh"

# Prints the seconds that a week with a pressure every 5 minutes takes at two rates, given $1 minutes
# to settle.
seconds_for() {
  large_study 5 "$1" | sed -e 's/"min": 100000, "max": 300000/"min": 180000, "max": 185000/' \
    -e 's/460000/900000/' > week.json
  start=$(date +%s)
  expect_exit 0 "$PROGRAM" week.json >&2
  echo $(($(date +%s) - start))
}

# Going down the line for each plan's earlier pressures would take far longer.
unsettled=$(seconds_for 0)
longest=$(seconds_for 1000000)
if [ "$longest" -gt $((3 * unsettled + 5)) ]; then
  echo "took $longest s with the longest settling time, and $unsettled s with none"
  exit 1
fi

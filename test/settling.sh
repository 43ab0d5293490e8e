#!/bin/sh
# Tests that a long settling time doesn't make the built program, $PROGRAM, much slower.
set -eu

. "$(dirname "$0")/helpers.sh"

# Prints a week with a pressure every 5 minutes, at two rates, given $1 minutes to settle.
week_settling_in() {
  large_study 5 "$1" "$ample_room" | sed 's/"min": 100000, "max": 300000/"min": 180000, "max": 185000/'
}

week_settling_in 0 > unsettled.json
week_settling_in 1000000 > longest.json

# Going down the line for each plan's earlier pressures would take far longer.
unsettled=$(seconds_for unsettled.json)
longest=$(seconds_for longest.json)
if [ "$longest" -gt $((3 * unsettled + 5)) ]; then
  echo "took $longest s with the longest settling time, and $unsettled s with none"
  exit 1
fi

#!/bin/sh
# Tests that hourly running rates don't make the built program, $PROGRAM, slower.
set -eu

. "$(dirname "$0")/helpers.sh"

large_study 360 2160 "$ample_room" > plain.json
with_hourly_rates < plain.json > hourly.json
plain=$(seconds_for plain.json)
hourly=$(seconds_for hourly.json)
expect_text out 'of 27,552 plans, best first'

# The clock counts whole seconds, and other scripts are running too.
if [ "$hourly" -gt $((plain + 2)) ]; then
  echo "took $hourly s with hourly rates, and $plain s with no history"
  exit 1
fi

# The week has 168 states of 1,000 segments, which is more than the cache of holdups keeps. Working
# them out again for each gas rate would compute millions.
expect_text out 'Segment holdups: 168,000 computed'

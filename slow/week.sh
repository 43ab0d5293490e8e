#!/bin/sh
# Runs the built program, $PROGRAM, on a whole week with a different pressure for each minute. That
# takes about a minute, so the gate leaves it out. Run it by hand, in an empty folder.
set -eu

. "$(dirname "$0")/../test/helpers.sh"

large_study 1 2160 "$ample_room" |
  awk '{ sub(/"bar": [0-9]+/, "\"bar\": " 65 + NR / 1000); print }' > week.json
expect_exit 0 "$PROGRAM" week.json
expect_text out 'of 27,552 plans, best first'

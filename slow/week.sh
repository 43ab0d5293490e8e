#!/bin/sh
# Runs the built program, $PROGRAM, on a whole week with a pressure every 5 minutes. That takes about
# a minute, so the gate leaves it out. Run it by hand, in an empty folder.
set -eu

. "$(dirname "$0")/../test/helpers.sh"

large_study 5 2160 | sed 's/460000/900000/' > week.json
expect_exit 0 "$PROGRAM" week.json
expect_text out 'of 27,552 plans, best first'

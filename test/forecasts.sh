#!/bin/sh
# Tests that the built program, $PROGRAM, takes seconds on a forecast with an entry for each minute.
set -eu

. "$(dirname "$0")/helpers.sh"

# Runs the study on standard input. Going down the line for each entry would take minutes.
expect_quick() {
  expect_exit 0 timeout 30 "$PROGRAM"
}

# The report in the file out is the one in the file $1, but for the count of holdups on its last line.
expect_plans_of() {
  [ "$(sed '$d' out)" = "$(sed '$d' "$1")" ] || { echo "the plans differ from those in $1"; exit 1; }
}

steady='s/"bar": [0-9]+/"bar": 66/'
one_launch='s/"first": "[^"]*"/"first": "2027-01-17T23:45:00Z"/; s/"step": 5000/"step": 1000/'

# One launch at the week's end, at 201 rates, with the whole week to settle.
large_study 1 0 | sed -E "$steady; $one_launch" | expect_quick
mv out unsettled
large_study 1 10080 | sed -E "$steady; $one_launch" | expect_quick
expect_plans_of unsettled
expect_text out 'Segment holdups: 133,000 computed, 1,340,507,000 reused.'

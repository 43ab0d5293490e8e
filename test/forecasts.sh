#!/bin/sh
# Tests that the built program, $PROGRAM, takes seconds on a forecast with an entry for each minute.
set -eu

. "$(dirname "$0")/helpers.sh"

# Runs the study on standard input, and expects the exit code $1, or else 0. Going down the line for
# each entry would take minutes.
expect_quick() {
  expect_exit "${1:-0}" timeout 30 "$PROGRAM"
}

# The report in the file out is the one in the file $1, but for the count of holdups on its last line.
expect_plans_of() {
  [ "$(sed '$d' out)" = "$(sed '$d' "$1")" ] || { echo "the plans differ from those in $1"; exit 1; }
}

# Has the study on standard input go round $1 pressures, which are 0.01 bar apart.
going_round() {
  awk -v count="$1" '{ sub(/"bar": [0-9]+/, "\"bar\": " 66 + NR % count / 100); print }'
}

steady='s/"bar": [0-9]+/"bar": 66/'
one_launch='s/"first": "[^"]*"/"first": "2027-01-17T23:45:00Z"/; s/"step": 5000/"step": 1000/'

# One launch at the week's end, at 201 rates, with the whole week to settle.
large_study 1 0 | sed -E "$steady; $one_launch" | expect_quick
mv out unsettled
large_study 1 10080 | sed -E "$steady; $one_launch" | expect_quick
expect_plans_of unsettled
expect_text out 'Segment holdups: 133,000 computed, 1,340,507,000 reused.'

# The week of 27,552 plans, at a steady pressure and then going round five.
large_study 10080 2160 | expect_quick
mv out once
large_study 1 2160 | sed -E "$steady" | expect_quick
expect_plans_of once
expect_text out 'Segment holdups: 26,000 computed, 38,238,420,000 reused.'

large_study 1 2160 | expect_quick 1
expect_text out 'Accepted 0 of 27,552 plans.'
expect_text out 'Segment holdups: 110,000 computed, 32,758,616,000 reused.'

large_study 5 2160 "$ample_room" | expect_quick
expect_text out 'of 27,552 plans, best first'

# Nor may any other mix of pressures, settling time and history be slow. 401 are more than a pig meets.
for pressures in 2 401; do
  for settle in 0 1000000; do
    for history in cat with_hourly_rates; do
      large_study 1 "$settle" "$ample_room" | going_round "$pressures" | $history > mixed.json
      sed 's/"step": 5000/"step": 10000/' mixed.json | expect_quick
      expect_text out 'of 14,112 plans, best first'
    done
  done
done

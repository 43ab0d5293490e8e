#!/bin/sh
# Tests the output and exit codes of the built program, $PROGRAM. It runs in an empty folder.
set -eu

. "$(dirname "$0")/helpers.sh"

large_study 360 0 > large.json
expect_exit 0 "$PROGRAM" large.json
expect_text out 'of 27,552 plans, best first'
expect_text out 'floods the catcher'
expect_text out 'pig too slow'
expect_text out 'pig too fast'
[ "$(grep -c '2027-01-' out)" = 27552 ] || { echo "expected a line for each plan"; exit 1; }

large_study 360 0 0 | expect_exit 1 "$PROGRAM"
expect_text out 'Accepted 0 of'

# The largest window has 2,000 launches at 1,000 rates. Here it's tried on the first segment alone.
sed -e '/"name": "s[1-9]/d' -e 's/17T23:45:00Z", "step_min": 15/12T09:19:00Z", "step_min": 1/' \
  -e 's/"max": 300000, "step": 5000/"max": 299800, "step": 200/' large.json > widest.json
expect_exit 0 "$PROGRAM" widest.json
expect_text out 'of 2,000,000 plans, best first'

# The same window, with hourly rates and a last pig.
last_pig='{"launched": "2027-01-11T00:00:00Z", "cleared": "2027-01-11T01:00:00Z", "left_l": 5}'
with_hourly_rates < widest.json | sed "s/\"history\": {/&\"last_pig\": $last_pig, /" > pigged.json
expect_exit 0 "$PROGRAM" pigged.json
expect_text out 'of 2,000,000 plans, best first'
expect_text out 'Latest accepted launch: 2027-01-12T09:19:00Z'

# The same again, with a drain change for each second, and no pumps from 06:00 on the 12th. The
# catcher is too small for any slug unless it drains.
sed 's/"free_volume_l": 460000/"free_volume_l": 1/' pigged.json | awk '/^"catcher"/ {
  sub(/},$/, ", \"drain_changes\": [")
  print
  for (i = 0; i < 2 * 86400; i++) {
    printf "%s{\"from\": \"2027-01-%02d", i ? "," : "", 11 + int(i / 86400)
    printf "T%02d:%02d:%02dZ\",", int(i / 3600) % 24, int(i / 60) % 60, i % 60
    printf " \"drain_l_per_min\": %d}\n", i < 30 * 3600 ? 1000000 + i % 7 : 0
  }
  print "]},"
  next
} { print }' > serviced.json
expect_exit 0 "$PROGRAM" serviced.json
expect_text out 'of 2,000,000 plans, best first'
expect_text out 'Latest accepted launch: 2027-01-12T05:59:00Z'
expect_text out 'draining at 0 L/min'

# And without the history, so that each gas rate has its own backlogs. At 200,000 Sm3/h, 100 L
# come in each of the 199 minutes from 06:00 to the last launch.
sed '/^"history"/,/^]},$/d' serviced.json > unrecorded.json
expect_exit 0 "$PROGRAM" unrecorded.json
expect_text out 'of 2,000,000 plans, best first'
grep '12T09:19:00Z at 200,000 ' out > last
expect_text last ' + 19,900 L backlog > 1 L free'

expect_exit 2 "$PROGRAM" missing
expect_text err 'no such file or folder'

if [ -w /dev/full ]; then
  expect_exit 3 sh -c '"$PROGRAM" large.json > /dev/full'
  expect_text err 'the output is incomplete'
fi

expect_exit 0 "$PROGRAM" --help
expect_text out usage

#!/bin/sh
# Tests the output and exit codes of the built program, $PROGRAM. It runs in an empty folder.
set -eu

# Runs a command, saves what it prints in the files out and err, and checks its exit code.
expect_exit() {
  expected_code=$1
  shift
  code=0
  "$@" > out 2> err || code=$?
  if [ "$code" != "$expected_code" ]; then
    echo "$*: expected exit code $expected_code, but got $code: $(cat err)"
    exit 1
  fi
}

expect_text() {
  grep -qF -- "$2" "$1" || { echo "expected '$2' in $1, but got: $(head -n 5 "$1")"; exit 1; }
}

# Prints a study of 1,000 segments that rise and fall, with 41 rates and a launch every 15 minutes
# for a week. The inlet pressure changes every 6 hours.
large_study() {
  awk 'BEGIN {
    print "{\"line\": {\"min_pig_speed_m_s\": 2, \"max_pig_speed_m_s\": 5, \"segments\": ["
    for (i = 0; i < 1000; i++) {
      printf "%s{\"name\": \"s%d\", \"length_m\": 50, \"diameter_mm\": 500,", i ? "," : "", i
      printf " \"start_elevation_m\": %d, \"end_elevation_m\": %d}\n", i % 2, (i + 1) % 2
    }
    print "]}, \"inlet_pressure\": {\"step_bar\": 0.5, \"settle_min\": 0, \"forecast\": ["
    for (i = 0; i < 28; i++) {
      printf "%s{\"from\": \"2027-01-%02dT%02d:00:00Z\",", i ? "," : "", 11 + int(i / 4), i % 4 * 6
      printf " \"bar\": %d}\n", 66 + i % 5 * 3
    }
    print "]},"
  }'
  cat <<'END'
"gas": {"specific_gravity": 0.68, "temperature_c": 12, "compressibility": 0.84,
  "darcy_friction_factor": 0.012},
"liquids": {"water": {"m3_per_million_sm3": 30, "density_kg_m3": 1000}, "surface_tension_mn_m": 50},
"catcher": {"free_volume_l": 460000, "drain_l_per_min": 5000},
"window": {
  "launch": {"first": "2027-01-11T00:00:00Z", "last": "2027-01-17T23:45:00Z", "step_min": 15},
  "gas_rate_sm3_h": {"min": 100000, "max": 300000, "step": 5000}}}
END
}

large_study > large.json
expect_exit 0 "$PROGRAM" large.json
expect_text out 'of 27,552 plans, best first'
expect_text out 'floods the catcher'
expect_text out 'pig too slow'
expect_text out 'pig too fast'
[ "$(grep -c '2027-01-' out)" = 27552 ] || { echo "expected a line for each plan"; exit 1; }

sed 's/"free_volume_l": 460000/"free_volume_l": 0/' large.json | expect_exit 1 "$PROGRAM"
expect_text out 'Accepted 0 of'

# The largest window has 2,000 launches at 1,000 rates. Here it's tried on the first segment alone.
sed -e '/"name": "s[1-9]/d' -e 's/17T23:45:00Z", "step_min": 15/12T09:19:00Z", "step_min": 1/' \
  -e 's/"max": 300000, "step": 5000/"max": 299800, "step": 200/' large.json > widest.json
expect_exit 0 "$PROGRAM" widest.json
expect_text out 'of 2,000,000 plans, best first'

expect_exit 2 "$PROGRAM" missing
expect_text err 'no such file or folder'

if [ -w /dev/full ]; then
  expect_exit 3 sh -c '"$PROGRAM" large.json > /dev/full'
  expect_text err 'the output is incomplete'
fi

expect_exit 0 "$PROGRAM" --help
expect_text out usage

# What the scripts in this folder share.

# Runs a command, saves what it prints in the files out and err, and checks its exit code.
expect_exit() {
  expected_code=$1
  shift
  code=0
  "$@" > out 2> err || code=$?
  if [ "$code" != "$expected_code" ]; then
    echo "$*: expected exit code $expected_code, but got $code: $(cat err)"
    exit 1
  fi
}

expect_text() {
  grep -qF -- "$2" "$1" || { echo "expected '$2' in $1, but got: $(head -n 5 "$1")"; exit 1; }
}

# Prints the whole seconds that the study in the file $1 takes, and leaves its report in the file out.
seconds_for() {
  start=$(date +%s)
  expect_exit 0 "$PROGRAM" "$1" >&2
  echo $(($(date +%s) - start))
}

# The large study's usual catcher is tight, so that it both accepts plans and floods. A settling time or
# a history makes the slugs larger, and may leave no plan to rank. This free volume takes them.
ample_room=900000

# Prints a study of 1,000 segments that rise and fall, with 41 rates and a launch every 15 minutes
# for a week. The inlet pressure changes every $1 minutes, and the line settles in $2. The catcher
# has $3 liters free, or else 460,000.
large_study() {
  awk -v every="$1" -v settle="$2" 'BEGIN {
    print "{\"line\": {\"min_pig_speed_m_s\": 2, \"max_pig_speed_m_s\": 5, \"segments\": ["
    for (i = 0; i < 1000; i++) {
      printf "%s{\"name\": \"s%d\", \"length_m\": 50, \"diameter_mm\": 500,", i ? "," : "", i
      printf " \"start_elevation_m\": %d, \"end_elevation_m\": %d}\n", i % 2, (i + 1) % 2
    }
    print "]}, \"inlet_pressure\": {\"step_bar\": 0.5, \"settle_min\": " settle ", \"forecast\": ["
    for (i = 0; i * every < 7 * 1440; i++) {
      at = i * every
      printf "%s{\"from\": \"2027-01-%02d", i ? "," : "", 11 + int(at / 1440)
      printf "T%02d:%02d:00Z\",", int(at / 60) % 24, at % 60
      printf " \"bar\": %d}\n", 66 + i % 5 * 3
    }
    print "]},"
  }'
  cat <<END
"gas": {"specific_gravity": 0.68, "temperature_c": 12, "compressibility": 0.84,
  "darcy_friction_factor": 0.012},
"liquids": {"water": {"m3_per_million_sm3": 30, "density_kg_m3": 1000}, "surface_tension_mn_m": 50},
"catcher": {"free_volume_l": ${3:-460000}, "drain_l_per_min": 5000},
"window": {
  "launch": {"first": "2027-01-11T00:00:00Z", "last": "2027-01-17T23:45:00Z", "step_min": 15},
  "gas_rate_sm3_h": {"min": 100000, "max": 300000, "step": 5000}}}
END
}

# Gives the large study on standard input a history, with a new rate for each hour of its week.
with_hourly_rates() {
  awk '/^"window"/ {
    print "\"history\": {\"rates\": ["
    for (i = 0; i < 7 * 24; i++) {
      printf "%s{\"from\": \"2027-01-%02dT%02d:00:00Z\",", i ? "," : "", 11 + int(i / 24), i % 24
      printf " \"sm3_h\": %d}\n", 150000 + i * 37 % 168 * 500
    }
    print "]},"
  } { print }'
}

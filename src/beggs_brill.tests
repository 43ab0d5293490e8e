fn holdup(no_slip: F64, froude: F64, velocity_number: F64, degrees: F64) -> F64 {
  Flow { no_slip, froude, velocity_number, angle: degrees.to_radians() }.holdup()
}

// These were worked out apart from this code, from the correlation's formulas.
test "each flow pattern, level and on a slope" {
  expect holdup(0.002, 2.0, 0.05, 0.0).is_near(0.045413, 1e-6)   // segregated
  expect holdup(0.002, 2.0, 0.05, 5.0).is_near(0.095946, 1e-6)   // segregated
  expect holdup(0.002, 2.0, 0.05, -5.0).is_near(0.023480, 1e-6)  // segregated
  expect holdup(0.002, 60.0, 0.2, 5.0).is_near(0.022242, 1e-6)   // distributed
  expect holdup(0.02, 2.0, 0.4, 5.0).is_near(0.262299, 1e-6)     // segregated
  expect holdup(0.05, 4.0, 1.0, 5.0).is_near(0.273164, 1e-6)     // transition
  expect holdup(0.2, 10.0, 1.0, 20.0).is_near(0.460213, 1e-6)    // intermittent
  expect holdup(0.2, 250.0, 9.0, 20.0).is_near(0.298013, 1e-6)   // distributed
  expect holdup(0.5, 40.0, 9.0, 0.0).is_near(0.547091, 1e-6)     // intermittent
  expect holdup(0.5, 60.0, 9.0, 0.0).is_near(0.554294, 1e-6)     // distributed
}

fn is_pattern(pattern: Pattern, no_slip: F64, froude: F64) -> Bool {
  flow = Flow { no_slip, froude, velocity_number: 1.0, angle: 0.1 }
  flow.holdup() == flow.holdup_in(pattern)
}

// The limits were worked out apart from this code too. Each is between the two Froude numbers.
test "the pattern changes at each of the map's limits" {
  expect is_pattern(:segregated, 0.002, 48.37) and is_pattern(:distributed, 0.002, 48.38)
  expect is_pattern(:segregated, 0.2, 0.0491) and not is_pattern(:segregated, 0.2, 0.0492)
  expect not is_pattern(:intermittent, 0.2, 1.034) and is_pattern(:intermittent, 0.2, 1.035)
  expect is_pattern(:intermittent, 0.39, 237.7) and is_pattern(:distributed, 0.39, 237.8)
  expect is_pattern(:intermittent, 0.41, 203.2) and is_pattern(:distributed, 0.41, 203.3)
}

test "the transition zone begins at 1% liquid" {
  expect is_pattern(:segregated, 0.0099, 78.3)
  expect not is_pattern(:segregated, 0.0101, 78.3)
}

test "faster liquid gathers less on a climb, but never less than on the level" {
  expect holdup(0.2, 10.0, 2.0, 20.0).is_near(0.415940, 1e-6)
  expect holdup(0.2, 10.0, 9.0, 20.0).is_near(0.343193, 1e-6)
}

test "a slow climb fills the pipe and no more, and a steep fall doesn't empty it" {
  expect holdup(0.3, 0.001, 0.5, 50.0) == 1.0
  expect holdup(0.002, 0.5, 0.05, -50.0) == 0.002
}

test "a climb holds at least as much as level pipe, and a fall at most as much" {
  no_slip = each(1e-9, 0.001, 0.01, 0.1, 0.4, 0.9)
  froude = each(1e-6, 0.1, 5.0, 80.0, 1e5)
  degrees = each(0.1, 10.0, 90.0)
  level = holdup(no_slip, froude, 0.5, 0.0)
  expect holdup(no_slip, froude, 0.5, -degrees) <= level <= holdup(no_slip, froude, 0.5, degrees)
}

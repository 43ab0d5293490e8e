import ./samples { ideal_gas, pipe, real_gas }

test "gas takes up less room under pressure, and more when it's hot" {
  expect ideal_gas.flow(3600, 101_325.0).is_near(1.0, 1e-12)
  expect real_gas.flow(3600, 1_013_250.0).is_near(0.085, 1e-12)
  expect Gas { ..ideal_gas, temperature_c: 43.815 }.flow(3600, 101_325.0).is_near(1.1, 1e-12)
}

test "the outlet pressure matches friction and weight added up meter by meter" {
  end: line.Elevation = each(-800, 0, 800)
  kilograms_per_second = 200_000.0 / 3600.0 * 1.225 * 0.65
  var pressure = 70e5
  for _ in 0..20_000 {
    density = pressure * 0.65 * 0.0289647 / (0.85 * 8.31446 * 288.15)
    speed = kilograms_per_second / density / 0.1256637
    pressure -= 0.012 / 0.4 * density * speed * speed / 2.0
      + density * 9.80665 * F64(end) / 20_000.0
  }

  outlet = real_gas.outlet_pressure(pipe(20_000, 400.0, 0, end), 200_000, 70e5)
  expect outlet is some(found) and found.is_near(pressure, 100.0)
}

test "a narrow pipe can't carry a high rate" {
  expect real_gas.outlet_pressure(pipe(20_000, 100.0), 200_000, 70e5) is none
}

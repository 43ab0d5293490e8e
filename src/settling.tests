import ./drawn_studies { Digit }
import ./forecast { Period, Pressure }
import ./gas { Rate }
import ./holdup
import ./line
import ./pig { Obstacle }
import ./samples { at, level_study }
import ./trial

// The pressure changes on each hour from 00:00, and the launch is at the last change.
fn largest_after(take given: Study, pressures: [Pressure], rate: Rate) -> Slug {
  given.inlet_pressure.settle_min = 1_000_000
  given.inlet_pressure.forecast =
    List.filled_by(pressures.size, hour => Period { from: at(hour), bar: pressures[hour] })
  var cache = trial.new_cache(given, 10)
  plan = Plan { launch: at(pressures.size - 1), rate }
  cache.settling.largest_slug(given, edit cache.states, edit cache.holdups, plan)
}

test "of two earlier pressures that give out, the earlier is named" {
  given = Study { ..level_study(), gas: samples.real_gas }
  expect largest_after(given, [70, 3, 2, 70], 130_000) fails :blocked(Obstacle {
    line_pressure: 3,
    ..,
  })
}

// The cache of holdups keeps just one here, so each pass down the line is counted as computed.
test "the line is gone down once for each state, however often it comes" (
  levels: List<Digit>,
  has_history: Bool,
) {
  var given = level_study()
  if has_history { given.history = samples.running([(0, 100_000)]) }
  pressures = levels.map(level => Pressure(60 + level)) + [Pressure(60), Pressure(60)]
  given.inlet_pressure.settle_min = 1_000_000
  given.inlet_pressure.forecast =
    List.filled_by(pressures.size, minute => Period { from: at(0, minute), bar: pressures[minute] })

  var cache = trial.new_cache(given, 1)
  for minute in 0..pressures.size {
    plan = Plan { launch: at(0, minute), rate: 100_000 }
    _ = cache.settling.largest_slug(given, edit cache.states, edit cache.holdups, plan)
  }

  expect cache.holdups.computed == Set.of(pressures).size * given.line.segments.size
}

// No speed bound keeps an earlier pressure's flow within reason.
test "any earlier pressure, line and fluid within the ranges gives a slug or gives out" (
  segment: line.Segment,
  carrier: gas.Gas,
  liquids: holdup.Liquids,
  bar: Pressure,
  rate: Rate,
) {
  var given = Study { ..level_study(), gas: carrier, liquids }

  // The second segment is judged at the pressure that the first one leads to.
  height = segment.end_elevation_m
  given.line.segments = [segment, samples.pipe(1, 5000.0, height, height)]
  slug = largest_after(given, [bar, 70], rate) catch why {
    expect why is :blocked(found) and (found.line_pressure, found.problem) == (bar, :no_pressure)
    return
  }

  expect F64(slug.total) <= given.line.segments.sum(part => part.volume_l()) + 3.001
}

test "an earlier pressure that a fall multiplies beyond all reason fills the line below it" {
  var given = level_study()
  given.gas = gas.Gas {
    ..given.gas,
    specific_gravity: 3.0,
    temperature_c: -100.0,
    compressibility: 0.2,
  }

  fall = samples.pipe(12_000, 400.0, 0, -12_000)
  given.line.segments = [fall]
  in_fall = largest_after(given, [1000, 70], 100_000).total

  // This kilometer has room for 125,664 liters, and each of three liquids is rounded up.
  given.line.segments = [fall, samples.pipe(1000, 400.0, -12_000, -12_000)]
  expect (largest_after(given, [1000, 70], 100_000).total - in_fall - 125_664).abs() <= 3
}

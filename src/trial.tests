import ./forecast
import ./gas { Rate }
import ./pig { Obstacle }
import ./samples { at, level_study }
import ./window { Time }

fn tried(launch: Time, rate: Rate) -> Trial {
  var cache = new_cache(level_study(), 10)
  run(level_study(), edit cache, Plan { launch, rate })
}

test "a plan worked by hand" {
  // Each of the 4 km holds 11,255.87 liters. The gas flows at 20,506.25 liters a minute, so the
  // slug takes 2.1956 minutes to arrive.
  expect tried(at(6), 100_000) == Trial {
    plan: Plan { launch: at(6), rate: 100_000 },
    slowest: 2.71,
    fastest: 2.72,
    duration: 1471s,
    slug: Slug.of(liquid.Volumes { oil: 4503.0, water: 9005.0, condensate: 31_517.0 }),
    backlog: 0,
    inflow: 20_507,
    drain: 2000,
    drained: 4391,
    spare: -634,
  }
}

test "a pig that's in before the pressure changes isn't affected by it" {
  expect tried(at(8, 35), 100_000).spare == tried(at(6), 100_000).spare
}

test "a pig that's still out gets the worst of both pressures" {
  high = tried(at(6), 100_000)
  low = tried(at(9), 100_000)
  both = tried(at(8, 36), 100_000)
  expect low.slug.total < high.slug.total and high.inflow < low.inflow
  expect (both.slug, both.slowest, both.duration) == (high.slug, high.slowest, high.duration)
  expect (both.inflow, both.fastest) == (low.inflow, low.fastest)
  expect both.spare < min(high.spare, low.spare)
}

// Launches at 06:00 and 100,000 Sm³/h. Each change is a time after that, and the pressure from
// then.
fn durations_with(changes: [(Duration, forecast.Pressure)]) -> List<Duration> {
  var given = level_study()
  given.inlet_pressure.forecast = changes.map(((after, bar)) => forecast.Period {
    from: Time { ..at(6), moment: at(6).moment + after },
    bar,
  })

  var cache = TripCache(given.line, given.gas, 1)
  trips_during(given, edit cache, Plan { launch: at(6), rate: 100_000 }).map(trip => trip.duration)
}

test "a change counts if it comes just as the pig gets in, but not if it ends at the launch" {
  expect durations_with([(0s, 70), (1471s, 50)]) == [1471s, 1051s]
  expect durations_with([(0s, 70), (1472s, 50)]) == [1471s]
  expect durations_with([(-1h, 70), (0s, 50)]) == [1051s]
}

test "a pressure that slows the pig brings later changes into its trip" {
  expect durations_with([(0s, 50), (1000s, 70), (1400s, 60), (1450s, 50), (1500s, 70)])
    == [1051s, 1471s, 1261s, 1051s]
}

test "a rate isn't tried if the pig would run too fast after the pressure falls" {
  expect tried(at(6), 140_000).fastest == 3.81

  var cache = new_cache(level_study(), 10)
  expect run(level_study(), edit cache, Plan { launch: at(8, 55), rate: 140_000 }) fails :blocked(
    Obstacle { line_pressure: 50, problem: :too_fast(_), .. }
  )

  expect cache.holdups.computed == 0
}

test "pressures on the same step share a holdup, which is the step's own" {
  var given = level_study(), cache = new_cache(given, 10)
  given.inlet_pressure.forecast[1].bar = 69.2
  early = run(given, edit cache, Plan { launch: at(6), rate: 100_000 })
  late = run(given, edit cache, Plan { launch: at(10), rate: 100_000 })
  expect (cache.holdups.computed, cache.holdups.reused) == (2, 2)
  expect late.slug == early.slug
  expect late.fastest == 2.76
}

test "without a history, one gas rate's states aren't kept for the next" {
  var given = level_study()
  given.inlet_pressure.settle_min = 60
  var used = new_cache(given, 10), fresh = new_cache(given, 10)
  _ = run(given, edit used, Plan { launch: at(9), rate: 100_000 })
  expect used.states != fresh.states

  next = Plan { launch: at(8), rate: 140_000 }
  _ = run(given, edit used, next)
  _ = run(given, edit fresh, next)
  expect used.states == fresh.states
}

// Added up 75 m at a time, apart from this code, the trip at 100 bar takes 68,477.1 seconds.
test "a change counts if it comes just before the pig is in from a long, deep fall" {
  var given = level_study()
  given.line.min_pig_speed_m_s = 1
  given.line.segments = [samples.pipe(150_000, 400.0, 0, -3000)]
  given.gas = gas.Gas {
    ..samples.real_gas,
    specific_gravity: 0.9,
    temperature_c: 4.0,
    compressibility: 0.6,
  }

  given.inlet_pressure.forecast = [
    forecast.Period { from: at(0), bar: 100 },
    forecast.Period { from: Time { ..at(0), moment: at(0).moment + 68_470s }, bar: 30 },
  ]

  var cache = new_cache(given, 10)
  expect run(given, edit cache, Plan { launch: at(0), rate: 200_000 }) fails :blocked(Obstacle {
    line_pressure: 30,
    ..,
  })
}

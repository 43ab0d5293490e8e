import ./drawn_studies { Digit, Terrain }
import ./forecast
import ./gas { Rate }
import ./gas_model
import ./history
import ./holdup
import ./line
import ./samples { at, level_study, offshore_json }
import ./catcher

fn plan(hour: Int, rate: Rate) -> Plan { Plan { launch: at(hour), rate } }

fn ranking(given: Study) -> List<Plan> { search(given).ranked.map(tried => tried.plan) }

test "plans are ranked by the room they leave, and then by launch" {
  // By hand, the three rates leave about 6,400, 5,100 and 490 liters.
  expect ranking(level_study())
    == [plan(9, 100_000), plan(10, 100_000), plan(9, 60_000), plan(10, 60_000), plan(8, 140_000)]
}

test "the other plans are rejected, in order, each for its reason" {
  reasons = search(level_study()).rejected.map(
    rejection => (
      rejection.plan(),
      match rejection {
        :floods(_) => "floods"
        :not_tried(_, :blocked(found)) => if found.problem is :too_slow(_) {
          "slow"
        } else {
          "fast"
        }
        :not_tried(_, _) => "history"
      },
    )
  )
  expect reasons == [
    (plan(8, 60_000), "slow"),
    (plan(8, 100_000), "floods"),
    (plan(9, 140_000), "fast"),
    (plan(10, 140_000), "fast"),
  ]
}

test "one liter of free volume decides a plan" {
  var given = level_study()
  given.catcher.free_volume_l = 40_633
  expect not ranking(given).has(plan(8, 100_000))
  given.catcher.free_volume_l = 40_634
  expect ranking(given).last() == plan(8, 100_000)
}

test "of plans that leave the same room, the smaller slug comes first" {
  var given = level_study()
  given.catcher.drain_l_per_min = 1_000_000
  ranked = search(given).ranked
  expect ranked.size == 6 and ranked.all(tried => tried.spare == 40_000)
  expect ranked.map(tried => tried.slug.total).is_sorted()
}

test "the cache changes how much is computed, and nothing else" {
  // Each launch meets one pressure, and the last is on the same steps as the first's. The second is
  // tried at every rate, so a cache that holds just one plan has lost the first's holdups by then.
  var given = study.read(offshore_json)
  given.inlet_pressure.forecast = [
    forecast.Period { from: at(5), bar: 78 },
    forecast.Period { from: at(10), bar: 66 },
    forecast.Period { from: at(15), bar: 77.999 },
  ]
  given.inlet_pressure.settle_min = 0
  given.window.launch = window.Launches { first: at(5), last: at(15), step_min: 300 }
  given.line.max_pig_speed_m_s = 6

  cached = search(given)
  uncached = search(given, cache_capacity: 1)
  expect cached.holdups_reused > 0 and uncached.holdups_reused == 0
  expect (cached.ranked, cached.rejected) == (uncached.ranked, uncached.rejected)
}

// The pig is out for more than four hours, so each launch meets all 101 pressures.
test "a second launch reuses the holdups of the first, on a long line with a detailed forecast" {
  var given = level_study()
  given.line.segments = List.filled(1000, samples.pipe(50, 400.0))
  given.inlet_pressure = forecast.Forecast {
    step_bar: 0.1,
    forecast: List.filled_by(101, index => forecast.Period {
      from: at(6, 2 * index),
      bar: forecast.Pressure(gas.Bar.units(60_000 + 100 * index)),
    }),
    settle_min: 0,
  }

  given.window = window.Window {
    launch: window.Launches { first: at(6), last: at(6, 1), step_min: 1 },
    gas_rate_sm3_h: window.Rates { min: 100_000, max: 100_000, step: 1 },
  }

  outcome = search(given)
  expect (outcome.holdups_computed, outcome.holdups_reused) == (101_000, 101_000)
}

test "any line and fluid within the ranges gets a verdict" (
  segment: line.Segment,
  carrier: gas.Gas,
  liquids: holdup.Liquids,
  receiver: catcher.Catcher,
  bar: forecast.Pressure,
  step_bar: forecast.PressureStep,
  rate: Rate,
) {
  var given = Study { ..level_study(), gas: carrier, liquids, catcher: receiver }
  given.line = line.Line { min_pig_speed_m_s: 0.01, max_pig_speed_m_s: 100, segments: [segment] }
  given.inlet_pressure.step_bar = step_bar
  given.inlet_pressure.forecast[1].bar = bar
  given.window.gas_rate_sm3_h = window.Rates { min: rate, max: rate, step: 1 }
  outcome = search(given)
  expect outcome.ranked.size + outcome.rejected.size == 3
}

// No speed bound keeps a running rate within reason.
test "any running rate, last pig, line and fluid within the ranges gets a verdict" (
  segment: line.Segment,
  carrier: gas.Gas,
  liquids: holdup.Liquids,
  bar: forecast.Pressure,
  running_rate: Rate,
  left_l: history.LeftBehind,
) {
  last_pig = history.LastPig { launched: at(0), cleared: at(1), left_l }
  var given = Study { ..level_study(), gas: carrier, liquids }
  given.history = history.History { ..samples.running([(0, running_rate)]), last_pig }
  given.line = line.Line { min_pig_speed_m_s: 0.01, max_pig_speed_m_s: 100, segments: [segment] }
  given.inlet_pressure.forecast[0].bar = bar
  given.inlet_pressure.settle_min = 1_000_000
  outcome = search(given)
  expect outcome.ranked.size + outcome.rejected.size == 9
  expect outcome.ranked.all(tried => F64(tried.slug.total) <= segment.volume_l() + 3.001)
}

// The expected figures come from a separate calculation that goes down the line a meter at a time.
test "the example's hills and friction" {
  best = search(study.read(offshore_json)).ranked[0]
  expect best.plan.rate == 130_000
  expect 155_925.9 <= F64(best.slug.total) < 155_928.9  // Each of three liquids is rounded up.
  expect (best.slowest, best.fastest, best.drained) == (3.81, 4.31, 13_304)
  expect 104m < best.duration < 104m + 10s
}

// Each is a later period's wait after the one before, and its pressure.
type Changes = List<(Digit, Digit)> where it.size <= 4

// One launch at 06:00, with bounds and a catcher that let it be ranked. It's at 55 to 127 bar,
// which changes every 1 to 28 minutes.
fn study_of(terrain: Terrain, rate: Rate, start: Digit, changes: Changes) -> Study {
  var periods: List<forecast.Period> = [forecast.Period { from: at(6), bar: pressure(start) }]
  var minute = 0
  for (wait, level) in changes {
    minute += 1 + 3 * wait
    periods.push(forecast.Period { from: at(6, minute), bar: pressure(level) })
  }

  Study {
    ..level_study(),
    line: drawn_studies.line_over(terrain),
    gas: samples.real_gas,
    catcher: catcher.Catcher { free_volume_l: 10_000_000, drain_l_per_min: 2000 },
    inlet_pressure: forecast.Forecast { step_bar: 0.5, forecast: periods, settle_min: 0 },
    window: window.Window {
      launch: window.Launches { first: at(6), last: at(6), step_min: 1 },
      gas_rate_sm3_h: window.Rates { min: rate, max: rate, step: 1 },
    },
  }
}

fn pressure(level: Digit) -> forecast.Pressure { forecast.Pressure(55 + 8 * level) }

// The planner judges a plan by whole trips at steady pressures. This follows one pig through the
// changes instead, to check that those trips really do bound it.
test "a pig that runs through changes in pressure stays within its plan's figures" (
  terrain: Terrain,
  fast: Digit,
  start: Digit,
  changes: Changes,
) {
  rate = Rate(40_000 + 12_000 * fast)
  given = study_of(terrain, rate, start, changes)
  tried = search(given).ranked[0]
  periods = given.inlet_pressure.forecast
  marches = periods.map(period => gas_model.march(given.line, given.gas, rate, F64(period.bar)))

  var seconds = 0.0
  for segment, pieces in marches[0] {
    for index in 0..pieces.size {
      begun =
        periods.count(period => (period.from.moment - at(6).moment).float_seconds() <= seconds)
      piece = marches[begun - 1][segment][index]
      expect F64(tried.slowest) - 1e-4 <= piece.end.speed <= F64(tried.fastest) + 1e-4
      expect piece.end.cubic_meters_per_second * 60_000.0 <= F64(tried.inflow) + 0.1
      seconds += piece.seconds
    }
  }

  expect seconds <= tried.duration.float_seconds() + 0.1
}

test "however small the cache starts, a holdup is computed at most once for a rate and a pressure" (
  terrain: Terrain,
  start: Digit,
  changes: Changes,
  capacity: Digit,
  settling: Digit,
) {
  var given = study_of(terrain, 100_000, start, changes)
  given.inlet_pressure.settle_min = forecast.SettlingMinutes(10 * settling)
  given.window = window.Window {
    launch: window.Launches { first: at(6), last: at(8), step_min: 5 },
    gas_rate_sm3_h: window.Rates { min: 60_000, max: 100_000, step: 40_000 },
  }

  outcome = search(given, cache_capacity: capacity)
  expect outcome.ranked.size == 50
  pressures = Set.of(given.inlet_pressure.forecast.map(period => period.bar))
  expect outcome.holdups_computed <= 2 * terrain.size * pressures.size
}

test "a tie in room and slug goes to the earlier launch, and then to the lower rate" {
  var given = level_study()
  given.liquids = holdup.Liquids { ..given.liquids, oil: none, water: none, condensate: none }
  expect ranking(given) == [
    plan(8, 100_000),
    plan(8, 140_000),
    plan(9, 60_000),
    plan(9, 100_000),
    plan(10, 60_000),
    plan(10, 100_000),
  ]
}

test "a forecast that changes far in the future changes nothing" {
  var given = level_study()
  given.inlet_pressure.forecast.push(forecast.Period { from: at(60_000_000), bar: 1.1 })
  expect search(given) == search(level_study())
}

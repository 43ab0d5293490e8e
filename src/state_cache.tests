import ./samples { level_study, running }
import ./trial

const usual = State { rate: 130_000, line_pressure: 70 }

fn running_study() -> Study {
  Study { ..level_study(), gas: samples.real_gas, history: running([(0, 130_000)]) }
}

test "a state's slug is kept after the holdup cache has lost its segments" {
  given = running_study()
  var cache = StateCache(), holdups = trial.new_cache(given, 1).holdups
  first = cache.slug(given, edit holdups, usual)
  other = each(State { ..usual, rate: 70_000 }, State { ..usual, line_pressure: 60 })
  expect cache.slug(given, edit holdups, other) != first
  expect cache.slug(given, edit holdups, usual) == first
  expect (holdups.computed, holdups.reused) == (4, 2)
}

test "a state gives out each time, or never" {
  var cache = StateCache()
  for _ in 0..2 {
    expect cache.obstacle(running_study(), usual) is none
    expect cache.obstacle(running_study(), State { ..usual, line_pressure: 3 })
      == Obstacle { segment: 0, line_pressure: 3, problem: :no_pressure }
  }
}

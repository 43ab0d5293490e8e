import ./gas { Rate }
import ./history { LastPig, LeftBehind, RunningRate }
import ./samples { at, level_study, running }
import ./window { Time }

// A million Sm³ brings 10,000 L of oil, 20,000 L of water and 70,000 L of condensate.
fn after_pig(rates: [(Int, Rate)], launched: Int, left_l: LeftBehind) -> Study {
  last_pig = LastPig { launched: at(launched), cleared: at(launched, 1), left_l }
  Study { ..level_study(), history: History { ..running(rates), last_pig } }
}

fn refill_at(given: Study, launch: Time) -> Slug? {
  RefillMeter(given).refill(given, launch.moment)
}

test "with no last pig there's no refill" {
  given = Study { ..level_study(), history: each(none, some(running([(0, 100_000)]))) }
  expect refill_at(given, at(8)) is none
}

test "each rate counts for the time that it ran between the two launches" {
  given = after_pig([(0, 900_000), (1, 100_000), (4, 50_000), (8, 900_000)], 2, 0)
  expect refill_at(given, at(3)) == Slug.of_liters(1000, 2000, 7000)
  expect refill_at(given, at(6)) == Slug.of_liters(3000, 6000, 21_000)
  expect refill_at(given, at(8)) == Slug.of_liters(4000, 8000, 28_000)
}

test "what was left is shared by the loadings, and each liquid is rounded up once" {
  // The gas brings 0.5, 1 and 3.5 liters, and so does what was left.
  expect refill_at(after_pig([(0, 50)], 0, 5), at(1)) == Slug.of_liters(1, 2, 7)

  just_after = Time { ..at(1), moment: at(1).moment + 1us }
  expect refill_at(after_pig([(0, 50)], 0, 5), just_after) == Slug.of_liters(2, 3, 8)
}

test "a liquid that isn't there has no share of what was left" {
  var given = after_pig([(0, 100_000)], 0, 900)
  given.liquids.oil = each(none, some(Liquid { m3_per_million_sm3: 0, density_kg_m3: 850.0 }))
  expect refill_at(given, at(1)) == Slug.of_liters(0, 2200, 7700)

  given.liquids = Liquids { ..given.liquids, water: none, condensate: none }
  expect refill_at(given, at(1)) == Slug.of_liters(0, 0, 0)
}

fn time_of(text: Str) -> Time { Time.read(text) else panic("it's a time") }

test "the largest refill that a study can give is exact" {
  first = time_of("0000-01-01T00:00:00Z")
  most = Liquid { m3_per_million_sm3: 100_000, density_kg_m3: 850.0 }
  var given = level_study()
  given.liquids = Liquids { ..given.liquids, oil: most, water: most, condensate: most }
  given.history = History {
    rates: [RunningRate { from: first, sm3_h: 100_000_000 }],
    last_pig: LastPig { launched: first, cleared: at(0), left_l: 1_000_000_000 },
  }

  // Each of 87,658,199 hours brings 10,000,000,000 L of each liquid.
  liters = 876_581_990_000_000_000 + 333_333_334
  expect refill_at(given, time_of("9999-12-31T23:00:00Z")) == Slug.of_liters(liters, liters, liters)
}

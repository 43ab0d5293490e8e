import ./holdup { Liquid, Liquids }
import ./samples { at, drain_changes, level_study, running }
import ./window { Time }

// Each 60,000 Sm³/h brings 100 liters a minute.
fn with_changes(changes: [(Time, DrainRate)]) -> Study {
  var given = level_study()
  given.catcher.drain_changes = drain_changes(changes)
  given
}

fn backlog_at(given: Study, launch: Time, rate: Rate = 60_000) -> Liters {
  var gauge = BacklogGauge(given)
  gauge.backlog(given, Plan { launch, rate })
}

test "there's no backlog until the first change, even if the usual rate can't keep up" {
  var given = with_changes([(at(8), 0)])
  given.catcher.drain_l_per_min = 0
  expect backlog_at(given, each(at(7), at(8))) == 0
  expect backlog_at(given, at(8, 1)) == 100

  given.catcher.drain_changes = []
  expect backlog_at(given, at(9)) == 0
}

test "pumps that have cleared the backlog earn nothing toward the next outage" {
  given = with_changes([(at(1), 0), (at(2), 300), (at(5), 40)])
  expect backlog_at(given, at(2)) == 6000
  expect backlog_at(given, at(2, 29)) == 200
  expect backlog_at(given, each(at(2, 30), at(5))) == 0
  expect backlog_at(given, at(6)) == 3600
}

test "a backlog is rounded up once, at the launch" {
  // Each minute brings a 600th of a liter.
  given = with_changes([(at(0), 0), (at(0, 1), 0), (at(0, 2), 0)])
  expect backlog_at(given, at(10), 1) == 1
  expect backlog_at(given, Time { ..at(10), moment: at(10).moment + 1us }, 1) == 2
}

test "with a history, the running rates count and the plan's doesn't, and the first always ran" {
  given = Study { ..with_changes([(at(1), 0)]), history: running([(2, 60_000), (3, 120_000)]) }
  expect backlog_at(given, at(4), each(1, 140_000)) == 24_000
}

test "the largest backlog that a study can give is exact" {
  first = Time.read("0000-01-01T00:00:00Z") else panic("it's a time")
  last = Time.read("9999-12-31T23:00:00Z") else panic("it's a time")
  most = Liquid { m3_per_million_sm3: 100_000, density_kg_m3: 850.0 }
  var given = with_changes([(first, 0)])
  given.liquids = Liquids { ..given.liquids, oil: most, water: most, condensate: most }

  // Each of 87,658,199 hours brings 30,000,000,000 L.
  expect backlog_at(given, last, 100_000_000) == 2_629_745_970_000_000_000
}

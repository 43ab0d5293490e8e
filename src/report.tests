import ./history { History, LastPig }
import ./samples { at, level_study, running }
import ./window

test hours_and_minutes {
  1s      => "0h01m"
  1h + 5m => "1h05m"
  2h - 1s => "2h00m"
  30h     => "30h00m"
}

// 2,401 launches at each of three rates.
fn busy_study() -> Study {
  var given = level_study()
  given.window.launch = window.Launches { first: at(0), last: at(40), step_min: 1 }
  given
}

// Returns the numbers in some words, leaving out any word that isn't one.
fn numbers_in(words: Str) -> List<Int> {
  words.words().filter_map(word => word.replace(",", "").to_int())
}

test "each plan has a line, and the figures that are printed on it add up" {
  given = busy_study()
  outcome = planner.search(given)
  report = text(given, outcome)
  lines = report.lines()
  (accepted, rejected) = (outcome.ranked.size, outcome.rejected.size)
  expect accepted > 1000 and rejected > 1000
  expect lines.size == accepted + rejected + 6
  expect lines[0].starts_with("Accepted {accepted.with_commas()} of 7,203 plans, best first.")
  expect lines[accepted + 3] == "Rejected {rejected.with_commas()}:"

  for index, tried in outcome.ranked {
    row = lines[index + 2]
    [rank, rate, oil, water, condensate, slug, drained, spare] =
      numbers_in(row) else panic("a row has eight whole numbers")
    expect row.contains(" {tried.plan.launch} ") and rate == tried.plan.rate
    expect (rank, slug, drained) == (index + 1, tried.slug.total, tried.drained)
    expect oil + water + condensate == slug
    expect spare == 40_000 + drained - slug and spare >= 0
  }

  for index, rejection in outcome.rejected {
    row = lines[accepted + 4 + index]
    plan = rejection.plan()
    expect row.starts_with("{plan.launch} at {plan.rate.with_commas()} Sm3/h ")
    if rejection is :floods(tried) {
      [_, excess, slug, free, drained] = numbers_in(row) else panic("a flood has five numbers")
      expect (slug, free) == (tried.slug.total, 40_000)
      expect excess == slug - free - drained and excess > 0
    } else {
      expect row.contains("not tried: pig too")
    }
  }
}

test "large counts of holdups have commas" {
  outcome = Outcome { ranked: [], rejected: [], holdups_computed: 1234, holdups_reused: 56_789 }
  expect text(level_study(), outcome).ends_with("Segment holdups: 1,234 computed, 56,789 reused.\n")
}

// Liquid enters at 10,000 L an hour, so the catcher can take the slug at 09:00 and not at 10:00.
test "the latest accepted launch isn't the window's last, and has its best rate" {
  last_pig = LastPig { launched: at(5), cleared: at(6), left_l: 0 }
  var given = Study { ..level_study(), history: History { ..running([(0, 100_000)]), last_pig } }
  given.inlet_pressure.forecast[1].bar = 69
  given.catcher.drain_l_per_min = 100
  expect text(given, planner.search(given)).contains(
    "\nLatest accepted launch: 2027-01-11T09:00:00Z at 100,000 Sm3/h, with 192 L spare.\n\nRejected"
  )
}

// Compares a search with a slow, plain account of drain changes, and follows a slug into the
// catcher to see that it doesn't flood.
import math { pi }
import ./catcher { DrainChange, DrainRate, FreeVolume }
import ./drawn_studies { Digit, Spells, Terrain }
import ./gas { Rate }
import ./gas_model
import ./history { History, LastPig }
import ./line
import ./models { Pick, Verdict, expect_same_verdicts_in, verdicts }
import ./planner
import ./samples { at }
import ./study { Study }
import ./trial { Trial }
import ./window { Plan }

// Each is a change's wait after the one before, and its level.
type Changes = List<(Digit, Digit)> where it.size <= 30

data Drawn {
  terrain: Terrain,
  pressures: Spells,
  has_history: Bool,
  usual: Digit,
  changes: Changes,
  room: Digit,
}

// The two highest outrun most slugs. At 150, a backlog grows at some gas rates and shrinks at
// others.
const levels: [DrainRate] = [0, 0, 1, 500, 2000, 150, 4000, 8000, 30_000, 1_000_000_000]

// There's a launch every 10 minutes for two hours, and a change every 1 to 10 from just before. The
// catcher has room for 55% to 100% of the first slug, so that draining decides many plans.
fn study_of(drawn: Drawn) -> Study {
  var given = drawn_studies.study_of(drawn.terrain, drawn.pressures, 0, 3)
  given.window.launch.last = at(2)
  if drawn.has_history {
    last_pig = LastPig { launched: at(-4), cleared: at(0, 10), left_l: 100 }
    rates: List<(Int, Rate)> = [(-5, 100_000), (0, 70_001), (1, 130_000)]
    given.history = History { ..samples.running(rates), last_pig }
  }

  slug = trials(given).first()?.slug.total else 0
  given.catcher.free_volume_l = FreeVolume(slug * (55 + 5 * drawn.room) / 100)
  given.catcher.drain_l_per_min = levels[drawn.usual]

  var changes = List<DrainChange>(), minute = -3
  for (wait, level) in drawn.changes {
    minute += 1 + wait
    changes.push(DrainChange { from: at(0, minute), drain_l_per_min: levels[level] })
  }

  given.catcher.drain_changes = changes
  given
}

fn trials(given: Study) -> List<Trial> {
  verdicts(given).filter_map((_, verdict) => if verdict is :tried(tried) { tried } else { none })
}

fn plain_drain(given: Study, moment: Moment) -> DrainRate {
  var drain = given.catcher.drain_l_per_min
  for change in given.catcher.drain_changes {
    if change.from.moment <= moment { drain = change.drain_l_per_min }
  }

  drain
}

// Returns 600ths of a liter. Each Sm³ brings a tenth of a liter, and all times are whole minutes.
fn plain_backlog(given: Study, plan: Plan) -> Int {
  first = given.catcher.drain_changes.first() else return 0
  var backlog = 0, now = first.from.moment
  while now < plan.launch.moment {
    running = given.history?.rates.last_where(entry => entry.from.moment <= now)
    backlog = max(backlog + (running?.sm3_h else plan.rate) - 600 * plain_drain(given, now), 0)
    now += 1m
  }

  backlog
}

fn plain_volume(segment: line.Segment) -> F64 {
  pi * segment.diameter_mm * segment.diameter_mm * F64(segment.length_m) / 4000.0
}

fn judged_at(given: Study, tried: Trial, drain: DrainRate) -> Trial {
  drained = min(tried.slug.total, tried.slug.total * drain / tried.inflow)
  backlog = plain_backlog(given, tried.plan).ceil_div(600)
  spare = given.catcher.free_volume_l + drained - tried.slug.total - backlog
  Trial { ..tried, backlog, drain, drained, spare }
}

// `usual` is the plan's verdict with no drain changes. Launches and changes are on whole minutes.
fn plain_verdict(given: Study, usual: Verdict) -> Verdict {
  :tried(own) = usual else return usual
  volume = given.line.segments.sum(segment => plain_volume(segment)).floor()
  var lowest = plain_drain(given, own.plan.launch.moment + own.duration)
  for minute in 0..=own.duration / 1m {
    is_arriving = F64((minute + 1) * own.inflow + own.slug.total) > volume
    drain = plain_drain(given, own.plan.launch.moment + 1m * minute)
    if is_arriving { lowest = min(lowest, drain) }
  }

  :tried(judged_at(given, own, lowest))
}

fn without_changes(take given: Study) -> Study {
  given.catcher.drain_changes = []
  given
}

test "each verdict is the one that the drain model gives" (drawn: Drawn) {
  given = study_of(drawn)
  found = verdicts(given)
  for plan, usual in verdicts(without_changes(given)) {
    expect found.get(plan) == plain_verdict(given, usual)
  }
}

// The window here is only two hours long.
test "backlogs don't depend on the order in which plans are tried" (
  drawn: Drawn,
  order: List<Pick>,
) {
  expect_same_verdicts_in(order.map(pick => Pick { ..pick, hour: 0 }), study_of(drawn))
}

test "drain changes leave the count of holdups alone" (drawn: Drawn) {
  given = study_of(drawn)
  (changed, usual) = (planner.search(given), planner.search(without_changes(given)))
  expect changed.holdups_computed == usual.holdups_computed
  expect changed.holdups_reused == usual.holdups_reused
}

// `cuts` has the tenths that are taken off the usual rate, and then off each change's.
test "lower drain rates never leave more room" (drawn: Drawn, cuts: List<Digit>) {
  given = study_of(drawn)
  var lowered = copy given
  for index, cut in cuts.first_items(drawn.changes.size + 1) {
    edit drain = if index == 0 {
      lowered.catcher.drain_l_per_min
    } else {
      lowered.catcher.drain_changes[index - 1].drain_l_per_min
    }

    drain -= drain * cut / 10
  }

  before = verdicts(given)
  for tried in trials(lowered) {
    expect before.get(tried.plan) is some(:tried(higher)) and tried.spare <= higher.spare
  }
}

// Follows a pig a piece of pipe at a time, at the pressure and the drain rate of each moment, and
// returns the most that the catcher has to hold. The slug fills the pipe just ahead of the pig, and
// finds the catcher as it was at the launch.
fn highest_level(given: Study, tried: Trial) -> F64 {
  periods = given.inlet_pressure.forecast
  marches =
    periods.map(period => gas_model.march(given.line, given.gas, tried.plan.rate, F64(period.bar)))
  var gas_ahead = given.line.segments.sum(segment => plain_volume(segment)) - F64(tried.slug.total)
  var now = tried.plan.launch.moment, level = F64(plain_backlog(given, tried.plan)) / 600.0
  var highest = level
  for segment, pieces in marches[0] {
    liters = plain_volume(given.line.segments[segment]) / F64(pieces.size)
    for index in 0..pieces.size {
      seconds =
        marches[periods.count(period => period.from.moment <= now) - 1][segment][index].seconds
      now += Duration.from_float_seconds(seconds) else panic("a tried plan's pig gets in")
      arrived = (liters - gas_ahead).clamp(0.0, liters)
      gas_ahead -= liters
      drained = F64(plain_drain(given, now)) * seconds / 60.0 * arrived / liters
      level = max(level + arrived - drained, 0.0)
      highest = max(highest, level)
    }
  }

  highest
}

test "an accepted plan leaves the room that it shows, whenever the pumps go out" (drawn: Drawn) {
  given = study_of(drawn)
  for tried in planner.search(given).ranked {
    expect tried.spare >= 0
    expect highest_level(given, tried) <= F64(given.catcher.free_volume_l - tried.spare) + 0.01
  }
}

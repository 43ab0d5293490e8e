// Compares a search with a slow, plain account of a history. It pairs every rate with every
// pressure, adds up the refill a minute at a time, and keeps nothing from one plan to the next.
import ./drawn_studies { Digit, Spells, Terrain }
import ./forecast { SettlingMinutes }
import ./gas { Rate }
import ./history { History, LastPig, LeftBehind, RunningRate }
import ./liquid { Liters, Slug }
import ./models { Pick, Verdict, expect_same_verdicts_in, steady_slug, verdicts }
import ./planner
import ./samples { at }
import ./states { State }
import ./study { Study }
import ./trial { Trial }
import ./window { Plan }

data Pig { launched: Digit, out: Digit, left: Digit }

data Drawn {
  terrain: Terrain,
  pressures: Spells,
  rates: Spells,
  lead: Digit,
  delay: Digit,
  settling: Digit,
  pig: Pig?,
}

// A pig would be too slow at the two lowest. Few lines can carry the highest.
const levels: [Rate] = [
  1, 9001, 40_000, 70_000, 80_000, 80_000, 99_999, 130_000, 200_000, 1_500_000,
]

// Every time is a multiple of 10 minutes, so that many changes coincide. The rates may begin before
// the forecast does, or after it.
fn study_of(drawn: Drawn) -> Study {
  start = 20 * drawn.delay - 30 * drawn.lead
  var rates = List<RunningRate>(), minute = start
  for (length, level) in drawn.rates {
    rates.push(RunningRate { from: at(0, minute), sm3_h: levels[level] })
    minute += 10 + 10 * length
  }

  last_pig = drawn.pig.map(pig => LastPig {
    launched: at(0, start + 20 * pig.launched),
    cleared: at(0, start + 20 * pig.launched + 10 + 10 * pig.out),
    left_l: LeftBehind(pig.left.pow(5)),
  })

  given = drawn_studies.study_of(drawn.terrain, drawn.pressures, drawn.delay, drawn.settling)
  Study { ..given, history: History { rates, last_pig } }
}

// The minutes for which one of a list's entries is in force.
data Stay { start: Int, end: Int }

const ages = 1_000_000_000

fn minute_of(moment: Moment) -> Int { (moment - at(0).moment) / 1m }

fn stays(starts: [Moment]) -> List<Stay> {
  List.filled_by(starts.size, index => Stay {
    start: if index == 0 { -ages } else { minute_of(starts[index]) },
    end: starts.get(index + 1).map(next => minute_of(next)) else ages,
  })
}

// The earliest comes first.
fn states_of(given: Study, running: History, plan: Plan) -> List<State> {
  launch = minute_of(plan.launch.moment)
  periods = given.inlet_pressure.forecast
  var found = List<State>()
  for i, rate in stays(running.rates.map(entry => entry.from.moment)) {
    for j, pressure in stays(periods.map(period => period.from.moment)) {
      (start, end) = (max(rate.start, pressure.start), min(rate.end, pressure.end))
      is_recent = 0 <= launch - end < (given.inlet_pressure.settle_min else 0)
      if start < end and (start <= launch < end or is_recent) {
        found.push(State { rate: running.rates[i].sm3_h, line_pressure: periods[j].bar })
      }
    }
  }

  found
}

// Each Sm³ brings a tenth of a liter, which is 10% oil, 20% water and 70% condensate.
fn plain_refill(running: History, last: LastPig, plan: Plan) -> Slug {
  var six_hundredths = last.left_l * 600
  for minute in minute_of(last.launched.moment)..minute_of(plan.launch.moment) {
    entry = running.rates.last_where(entry => minute_of(entry.from.moment) <= minute)
      else panic("the rates cover the last pig's launch")
    six_hundredths += entry.sm3_h
  }

  parts = [10, 20, 70].map(percent => Liters((six_hundredths * percent).ceil_div(60_000)))
  Slug.of_liters(parts[0], parts[1], parts[2])
}

// `alone` is the plan's verdict with no history and a settling time of 0.
fn plain_verdict(given: Study, plan: Plan, alone: Verdict) -> Verdict {
  running = given.history else panic("each drawn study has one")
  if running.last_pig is some(last) and plan.launch.moment < last.cleared.moment {
    return :not_tried(:not_cleared(last.cleared.moment))
  }

  :tried(own) = alone else return alone
  var slug = Slug.of_liters(0, 0, 0)
  for state in states_of(given, running, plan) {
    held = steady_slug(given, state) catch obstacle {
      return :not_tried(:state_gives_out(state.rate, obstacle))
    }

    if held.total > slug.total { slug = held }
  }

  if running.last_pig is some(last) {
    refill = plain_refill(running, last, plan)
    if refill.total < slug.total { slug = refill }
  }

  drained = min(slug.total, slug.total * given.catcher.drain_l_per_min / own.inflow)
  :tried(Trial { ..own, slug, drained, spare: given.catcher.free_volume_l + drained - slug.total })
}

test "each verdict is the one that the history model gives" (drawn: Drawn) {
  given = study_of(drawn)
  found = verdicts(given)
  unsettled = drawn_studies.study_of(drawn.terrain, drawn.pressures, drawn.delay, 0)
  for plan, alone in verdicts(unsettled) {
    expect found.get(plan) == plain_verdict(given, plan, alone)
  }
}

test "one holdup is counted for each segment in each state of a tried plan" (drawn: Drawn) {
  given = study_of(drawn)
  running = given.history else panic("each drawn study has one")
  var counted = List<State>()
  for plan, verdict in verdicts(given) {
    if verdict is :tried(_) { counted.extend(states_of(given, running, plan)) }
  }

  outcome = planner.search(given, cache_capacity: each(1, 100_000))
  expect outcome.holdups_computed + outcome.holdups_reused == counted.size * drawn.terrain.size
  expect outcome.holdups_computed <= Set.of(counted).size * drawn.terrain.size
}

type Caution = more_left | earlier_launch | no_last_pig | longer_settling

fn with_more_caution(take given: Study, caution: Caution, amount: Digit) -> Study {
  edit running = given.history else panic("each drawn study has one")
  match caution {
    :more_left => if edit running.last_pig is some(last) { last.left_l += amount.pow(4) }
    :earlier_launch => if edit running.last_pig is some(last) {
      last.launched.moment = max(last.launched.moment - 7m * amount, running.rates[0].from.moment)
    }
    :no_last_pig => running.last_pig = none
    :longer_settling => {
      minutes = (given.inlet_pressure.settle_min else 0) + 10 * amount
      given.inlet_pressure.settle_min = SettlingMinutes(minutes)
    }
  }

  given
}

test "a more cautious history never leaves more room" (
  drawn: Drawn,
  caution: Caution,
  amount: Digit,
) {
  before = verdicts(study_of(drawn))
  for plan, verdict in verdicts(with_more_caution(study_of(drawn), caution, amount)) {
    :tried(cautious) = verdict else continue
    if caution == :no_last_pig and before.get(plan) is some(:not_tried(:not_cleared(_))) {
      continue
    }

    expect before.get(plan) is some(:tried(usual)) and cautious.spare <= usual.spare
  }
}

// Gives a shut-in that ends at `restart` as README.md advises. All that went before it was that
// much longer ago.
fn with_shut_in(take given: Study, restart: Moment, minutes: Int) -> Study {
  for edit period in given.inlet_pressure.forecast {
    if period.from.moment <= restart { period.from.moment -= 1m * minutes }
  }

  if edit given.history is some(running) {
    for edit entry in running.rates {
      if entry.from.moment <= restart { entry.from.moment -= 1m * minutes }
    }

    if edit running.last_pig is some(last) {
      if last.launched.moment <= restart { last.launched.moment -= 1m * minutes }
      if last.cleared.moment <= restart { last.cleared.moment -= 1m * minutes }
    }
  }

  given.inlet_pressure.settle_min =
    SettlingMinutes((given.inlet_pressure.settle_min else 0) + minutes)
  given
}

// Nothing leaves a line while it's shut in, so a later plan is no better off for the wait.
test "a shut-in that's given as advised never leaves more room" (
  drawn: Drawn,
  has_history: Bool,
  hour: Digit,
  length: Digit,
) {
  var given = study_of(drawn)
  if not has_history { given.history = none }
  restart = at(hour).moment
  unbroken = verdicts(given)
  for plan, verdict in verdicts(with_shut_in(given, restart, 1 + 35 * length * length)) {
    if plan.launch.moment >= restart and verdict is :tried(waited) {
      expect unbroken.get(plan) is some(:tried(prompt)) and waited.spare <= prompt.spare
    }
  }
}

test "states and refills don't depend on the order in which plans are tried" (
  drawn: Drawn,
  order: List<Pick>,
) {
  expect_same_verdicts_in(order, study_of(Drawn { ..drawn, delay: 0 }))
}

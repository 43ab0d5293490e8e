// Compares a search with a slow, plain account of earlier pressures, which takes each plan on its
// own and keeps nothing from one to the next.
import ./forecast { Period, Pressure, SettlingMinutes }
import ./gas { Bar, Rate }
import ./holdup
import ./liquid { Slug }
import ./pig { Obstacle }
import ./plain_model { Digit, Terrain }
import ./planner
import ./reason { Reason }
import ./samples { at }
import ./study { Study }
import ./trial { Trial }
import ./window { Plan }

// Each is how long a pressure lasts, and its level.
pub type Spells = List<(Digit, Digit)> where 1 <= it.size <= 12

// The two lowest can't carry the higher rate down most lines. At the two highest, a pig is often
// too slow at the lower rate.
const levels: [Pressure] = [2, 7, 50, 55, 60, 60.2, 65, 70, 110, 130]

// Every time is a multiple of 10 minutes, so that many pressures end just as a launch or its
// settling time begins. The window's first launch may come well after the forecast's start.
pub fn study_of(terrain: Terrain, spells: Spells, delay: Digit, settling: Digit) -> Study {
  var periods = List<Period>(), minute = 0
  for (length, level) in spells {
    periods.push(Period { from: at(0, minute), bar: levels[level] })
    minute += 10 + 10 * length
  }

  var given = samples.level_study()
  given.line = plain_model.line_over(terrain)
  given.line.min_pig_speed_m_s = 1.5
  given.gas = samples.real_gas
  given.inlet_pressure = forecast.Forecast {
    step_bar: 0.5,
    forecast: periods,
    settle_min: SettlingMinutes(10 * settling * settling),
  }

  given.window = window.Window {
    launch: window.Launches { first: at(0, 20 * delay), last: at(12), step_min: 10 + 10 * delay },
    gas_rate_sm3_h: window.Rates { min: 80_000, max: 130_000, step: 50_000 },
  }

  given
}

pub type Verdict = tried(Trial) | not_tried(Reason)

pub fn verdicts(given: Study) -> Map<Plan, Verdict> {
  outcome = planner.search(given)
  var found = Map<Plan, Verdict>()
  for tried in outcome.ranked { found[tried.plan] = :tried(tried) }
  for rejection in outcome.rejected {
    found[rejection.plan()] = match rejection {
      :floods(tried) => :tried(tried)
      :not_tried(_, why) => :not_tried(why)
    }
  }

  found
}

fn earlier_pressures(given: Study, plan: Plan) -> List<Bar> {
  periods = given.inlet_pressure.forecast
  var pressures = List<Bar>()
  for next in 1..periods.size {
    minutes_ago = (plan.launch.moment - periods[next].from.moment) / 1m
    if 0 <= minutes_ago < (given.inlet_pressure.settle_min else 0) {
      pressures.push(periods[next - 1].bar)
    }
  }

  pressures
}

pub fn steady_slug(given: Study, rate: Rate, line_pressure: Bar) -> Slug {
  var held = liquid.no_liquid, pascals = F64(line_pressure) * 1e5
  for index, segment in given.line.segments {
    millibars = (pascals / 1e5 * 1000.0).round().to_int() else panic("a pressure is finite")
    step = Bar.units(millibars.round_up(given.inlet_pressure.step_bar.units))
    held += holdup.in_segment(segment, given.gas, given.liquids, rate, step)
    pascals = given.gas.outlet_pressure(segment, rate, pascals)
      else fail Obstacle { segment: index, line_pressure, problem: :no_pressure }
  }

  Slug.of(held)
}

// `unsettled` is the plan's verdict with a settling time of 0.
fn plain_verdict(given: Study, plan: Plan, unsettled: Verdict) -> Verdict {
  :tried(own) = unsettled else return unsettled
  var slug = own.slug
  for bar in earlier_pressures(given, plan) {
    held = steady_slug(given, plan.rate, bar) catch obstacle {
      return :not_tried(:blocked(obstacle))
    }

    if held.total > slug.total { slug = held }
  }

  drained = min(slug.total, slug.total * given.catcher.drain_l_per_min / own.inflow)
  :tried(Trial { ..own, slug, drained, spare: given.catcher.free_volume_l + drained - slug.total })
}

test "each verdict is the one that the plain model gives" (
  terrain: Terrain,
  spells: Spells,
  delay: Digit,
  settling: Digit,
) {
  given = study_of(terrain, spells, delay, settling)
  found = verdicts(given)
  for plan, unsettled in verdicts(study_of(terrain, spells, delay, 0)) {
    expect found.get(plan) == plain_verdict(given, plan, unsettled)
  }
}

test "one holdup is counted for each segment at each pressure of a tried plan" (
  terrain: Terrain,
  spells: Spells,
  delay: Digit,
  settling: Digit,
) {
  given = study_of(terrain, spells, delay, settling)
  periods = given.inlet_pressure.forecast
  var pressures = 0
  for plan, verdict in verdicts(given) {
    :tried(tried) = verdict else continue
    launch = plan.launch.moment
    changes = periods.count(period => launch < period.from.moment <= launch + tried.duration)
    pressures += earlier_pressures(given, plan).size + 1 + changes
  }

  outcome = planner.search(given, cache_capacity: each(1, 100_000))
  expect outcome.holdups_computed + outcome.holdups_reused == pressures * terrain.size
}

test "a longer settling time never leaves more room, or gets a plan tried" (
  terrain: Terrain,
  spells: Spells,
  delay: Digit,
  one: Digit,
  other: Digit,
) {
  shorter = verdicts(study_of(terrain, spells, delay, min(one, other)))
  for plan, verdict in verdicts(study_of(terrain, spells, delay, max(one, other))) {
    :tried(later) = verdict else continue
    expect shorter.get(plan) is some(:tried(sooner)) and later.spare <= sooner.spare
  }
}

// The search takes its plans in order, but nothing that's kept from one plan may depend on that.
test "plans that are tried in any order get the same verdicts" (
  terrain: Terrain,
  spells: Spells,
  settling: Digit,
  order: List<(Digit, Digit, Bool)>,
) {
  given = study_of(terrain, spells, 0, settling)
  found = verdicts(given)
  var cache = trial.new_cache(given, 1)
  for (hour, tens, is_fast) in order {
    plan = Plan { launch: at(hour, 10 * tens), rate: if is_fast { 130_000 } else { 80_000 } }
    verdict = Verdict.tried(trial.run(given, edit cache, plan)) catch why { :not_tried(why) }

    expect found.get(plan) == verdict
  }
}

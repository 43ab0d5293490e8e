// Compares a search with a slow, plain account of earlier pressures, which takes each plan on its
// own and keeps nothing from one to the next.
import ./drawn_studies { Digit, Spells, Terrain, study_of }
import ./gas { Bar }
import ./models { Pick, Verdict, expect_same_verdicts_in, steady_slug, verdicts }
import ./planner
import ./states { State }
import ./study { Study }
import ./trial { Trial }
import ./window { Plan }

fn earlier_pressures(given: Study, plan: Plan) -> List<Bar> {
  periods = given.inlet_pressure.forecast
  var pressures = List<Bar>()
  for next in 1..periods.size {
    minutes_ago = (plan.launch.moment - periods[next].from.moment) / 1m
    if 0 <= minutes_ago < (given.inlet_pressure.settle_min else 0) {
      pressures.push(periods[next - 1].bar)
    }
  }

  pressures
}

// `unsettled` is the plan's verdict with a settling time of 0.
fn plain_verdict(given: Study, plan: Plan, unsettled: Verdict) -> Verdict {
  :tried(own) = unsettled else return unsettled
  var slug = own.slug
  for line_pressure in earlier_pressures(given, plan) {
    held = steady_slug(given, State { rate: plan.rate, line_pressure }) catch obstacle {
      return :not_tried(:blocked(obstacle))
    }

    if held.total > slug.total { slug = held }
  }

  drained = min(slug.total, slug.total * given.catcher.drain_l_per_min / own.inflow)
  :tried(Trial { ..own, slug, drained, spare: given.catcher.free_volume_l + drained - slug.total })
}

test "each verdict is the one that the settling model gives" (
  terrain: Terrain,
  spells: Spells,
  delay: Digit,
  settling: Digit,
) {
  given = study_of(terrain, spells, delay, settling)
  found = verdicts(given)
  for plan, unsettled in verdicts(study_of(terrain, spells, delay, 0)) {
    expect found.get(plan) == plain_verdict(given, plan, unsettled)
  }
}

test "one holdup is counted for each segment at each pressure of a tried plan" (
  terrain: Terrain,
  spells: Spells,
  delay: Digit,
  settling: Digit,
) {
  given = study_of(terrain, spells, delay, settling)
  periods = given.inlet_pressure.forecast
  var pressures = 0
  for plan, verdict in verdicts(given) {
    :tried(tried) = verdict else continue
    launch = plan.launch.moment
    changes = periods.count(period => launch < period.from.moment <= launch + tried.duration)
    pressures += earlier_pressures(given, plan).size + 1 + changes
  }

  outcome = planner.search(given, cache_capacity: each(1, 100_000))
  expect outcome.holdups_computed + outcome.holdups_reused == pressures * terrain.size
}

test "a longer settling time never leaves more room, or gets a plan tried" (
  terrain: Terrain,
  spells: Spells,
  delay: Digit,
  one: Digit,
  other: Digit,
) {
  shorter = verdicts(study_of(terrain, spells, delay, min(one, other)))
  for plan, verdict in verdicts(study_of(terrain, spells, delay, max(one, other))) {
    :tried(later) = verdict else continue
    expect shorter.get(plan) is some(:tried(sooner)) and later.spare <= sooner.spare
  }
}

test "earlier pressures don't depend on the order in which plans are tried" (
  terrain: Terrain,
  spells: Spells,
  settling: Digit,
  order: List<Pick>,
) {
  expect_same_verdicts_in(order, study_of(terrain, spells, 0, settling))
}

// What the settling, history and drain models share.
import ./drawn_studies { Digit }
import ./gas { Bar }
import ./holdup
import ./liquid { Slug }
import ./pig { Obstacle }
import ./planner
import ./reason { Reason }
import ./samples { at }
import ./states { State }
import ./study { Study }
import ./trial { Trial }
import ./window { Plan }

pub type Verdict = tried(Trial) | not_tried(Reason)

pub fn verdicts(given: Study) -> Map<Plan, Verdict> {
  outcome = planner.search(given)
  var found = Map<Plan, Verdict>()
  for tried in outcome.ranked { found[tried.plan] = :tried(tried) }
  for rejection in outcome.rejected {
    found[rejection.plan()] = match rejection {
      :floods(tried) => :tried(tried)
      :not_tried(_, why) => :not_tried(why)
    }
  }

  found
}

// What the line holds in steady flow, worked out with no cache.
pub fn steady_slug(given: Study, state: State) -> Slug {
  State { rate, line_pressure } = state
  var held = liquid.no_liquid, pascals = F64(line_pressure) * 1e5
  for index, segment in given.line.segments {
    millibars = (pascals / 1e5 * 1000.0).round().to_int() else panic("a pressure is finite")
    step = Bar.units(millibars.round_up(given.inlet_pressure.step_bar.units))
    held += holdup.in_segment(segment, given.gas, given.liquids, rate, step)
    pascals = given.gas.outlet_pressure(segment, rate, pascals)
      else fail Obstacle { segment: index, line_pressure, problem: :no_pressure }
  }

  Slug.of(held)
}

// A plan of a drawn study: its launch's hour and tens of minutes, and which of the two gas rates.
pub data Pick { hour: Digit, tens: Digit, is_fast: Bool }

// The search takes its plans in order, but nothing that's kept from one plan may depend on that.
pub fn expect_same_verdicts_in(order: [Pick], given: Study) {
  found = verdicts(given)
  var cache = trial.new_cache(given, 1)
  for pick in order {
    launch = at(pick.hour, 10 * pick.tens)
    plan = Plan { launch, rate: if pick.is_fast { 130_000 } else { 80_000 } }
    verdict = Verdict.tried(trial.run(given, edit cache, plan)) catch why { :not_tried(why) }
    expect found.get(plan) == verdict
  }
}

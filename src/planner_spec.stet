// What the outcome of a search has to be. Only claims use this.
import ./catcher
import ./planner { Outcome, Rejection }
import ./study { Study }
import ./trial { Trial }
import ./trial_spec
import ./window { Plan }

// No plan is lost or counted twice.
pub spec fn has_each_plan_once(given: Study, outcome: Outcome) -> Bool {
  every plan: Plan {
    outcome.ranked.map(tried => tried.plan).count_of(plan)
        + outcome.rejected.map(rejection => rejection.plan()).count_of(plan)
      == if given.window.allows(plan) { 1 } else { 0 }
  }
}

// The figures are the plan's own worst case, and the speeds that are shown are within the bounds.
// The slug fits at the plan's drain rate, and at each other one that it may meet.
pub spec fn is_rightly_ranked(given: Study, tried: Trial) -> Bool {
  trial_spec.is_right(given, tried)
    and given.line.min_pig_speed_m_s <= tried.slowest
    and tried.fastest <= given.line.max_pig_speed_m_s
    and fits(given, tried)
    and trial_spec.fits_throughout(given, tried)
}

// A plan is said to flood only if its slug doesn't fit, and is left untried only for a real
// obstacle.
pub spec fn is_rightly_rejected(given: Study, rejection: Rejection) -> Bool {
  match rejection {
    :floods(tried) => trial_spec.is_right(given, tried) and not fits(given, tried)
    :not_tried(plan, why) => trial_spec.is_stopped_by(given, plan, why)
  }
}

spec fn fits(given: Study, tried: Trial) -> Bool {
  catcher.fits(given.catcher, tried.slug.total, tried.inflow, tried.drain, tried.backlog)
}

pub spec fn is_in_order(outcome: Outcome) -> Bool {
  every i in 1..outcome.ranked.size { may_precede(outcome.ranked[i - 1], outcome.ranked[i]) }
    and window.is_in_order(outcome.rejected.map(rejection => rejection.plan()))
}

// More room comes first, then the smaller slug, then the earlier launch, then the lower rate.
spec fn may_precede(a: Trial, b: Trial) -> Bool {
  if a.spare != b.spare { return a.spare > b.spare }
  if a.slug.total != b.slug.total { return a.slug.total < b.slug.total }
  if a.plan.launch.moment != b.plan.launch.moment {
    return a.plan.launch.moment < b.plan.launch.moment
  }

  a.plan.rate <= b.plan.rate
}

// The plan was tried, whether it was then ranked or found to flood.
pub spec fn has_trial(outcome: Outcome, tried: Trial) -> Bool {
  outcome.ranked.has(tried) or outcome.rejected.has(:floods(tried))
}

// What a history has to make of a plan, stated with no list of states and no cache. Only claims use
// this. A plan's states are the one at its launch and those that ended less than the settling time
// before, which are just those in force at some moment from the settling time before it until then.
import ./gas { Rate }
import ./history { History }
import ./liquid { Slug }
import ./pig { Obstacle }
import ./pig_spec { Course }
import ./refill_spec
import ./states
import ./study { Study }
import ./trial_spec
import ./window { Plan }

// There's no last pig, or it's cleared by the plan's launch.
pub spec fn is_cleared_for(given: Study, plan: Plan) -> Bool {
  last = given.history?.last_pig else return true
  last.cleared.moment <= plan.launch.moment
}

// The state that's in force at `moment` is one of the plan's.
pub spec fn counts(given: Study, plan: Plan, moment: Moment) -> Bool {
  0s <= plan.launch.moment - moment <= 1m * (given.inlet_pressure.settle_min else 0)
}

pub spec fn course_at(given: Study, running: History, moment: Moment) -> Course {
  trial_spec.course_of(given, states.in_force(running, given.inlet_pressure, moment))
}

pub spec fn held_at(given: Study, running: History, moment: Moment) -> Slug? {
  trial_spec.line_holds(given, states.in_force(running, given.inlet_pressure, moment))
}

// The slug is the refill if that's less than the line holds in one of the plan's states, and is
// otherwise the most that it holds in any. Either way, each state carries its rate.
pub spec fn is_slug_of(given: Study, running: History, plan: Plan, slug: Slug) -> Bool {
  launch = plan.launch.moment
  (is_fullest(given, running, plan, slug)
      and (running.last_pig is none or slug.total <= refill_spec.total(given, launch)))
    or (refill_spec.is_refill(given, launch, slug) and is_short_of_full(given, running, plan, slug))
}

pub spec fn is_short_of_full(given: Study, running: History, plan: Plan, slug: Slug) -> Bool {
  every moment: Moment {
    if counts(given, plan, moment) { held_at(given, running, moment) is not none }
  }
    and any moment: Moment {
      counts(given, plan, moment)
        and held_at(given, running, moment) is some(held)
        and slug.total < held.total
    }
}

// This is the most that the line holds in any of the plan's states.
pub spec fn is_fullest(given: Study, running: History, plan: Plan, fullest: Slug) -> Bool {
  every moment: Moment {
    if counts(given, plan, moment) {
      held_at(given, running, moment) is some(held) and held.total <= fullest.total
    }
  }
    and any moment: Moment {
      counts(given, plan, moment) and held_at(given, running, moment) == fullest
    }
}

// The rate and the obstacle are those of the earliest of the plan's states that gives out.
pub spec fn is_first_to_give_out(
  given: Study,
  running: History,
  plan: Plan,
  rate: Rate,
  obstacle: Obstacle,
) -> Bool {
  any moment: Moment {
    counts(given, plan, moment)
      and course_at(given, running, moment).state.rate == rate
      and course_at(given, running, moment).gives_out_at(obstacle)
      and every before: Moment {
        if counts(given, plan, before) and before < moment {
          course_at(given, running, before).carries_rate()
        }
      }
  }
}

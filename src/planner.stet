// Goes through every plan in the window, and ranks those whose slug fits.
import ./planner_spec
import ./reason { Reason }
import ./study { Study }
import ./trial { Trial }
import ./trial_spec
import ./window { Plan }

// About 16 MB when it's full. The cache grows past this only if one pig's trips need more.
const usual_cache_capacity = 100_000

pub type Rejection = floods(Trial) | not_tried(Plan, Reason)

// `ranked` has the best plan first, and `rejected` is in order of rate and then of launch.
pub data Outcome {
  ranked: List<Trial>,
  rejected: List<Rejection>,
  holdups_computed: Int,
  holdups_reused: Int,
}

pub fn Rejection.plan(self) -> Plan {
  match self {
    :floods(tried) => tried.plan
    :not_tried(plan, _) => plan
  }
}

// Returns the index of the best plan that has the latest launch, or none if no plan is ranked.
pub fn Outcome.find_latest_accepted(self) -> Size? {
  claim (result is none) == @ranked.is_empty()
  claim if result is some(best) {
    best < @ranked.size and every index, tried in @ranked {
      tried.plan.launch.moment < @ranked[best].plan.launch.moment
        or (tried.plan.launch.moment == @ranked[best].plan.launch.moment and best <= index)
    }
  }

  @ranked.find_max_by(tried => tried.plan.launch.moment)
}

pub fn search(given: Study, cache_capacity: Size = usual_cache_capacity) -> Outcome {
  claim planner_spec.has_each_plan_once(given, result)
  claim every tried in result.ranked { planner_spec.is_rightly_ranked(given, tried) }
  claim every rejection in result.rejected { planner_spec.is_rightly_rejected(given, rejection) }
  claim planner_spec.is_in_order(result)

  var cache = trial.new_cache(given, cache_capacity)
  var ranked = List<Trial>(), rejected = List<Rejection>()
  plans = given.window.plans()
  for at, plan in plans {
    invariant is_permutation(
      ranked.map(done => done.plan) + rejected.map(rejection => rejection.plan()),
      plans[..at],
    )

    invariant every rejection in rejected {
      every later in at..plans.size { rejection.plan().is_listed_before(plans[later]) }
    }

    tried = trial.run(given, edit cache, plan) catch why {
      rejected.push(:not_tried(plan, why))
      continue
    }

    // A slug that fits at its lowest drain rate fits at the others that it may meet.
    proof trial_spec.lowest_drain_decides(given, tried)
    if tried.spare >= 0 { ranked.push(tried) } else { rejected.push(:floods(tried)) }
  }

  ranked.sort_by(
    tried => (-tried.spare, tried.slug.total, tried.plan.launch.moment, tried.plan.rate)
  )
  Outcome {
    ranked,
    rejected,
    holdups_computed: cache.holdups.computed,
    holdups_reused: cache.holdups.reused,
  }
}

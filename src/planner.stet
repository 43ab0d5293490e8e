// Goes through every plan in the window, and ranks those whose slug fits.
import ./catcher
import ./pig { Obstacle }
import ./study { Study }
import ./trial { Trial }
import ./window { Plan }

// About 16 MB when it's full.
const usual_cache_capacity = 100_000

pub type Rejection = floods(Trial) | not_tried(Plan, Obstacle)

// `ranked` has the best plan first, and `rejected` is in order of rate and then of launch.
pub data Outcome {
  ranked: List<Trial>,
  rejected: List<Rejection>,
  holdups_computed: Int,
  holdups_reused: Int,
}

pub fn Rejection.plan(self) -> Plan {
  match self {
    :floods(tried) => tried.plan
    :not_tried(plan, _) => plan
  }
}

spec fn fits(tried: Trial, given: Study) -> Bool {
  catcher.fits(given.catcher, tried.slug.total, tried.inflow)
}

pub fn search(given: Study, cache_capacity: Size = usual_cache_capacity) -> Outcome {
  // A plan is ranked only if its slug fits, and is said to flood only if it doesn't.
  claim every tried in result.ranked { fits(tried, given) }
  claim every rejection in result.rejected {
    if rejection is :floods(tried) { not fits(tried, given) }
  }

  // Plans are ranked by the room that they leave.
  claim every tried in result.ranked {
    tried.spare == given.catcher.spare(tried.slug.total, tried.inflow)
  }

  claim every i in 1..result.ranked.size { result.ranked[i - 1].spare >= result.ranked[i].spare }

  // No plan is lost or counted twice.
  claim is_permutation(
    result.ranked.map(tried => tried.plan) + result.rejected.map(rejection => rejection.plan()),
    given.window.plans(),
  )

  var cache = trial.new_cache(given, cache_capacity)
  var ranked = List<Trial>(), rejected = List<Rejection>()
  plans = given.window.plans()
  for at, plan in plans {
    invariant is_permutation(
      ranked.map(done => done.plan) + rejected.map(rejection => rejection.plan()),
      plans[..at],
    )

    tried = trial.run(given, edit cache, plan) catch obstacle {
      rejected.push(:not_tried(plan, obstacle))
      continue
    }

    if tried.spare >= 0 { ranked.push(tried) } else { rejected.push(:floods(tried)) }
  }

  ranked.sort_by(
    tried => (-tried.spare, tried.slug.total, tried.plan.launch.moment, tried.plan.rate)
  )
  Outcome { ranked, rejected, holdups_computed: cache.computed, holdups_reused: cache.reused }
}

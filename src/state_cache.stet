// Remembers what each state comes to, since a forecast may give the same pressure many times. With
// a history, the plans at every gas rate also go through the same states.
import ./gas { Rate }
import ./holdup_cache { HoldupCache }
import ./inventory { has_holdups_of }
import ./liquid { Slug }
import ./pig { Obstacle }
import ./pig_spec { Course }
import ./states { State }
import ./steady_flow
import ./study { Study }
import ./trial_spec

// `only_rate` is the last rate that `keep_only` was given.
pub type StateCache {
  only_rate: Rate? = none,
  obstacles: Map<State, Obstacle?>,
  slugs: Map<State, Slug>,
}

pub fn StateCache.new() -> StateCache {
  claim result.obstacles.is_empty() and result.slugs.is_empty()

  StateCache { obstacles: Map(), slugs: Map() }
}

// Forgets every state if the rate has changed. Without a history, a state belongs to one gas rate,
// so none is worth keeping for the next.
pub fn StateCache.keep_only(edit self, rate: Rate) {
  if @only_rate != rate { self = StateCache { ..StateCache(), only_rate: rate } }
}

// Returns where the state's pressure gives out, or none if it carries its rate to the catcher.
pub fn StateCache.obstacle(edit self, given: Study, state: State) -> Obstacle? {
  proved require @is_true_of(given)

  claim @is_true_of(given) and is_obstacle_of(trial_spec.course_of(given, state), result)

  if @obstacles.get(state) is some(saved) { return saved }

  var found: Obstacle? = none
  _ = steady_flow.profile(given.line, given.gas, state) catch obstacle { found = obstacle }
  @obstacles[state] = found
  found
}

// This is inlined since a detailed forecast calls it millions of times, nearly always for a saved
// slug.
pub inline fn StateCache.slug(
  edit self,
  given: Study,
  edit holdups: HoldupCache,
  state: State,
) -> Slug {
  proved require @is_true_of(given) and has_holdups_of(holdups, given)
  proved require trial_spec.course_of(given, state).carries_rate()

  claim @is_true_of(given) and has_holdups_of(holdups, given)
  claim trial_spec.line_holds(given, state) == result

  if @slugs.get(state) is some(saved) {
    holdups.count_as_reused(given.line.segments.size)
    return saved
  }

  profile = steady_flow.profile(given.line, given.gas, state) catch _ {
    panic("the state carries its rate")
  }

  fresh = inventory.total(given, edit holdups, profile)
  @slugs[state] = fresh
  fresh
}

pub spec fn StateCache.is_true_of(self, given: Study) -> Bool {
  every state, saved in @obstacles { is_obstacle_of(trial_spec.course_of(given, state), saved) }
    and every state, saved in @slugs { trial_spec.line_holds(given, state) == saved }
}

spec fn is_obstacle_of(course: Course, found: Obstacle?) -> Bool {
  if found is some(obstacle) { course.gives_out_at(obstacle) } else { course.carries_rate() }
}

// Adds up the liquid that the whole line holds in steady flow.
import ./holdup_cache { Conditions, HoldupCache }
import ./liquid { Slug }
import ./steady_flow { Profile }
import ./study { Study }
import ./trial_spec

pub fn total(given: Study, edit cache: HoldupCache, profile: Profile) -> Slug {
  spec course = trial_spec.course_of(given, profile.state)

  proved require course.has_inlets(profile.inlets)
  proved require has_holdups_of(cache, given)

  claim trial_spec.line_holds(given, profile.state) == result

  var held = liquid.no_liquid
  for segment, inlet in profile.inlets {
    invariant identical(trial_spec.held_in_first(segment, given, course), some(held))

    inlet_pressure = given.inlet_pressure.step_for(inlet)
    held += cache.holdup(Conditions { segment, rate: profile.state.rate, inlet_pressure })
  }

  Slug.of(held)
}

pub spec fn has_holdups_of(cache: HoldupCache, given: Study) -> Bool {
  identical(cache.model.segments, given.line.segments)
    and identical(cache.model.gas, given.gas)
    and identical(cache.model.liquids, given.liquids)
}

// What trying a plan has to give, stated apart from the code that tries it and with no cache. Only
// claims use this. An optional here is none if a calculation would fail or panic, so that no claim
// can hold of a figure that couldn't be worked out.
import ./holdup
import ./liquid { Slug, Volumes }
import ./pig { Trip }
import ./study { Study }

// A trip's slug is the holdup of every segment in the line, each at its own inlet pressure's step.
pub spec fn slug_of(given: Study, trip: Trip) -> Slug? {
  held = try held_in_first(given.line.segments.size, given, trip)
  if Slug.of(held) returns slug { return slug }
  none
}

pub spec fn held_in_first(count: Int, given: Study, trip: Trip) -> Volumes? {
  if count <= 0 { return liquid.no_liquid }
  before = try held_in_first(count - 1, given, trip)
  segment = try given.line.segments.get(count - 1)
  leg = try trip.legs.get(count - 1)
  if given.inlet_pressure.step_for(leg.inlet_pressure) returns step
      and holdup.in_segment(segment, given.gas, given.liquids, trip.rate, step) returns held {
    return before + held
  }

  none
}

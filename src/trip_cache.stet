// Remembers the pig's latest trips, since one launch meets most of the same pressures as the last.
import lru
import ./gas { Gas }
import ./line { Line }
import ./pig { TripSummary }
import ./pig_spec { Course }
import ./states { State }

pub type TripCache {
  pub readonly pipeline: Line,
  pub readonly carrier: Gas,
  known: lru.Lru<State, TripSummary>,
}
  claim lru.is_well_formed(@known)
  claim every state: State {
    if lru.value_of(@known, state) is some(saved) {
      Course { pipeline: @pipeline, carrier: @carrier, state }.trip() is some(trip)
        and saved.is_of(trip)
    }
  }

pub fn TripCache.new(take pipeline: Line, carrier: Gas, capacity: Size) -> TripCache {
  claim identical(result.pipeline, old pipeline) and identical(result.carrier, carrier)

  TripCache { pipeline, carrier, known: lru.Lru.new(max_entries: capacity, max_weight: 0) }
}

pub fn TripCache.travel(edit self, state: State) -> TripSummary {
  spec course = Course { pipeline: old @pipeline, carrier: old @carrier, state }
  claim if succeeds { course.trip() is some(trip) and result.is_of(trip) }
  claim if fails obstacle { course.obstacle() == obstacle }
  claim identical(@pipeline, old @pipeline) and identical(@carrier, old @carrier)

  if @known.get(state) is some(saved) { return saved }

  fresh = pig.travel(@pipeline, @carrier, state).summary()
  _ = @known.put(state, fresh, weight: 0)
  fresh
}

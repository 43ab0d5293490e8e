// Remembers the pig's latest trips, since one launch meets most of the same pressures as the last.
import lru
import ./gas { Bar, Gas, Rate }
import ./line { Line }
import ./pig { Summary }
import ./pig_spec { Course }

pub type TripCache {
  pub readonly pipeline: Line,
  pub readonly carrier: Gas,
  known: lru.Lru<(Rate, Bar), Summary>,
}
  claim lru.is_well_formed(@known)
  claim every rate: Rate, line_pressure: Bar {
    if lru.value_of(@known, (rate, line_pressure)) is some(saved) {
      Course { pipeline: @pipeline, carrier: @carrier, rate, line_pressure }.trip() is some(trip)
        and saved.is_of(trip)
    }
  }

pub fn TripCache.new(take pipeline: Line, carrier: Gas, capacity: Size) -> TripCache {
  claim identical(result.pipeline, old pipeline) and identical(result.carrier, carrier)

  TripCache { pipeline, carrier, known: lru.Lru.new(max_entries: capacity, max_weight: 0) }
}

pub fn TripCache.travel(edit self, rate: Rate, line_pressure: Bar) -> Summary {
  spec course = Course { pipeline: old @pipeline, carrier: old @carrier, rate, line_pressure }
  claim if succeeds { course.trip() is some(trip) and result.is_of(trip) }
  claim if fails obstacle { course.obstacle() == obstacle }
  claim identical(@pipeline, old @pipeline) and identical(@carrier, old @carrier)

  if @known.get((rate, line_pressure)) is some(saved) { return saved }

  fresh = pig.travel(@pipeline, @carrier, rate, line_pressure).summary()
  _ = @known.put((rate, line_pressure), fresh, weight: 0)
  fresh
}

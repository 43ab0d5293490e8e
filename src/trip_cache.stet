// Remembers the pig's latest trips, since one launch meets most of the same pressures as the last.
import lru
import ./gas { Bar, Gas, Rate }
import ./line { Line }
import ./pig { Trip }
import ./pig_spec { Course }

pub type TripCache {
  pub readonly pipeline: Line,
  pub readonly carrier: Gas,
  known: lru.Lru<(Rate, Bar), Trip>,
}
  claim lru.is_well_formed(@known)
  claim every rate: Rate, line_pressure: Bar {
    if lru.value_of(@known, (rate, line_pressure)) is some(saved) {
      Course { pipeline: @pipeline, carrier: @carrier, rate, line_pressure }.trip() == saved
    }
  }

pub fn TripCache.new(take pipeline: Line, carrier: Gas) -> TripCache {
  claim identical(result.pipeline, old pipeline) and identical(result.carrier, carrier)

  TripCache { pipeline, carrier, known: lru.Lru.new(max_entries: 1, max_weight: 0) }
}

// Raises the capacity to `count` trips, unless it's that high already.
pub fn TripCache.make_room_for(edit self, count: Int) {
  claim identical(@pipeline, old @pipeline) and identical(@carrier, old @carrier)

  @known.raise_max_entries(count)
}

pub fn TripCache.travel(edit self, rate: Rate, line_pressure: Bar) -> Trip {
  spec course = Course { pipeline: old @pipeline, carrier: old @carrier, rate, line_pressure }
  claim if succeeds { course.trip() == result }
  claim if fails obstacle { course.obstacle() == obstacle }
  claim identical(@pipeline, old @pipeline) and identical(@carrier, old @carrier)

  if @known.get((rate, line_pressure)) is some(saved) { return saved }

  fresh = pig.travel(@pipeline, @carrier, rate, line_pressure)
  _ = @known.put((rate, line_pressure), fresh, weight: 0)
  fresh
}

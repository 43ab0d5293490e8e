// The pig's trip down the line. It's taken to seal the pipe and move with the gas behind it. That
// part of the line has been swept, so the trip can be checked before any holdup is worked out.
import ./catcher { Inflow }
import ./gas { Bar, Gas, Rate }
import ./line { Line, Segment, Speed }
import ./pig_spec { Course }
import ./states { State }

// The pig's way through one segment. Its speeds are rounded outward, so that rounding can't bring
// one within the bounds.
pub data Leg { slowest: Speed, fastest: Speed }

// `legs` has one for each segment. The slug arrives as fast as the pig displaces it, and `inflow`
// is the highest such rate on the trip, which leaves the catcher the least time to drain.
pub data Trip { state: State, legs: List<Leg>, duration: Duration, inflow: Inflow }
  where duration >= 0s

// All that a plan needs of a trip. It has no legs, so it's as quick to use on a line of any length.
pub data TripSummary {
  state: State,
  slowest: Speed,
  fastest: Speed,
  duration: Duration,
  inflow: Inflow,
} where duration >= 0s

pub fn Trip.summary(self) -> TripSummary {
  claim result.is_of(self)

  slowest = @legs.min_by(leg => leg.slowest)?.slowest else panic("a line has a segment")
  fastest = @legs.max_by(leg => leg.fastest)?.fastest else panic("a line has a segment")
  TripSummary { state: @state, slowest, fastest, duration: @duration, inflow: @inflow }
}

pub spec fn TripSummary.is_of(self, trip: Trip) -> Bool {
  (@state, @duration, @inflow) == (trip.state, trip.duration, trip.inflow)
    and every leg in trip.legs { @slowest <= leg.slowest and leg.fastest <= @fastest }
    and any leg in trip.legs { leg.slowest == @slowest }
    and any leg in trip.legs { leg.fastest == @fastest }
}

// Why a trip can't be made: the first segment that has a problem, when the line's inlet is at
// `line_pressure`.
pub data Obstacle { segment: Size, line_pressure: Bar, problem: Problem }
pub type Problem = too_slow(Speed) | too_fast(Speed) | no_pressure

pub spec fn keeps_to_bounds(trip: Trip, pipeline: Line) -> Bool {
  trip.legs.size == pipeline.segments.size and every leg in trip.legs {
    pipeline.min_pig_speed_m_s <= leg.slowest and leg.fastest <= pipeline.max_pig_speed_m_s
  }
}

pub fn travel(pipeline: Line, carrier: Gas, state: State) -> Trip {
  claim if succeeds { result.state == state and keeps_to_bounds(result, pipeline) }
  claim if fails Obstacle { problem: :too_slow(speed), .. } { speed < pipeline.min_pig_speed_m_s }
  claim if fails Obstacle { problem: :too_fast(speed), .. } { speed > pipeline.max_pig_speed_m_s }

  // Each leg is its own segment's, and a trip is refused only where one of them has a problem.
  spec course = Course { pipeline, carrier, state }
  claim if succeeds {
    every index, leg in result.legs { course.leg(index) == leg }
  }

  claim if succeeds { course.carries_rate() }
  claim if fails obstacle { course.is_blocked_by(obstacle) }

  State { rate, line_pressure } = state
  var legs = List<Leg>(), seconds = 0.0
  var inlet = F64(line_pressure) * gas.pascals_per_bar
  var lowest = inlet
  for index, segment in pipeline.segments {
    invariant legs.size == index and identical(course.pressure_after(index), some(inlet))
    invariant every done in 0..index { course.leg(done) == legs[done] and course.is_clear(done) }

    outlet = carrier.outlet_pressure(segment, rate, inlet)
      else fail Obstacle { segment: index, line_pressure, problem: :no_pressure }

    // Pressure moves only one way along a segment, so the pig's extremes are at its ends.
    slowest = speed_in(segment, carrier, rate, max(inlet, outlet))
    fastest = speed_in(segment, carrier, rate, min(inlet, outlet))

    // Converting these with `from_float` would double the time that a long search takes.
    leg = Leg {
      slowest: Speed.units(whole((slowest * 100.0).floor())),
      fastest: Speed.units(whole((fastest * 100.0).ceil())),
    }

    if speed_problem(leg, pipeline) is some(problem) {
      fail Obstacle { segment: index, line_pressure, problem }
    }

    legs.push(leg)
    seconds += F64(segment.length_m)
      / speed_in(segment, carrier, rate, carrier.mean_pressure(segment, inlet, outlet))
    lowest = min(lowest, outlet)
    inlet = outlet
  }

  liters_per_minute = carrier.flow(rate, lowest) * 60_000.0
  Trip {
    state,
    legs,
    duration: Duration.from_seconds(whole(seconds.ceil())),
    inflow: Inflow(whole(liters_per_minute.ceil())),
  }
}

fn speed_problem(leg: Leg, pipeline: Line) -> Problem? {
  if leg.fastest > pipeline.max_pig_speed_m_s { return :too_fast(leg.fastest) }
  if leg.slowest < pipeline.min_pig_speed_m_s { return :too_slow(leg.slowest) }
  none
}

fn speed_in(segment: Segment, carrier: Gas, rate: Rate, pressure: F64) -> F64 {
  carrier.flow(rate, pressure) / segment.area_m2()
}

fn whole(rounded: F64) -> Int {
  rounded.to_int() else panic("the input's ranges and the speed bounds keep every figure small")
}

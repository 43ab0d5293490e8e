// What the pig's trip has to be, given the gas equations. Only claims use this.
import ./gas { Bar, Gas }
import ./line { Line, Speed }
import ./pig { Leg, Obstacle, Trip }
import ./states { State }

// All that a trip depends on.
pub data Course { pipeline: Line, carrier: Gas, state: State }

// The trip as it's worked out afresh, or none if that would fail or panic.
pub spec fn Course.trip(self) -> Trip? {
  if pig.travel(@pipeline, @carrier, @state) returns trip { return trip }
  none
}

pub spec fn Course.obstacle(self) -> Obstacle? {
  if pig.travel(@pipeline, @carrier, @state) fails obstacle { return obstacle }
  none
}

// The pascals after the first `count` segments, or none if the pressure has given out by then.
pub spec fn Course.pressure_after(self, count: Int) -> F64? {
  if count <= 0 { return F64(@state.line_pressure) * 100_000.0 }
  inlet = try @pressure_after(count - 1)
  segment = try @pipeline.segments.get(count - 1)
  if @carrier.outlet_pressure(segment, @state.rate, inlet) returns outlet { return outlet }
  none
}

// The pressure at a segment's inlet, to the nearest 0.001 bar and no more than 10^15 bar.
pub spec fn Course.inlet_pressure(self, index: Int) -> Bar? {
  inlet = try @pressure_after(index)
  Bar.units(try (min(inlet, 1e20) / 100_000.0 * 1000.0).round().to_int())
}

// The pressure lasts to the catcher, however fast a pig would run.
pub spec fn Course.carries_rate(self) -> Bool {
  @pressure_after(@pipeline.segments.size) is not none
}

pub spec fn Course.has_inlets(self, inlets: [Bar]) -> Bool {
  @carries_rate()
    and inlets.size == @pipeline.segments.size
    and every index, inlet in inlets { @inlet_pressure(index) == inlet }
}

// The pressure doesn't last to the catcher, and the obstacle names the segment where it gives out.
pub spec fn Course.gives_out_at(self, obstacle: Obstacle) -> Bool {
  not @carries_rate()
    and obstacle.line_pressure == @state.line_pressure
    and obstacle.problem == :no_pressure
    and obstacle.segment < @pipeline.segments.size
    and @pressure_after(obstacle.segment) is not none
    and @pressure_after(obstacle.segment + 1) is none
}

// Pressure that has given out doesn't come back farther down the line.
pub proof fn stays_out(course: Course, count: Int, more: Int) {
  require course.pressure_after(count) is none and count <= more
  decreases more - count

  claim course.pressure_after(more) is none

  if count < more { stays_out(course, count, more - 1) }
}

// The pig is slowest at a segment's high-pressure end and fastest at the other. The first speed is
// rounded down to a hundredth, and the second up.
pub spec fn Course.leg(self, index: Int) -> Leg? {
  segment = try @pipeline.segments.get(index)
  inlet = try @pressure_after(index)
  outlet = try @pressure_after(index + 1)
  slowest = @carrier.flow(@state.rate, max(inlet, outlet)) / segment.area_m2()
  fastest = @carrier.flow(@state.rate, min(inlet, outlet)) / segment.area_m2()
  Leg {
    slowest: Speed.units(try (slowest * 100.0).floor().to_int()),
    fastest: Speed.units(try (fastest * 100.0).ceil().to_int()),
  }
}

// The pig gets through this segment within its bounds.
pub spec fn Course.is_clear(self, index: Int) -> Bool {
  @leg(index) is some(leg)
    and @pipeline.min_pig_speed_m_s <= leg.slowest
    and leg.fastest <= @pipeline.max_pig_speed_m_s
}

// The obstacle names the first segment that isn't clear, and what's wrong there.
pub spec fn Course.is_blocked_by(self, obstacle: Obstacle) -> Bool {
  at = obstacle.segment
  obstacle.line_pressure == @state.line_pressure
    and at < @pipeline.segments.size
    and every earlier in 0..at { @is_clear(earlier) }
    and not @is_clear(at)
    and match obstacle.problem {
      :too_slow(speed) => @leg(at) is some(leg) and leg.slowest == speed
      :too_fast(speed) => @leg(at) is some(leg) and leg.fastest == speed
      :no_pressure => @pressure_after(at + 1) is none
    }
}

// The pressures along a line that has no pig in it, so the speed bounds don't apply.
import ./gas { Bar, Gas }
import ./line { Line }
import ./pig { Obstacle }
import ./pig_spec { Course }
import ./states { State }

// `inlets` has the pressure at each segment's inlet.
pub data Profile { state: State, inlets: List<Bar> }

pub fn profile(pipeline: Line, carrier: Gas, state: State) -> Profile {
  spec course = Course { pipeline, carrier, state }
  claim if succeeds { result.state == state and course.has_inlets(result.inlets) }
  claim if fails obstacle { course.gives_out_at(obstacle) }

  var inlets = List<Bar>(), inlet = F64(state.line_pressure) * gas.pascals_per_bar
  for index, segment in pipeline.segments {
    invariant inlets.size == index and identical(course.pressure_after(index), some(inlet))
    invariant every done in 0..index { course.inlet_pressure(done) == inlets[done] }

    inlets.push(in_bar(inlet))
    inlet = carrier.outlet_pressure(segment, state.rate, inlet) else {
      proof pig_spec.stays_out(course, index + 1, pipeline.segments.size)
      fail Obstacle { segment: index, line_pressure: state.line_pressure, problem: :no_pressure }
    }
  }

  Profile { state, inlets }
}

// With no speed bound to stop it, a deep fall in a very dense gas can raise the pressure past what
// a Bar can hold. At this much the gas already takes up no room, so more wouldn't change a holdup.
const highest_pascals = 1e20

fn in_bar(pascals: F64) -> Bar {
  millibars = (min(pascals, highest_pascals) / gas.pascals_per_bar * 1000.0).round()
  Bar.units(millibars.to_int() else panic("a pressure is a number, and has just been limited"))
}

// The states that the line goes through before a launch, in time order.
import ./gas { Rate }
import ./liquid { Slug }
import ./pig { Obstacle }
import ./reason { Reason }
import ./schedule
import ./states { Spans, State }
import ./study { Study }
import ./trial_spec

// With no history, the line is taken to have run at the plan's rate through each of the forecast's
// periods.
pub type Timeline = forecast_at(Rate) | running(Spans)

pub fn Timeline.new(given: Study) -> Timeline {
  claim result.is_of(given)

  running = given.history else return :forecast_at(given.window.gas_rate_sm3_h.min)
  :running(states.spans_of(running, given.inlet_pressure))
}

pub spec fn Timeline.is_of(self, given: Study) -> Bool {
  match self {
    :forecast_at(_) => given.history is none
    :running(spans) =>
      given.history is some(running) and states.are_spans_of(spans, running, given.inlet_pressure)
  }
}

pub fn Timeline.state(self, given: Study, index: Int) -> State? {
  match self {
    :forecast_at(rate) => State {
      rate,
      line_pressure: (try given.inlet_pressure.forecast.get(index)).bar,
    }
    :running(spans) => (try spans.get(index)).value
  }
}

// Returns the index of the first state that counts toward a launch, and the one after its last.
// With no history, the pressure at the launch is left out, since the pig's own trip covers it.
pub fn Timeline.range(self, given: Study, launch: Moment) -> (Size, Size) {
  match self {
    :forecast_at(_) => given.inlet_pressure.earlier_range(launch)
    :running(spans) => {
      settling_since = launch - given.inlet_pressure.settling_time()
      (schedule.index_or_first(spans, settling_since), schedule.index_or_first(spans, launch) + 1)
    }
  }
}

pub fn Timeline.reason(self, state: State, obstacle: Obstacle) -> Reason {
  match self {
    :forecast_at(_) => :blocked(obstacle)
    :running(_) => :state_gives_out(state.rate, obstacle)
  }
}

pub spec fn Timeline.held_in(self, given: Study, index: Int) -> Slug? {
  trial_spec.line_holds(given, try @state(given, index))
}

pub spec fn Timeline.carries_at(self, given: Study, index: Int) -> Bool {
  @state(given, index) is some(state) and trial_spec.course_of(given, state).carries_rate()
}

pub spec fn Timeline.gives_out_at(self, given: Study, index: Int, why: Reason) -> Bool {
  state = @state(given, index) else return false
  course = trial_spec.course_of(given, state)
  match why {
    :not_cleared(_) => false
    :blocked(obstacle) => self is :forecast_at(_) and course.gives_out_at(obstacle)
    :state_gives_out(rate, obstacle) =>
      self is :running(_) and rate == state.rate and course.gives_out_at(obstacle)
  }
}

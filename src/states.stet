// The steady states that a line goes through, as its running rate and its pressure change.
import ./forecast { Forecast }
import ./gas { Bar, Rate }
import ./history { History }
import ./schedule { Schedule, Span }

// A gas rate, and the pressure at the launcher.
pub data State { rate: Rate, line_pressure: Bar }

// The first state is taken to have always been in force.
pub type Spans = Schedule<Span<State>> where it.size > 0

pub fn in_force(running: History, pressures: Forecast, moment: Moment) -> State {
  State { rate: running.rate_at(moment), line_pressure: pressures.pressure_at(moment) }
}

// A state ends when its rate or its pressure does, even if the next has the same value.
pub fn spans_of(running: History, pressures: Forecast) -> Spans {
  claim are_spans_of(result, running, pressures)

  first = min(running.rates[0].from.moment, pressures.forecast[0].from.moment)
  changes = running.rates[1..].map(entry => entry.from.moment)
    + pressures.forecast[1..].map(period => period.from.moment)
  prove every i in 1..running.rates.size { changes[i - 1] == running.rates[i].from.moment }
  prove every i in 1..pressures.forecast.size {
    changes[running.rates.size + i - 2] == pressures.forecast[i].from.moment
  }

  schedule.spans(first, changes, from => in_force(running, pressures, from))
}

// Each span's state is the one in force for as long as the span lasts.
pub spec fn are_spans_of(spans: Spans, running: History, pressures: Forecast) -> Bool {
  every index: Int, moment: Moment {
    if schedule.is_in_force_or_first(spans, index, moment) {
      in_force(running, pressures, moment) == spans[index].value
    }
  }
}

// The steady states that a line goes through, as its running rate and its pressure change.
import ./forecast { Forecast }
import ./gas { Bar, Rate }
import ./history { History }

// A gas rate, and the pressure at the launcher.
pub data State { rate: Rate, line_pressure: Bar }

// A span lasts until the next one begins. The first is taken to have always been in force.
pub data Span { from: Moment, state: State }

pub type Spans = List<Span> where it.size > 0, every i in 1..it.size { it[i - 1].from < it[i].from }

pub fn in_force(running: History, pressures: Forecast, moment: Moment) -> State {
  State { rate: running.rate_at(moment), line_pressure: pressures.pressure_at(moment) }
}

// A state ends when its rate or its pressure does, even if the next has the same value.
pub fn spans_of(running: History, pressures: Forecast) -> Spans {
  claim are_spans_of(result, running, pressures)

  var starts = running.rates[1..].map(entry => entry.from.moment)
    + pressures.forecast[1..].map(period => period.from.moment)
  starts.push(min(running.rates[0].from.moment, pressures.forecast[0].from.moment))
  starts.sort()
  starts.dedup()
  prove every i in 1..running.rates.size { starts.has(running.rates[i].from.moment) }
  prove every i in 1..pressures.forecast.size { starts.has(pressures.forecast[i].from.moment) }
  prove starts[0] <= running.rates[0].from.moment and starts[0] <= pressures.forecast[0].from.moment

  spans: Spans = starts.map(from => Span { from, state: in_force(running, pressures, from) })
  prove every index: Int, moment: Moment {
    if lasts_through(spans, index, moment) {
      in_force(running, pressures, moment) == in_force(running, pressures, starts[index])
    }
  } by {
    nothing_changes(starts, running, pressures, index, moment)
  }

  spans
}

// Returns the index of the span that `moment` is in.
pub fn index_at(spans: Spans, moment: Moment) -> Size {
  claim lasts_through(spans, result, moment)

  spans[1..].partition_point(next => next.from <= moment)
}

pub spec fn lasts_through(spans: Spans, index: Int, moment: Moment) -> Bool {
  0 <= index < spans.size
    and (index == 0 or spans[index].from <= moment)
    and (index + 1 == spans.size or moment < spans[index + 1].from)
}

// Each span's state is the one in force for as long as the span lasts.
pub spec fn are_spans_of(spans: Spans, running: History, pressures: Forecast) -> Bool {
  every index: Int, moment: Moment {
    if lasts_through(spans, index, moment) {
      in_force(running, pressures, moment) == spans[index].state
    }
  }
}

// If every change is one of the starts, the state stays the same from one start to the next.
proof fn nothing_changes(
  starts: [Moment],
  running: History,
  pressures: Forecast,
  index: Int,
  moment: Moment,
) {
  require 0 <= index < starts.size and every i in 1..starts.size { starts[i - 1] < starts[i] }
  require starts[0] <= running.rates[0].from.moment, starts[0] <= pressures.forecast[0].from.moment
  require every i in 1..running.rates.size { starts.has(running.rates[i].from.moment) }
  require every i in 1..pressures.forecast.size { starts.has(pressures.forecast[i].from.moment) }
  require index == 0 or starts[index] <= moment
  require index + 1 == starts.size or moment < starts[index + 1]

  claim in_force(running, pressures, moment) == in_force(running, pressures, starts[index])

  prove every start in starts {
    start == starts[0] or (start <= moment) == (start <= starts[index])
  }

  prove every i in 1..running.rates.size {
    (running.rates[i].from.moment <= moment) == (running.rates[i].from.moment <= starts[index])
  }

  prove every i in 1..pressures.forecast.size {
    (pressures.forecast[i].from.moment <= moment)
      == (pressures.forecast[i].from.moment <= starts[index])
  }
}

// The steady states that a line goes through, as its running rate and its pressure change.
import ./forecast { Forecast }
import ./gas { Bar, Rate }
import ./history { History }

pub data State { rate: Rate, line_pressure: Bar }

// A span lasts until the next one begins. The first is taken to have always been in force.
pub data Span { from: Moment, state: State }

pub type Spans = List<Span> where it.size > 0, every i in 1..it.size { it[i - 1].from < it[i].from }

pub fn in_force(running: History, pressures: Forecast, moment: Moment) -> State {
  State { rate: running.rate_at(moment), line_pressure: pressures.pressure_at(moment) }
}

// A state ends when its rate or its pressure does, even if the next has the same value.
pub fn spans_of(running: History, pressures: Forecast) -> Spans {
  claim are_spans_of(result, running, pressures)

  var starts = running.rates[1..].map(entry => entry.from.moment)
    + pressures.forecast[1..].map(period => period.from.moment)
  starts.push(min(running.rates[0].from.moment, pressures.forecast[0].from.moment))
  starts.sort()
  starts.dedup()
  starts.map(from => Span { from, state: in_force(running, pressures, from) })
}

// Returns the index of the span that `moment` is in.
pub fn index_at(spans: Spans, moment: Moment) -> Size {
  claim lasts_through(spans, result, moment)

  spans[1..].partition_point(next => next.from <= moment)
}

pub spec fn lasts_through(spans: Spans, index: Int, moment: Moment) -> Bool {
  0 <= index < spans.size
    and (index == 0 or spans[index].from <= moment)
    and (index + 1 == spans.size or moment < spans[index + 1].from)
}

// Each span's state is the one in force for as long as the span lasts.
pub spec fn are_spans_of(spans: Spans, running: History, pressures: Forecast) -> Bool {
  every index: Int, moment: Moment {
    if lasts_through(spans, index, moment) {
      in_force(running, pressures, moment) == spans[index].state
    }
  }
}

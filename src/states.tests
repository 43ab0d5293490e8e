import ./forecast { Period, Pressure }
import ./samples { at, running }

// Each entry is an hour, and the value from then.
fn spans_from(rates: [(Int, Rate)], pressures: [(Int, Pressure)]) -> Spans {
  periods = pressures.map(((hour, bar)) => Period { from: at(hour), bar })
  spans_of(running(rates), Forecast { step_bar: 1, forecast: periods, settle_min: 0 })
}

fn span(hour: Int, rate: Rate, line_pressure: Bar) -> Span<State> {
  Span { from: at(hour).moment, value: State { rate, line_pressure } }
}

test "a state ends when its rate or its pressure does, and only once if both do" {
  expect spans_from([(0, 100), (2, 200), (6, 300)], [(0, 70), (4, 60), (6, 50)])
    == [span(0, 100, 70), span(2, 200, 70), span(4, 200, 60), span(6, 300, 50)]
}

test "each list's first entry has always been in force" {
  expect spans_from([(0, 100), (2, 200)], [(5, 70)]) == [span(0, 100, 70), span(2, 200, 70)]
  expect spans_from([(5, 100)], [(0, 70), (2, 60)]) == [span(0, 100, 70), span(2, 100, 60)]
}

test "an entry that repeats the one before it begins a new state" {
  expect spans_from([(0, 100), (2, 100)], [(0, 70)]) == [span(0, 100, 70), span(2, 100, 70)]
}

test "a span begins at its own time, and the first and last have no end" {
  spans = spans_from([(0, 100), (2, 200)], [(0, 70)])
  expect schedule.index_or_first(spans, at(-900_000).moment) == 0
  expect schedule.index_or_first(spans, at(2).moment - 1us) == 0
  expect schedule.index_or_first(spans, at(2).moment) == 1
  expect schedule.index_or_first(spans, at(900_000).moment) == 1
}

// Works out the liquid that's waiting in the catcher at a launch, because the pumps haven't kept up
// since the first drain change. It's all in whole numbers, so that it's exact until it's rounded
// up.
import ./backlog_spec
import ./catcher { DrainRate }
import ./gas { Rate }
import ./liquid { Liters }
import ./refill { million_sm3 }
import ./schedule { Schedule, Span }
import ./study { Study }
import ./window { Plan }

// A loading of a liter per million Sm³ brings one of these parts in a microsecond, at 1 Sm³/h. So a
// liter has as many parts as there are in `million_sm3` of gas.
type Level = i128 where it >= 0

const micros_per_minute = 60_000_000

// The rates that fill and empty the catcher. `running` is none if there's no history.
data Flows { drain: DrainRate, running: Rate? }

// There's no backlog before the first span.
type Spans = Schedule<Span<Flows>>

// `levels` has the backlog as each span begins, as far as a launch has needed. With these, a plan
// takes no longer for more drain changes before it. Without a history, they're those of `planned`.
pub type BacklogGauge { spans: Spans, planned: Rate, levels: List<Level> }

pub fn BacklogGauge.new(given: Study) -> BacklogGauge {
  claim result.is_true_of(given)

  BacklogGauge { spans: spans_of(given), planned: given.window.gas_rate_sm3_h.min, levels: [0] }
}

pub fn BacklogGauge.backlog(edit self, given: Study, plan: Plan) -> Liters {
  proved require @is_true_of(given)

  claim @is_true_of(given) and result == backlog_spec.liters(given, plan)

  launch = plan.launch.moment
  index = schedule.index_at(@spans, launch) else return 0

  if given.history is none and @planned != plan.rate {
    @planned = plan.rate
    @levels.truncate(1)
  }

  while @levels.size <= index {
    @levels.push(@level_in(given, @levels.size - 1, @spans[@levels.size].from))
  }

  // With a history, the plan's rate plays no part.
  proof backlog_spec.is_no_less(given, plan.rate, given, @planned, launch)
  proof backlog_spec.is_no_less(given, @planned, given, plan.rate, launch)
  parts = @level_in(given, index, launch)
  Liters(Int((parts + million_sm3 - 1) / million_sm3))
}

// The level only rises or only falls within a span, so if it reaches 0 it stays there.
fn BacklogGauge.level_in(self, given: Study, index: Size, moment: Moment) -> Level {
  proved require @is_true_of(given) and index < @levels.size and index < @spans.size
  proved require @spans[index].from <= moment
  proved require index + 1 == @spans.size or moment <= @spans[index + 1].from

  claim result == backlog_spec.level(given, @planned, moment)

  span = @spans[index]
  coming = refill.all_loadings(given.liquids) * (span.value.running else @planned)
  gain = coming - span.value.drain * (million_sm3 / micros_per_minute)
  proof backlog_spec.steady(given, @planned, span.from, moment, gain)
  max(@levels[index] + i128(gain) * (moment.micros() - span.from.micros()), 0)
}

// A span begins with each drain change, and with each running rate after the first of those.
fn spans_of(given: Study) -> Spans {
  claim are_spans_of(result, given)

  first = given.catcher.drain_changes.first() else return []
  changes = given.catcher.drain_changes.map(change => change.from.moment)
    + (given.history?.rates.map(entry => entry.from.moment) else [])
  schedule.spans(first.from.moment, changes, from => flows_at(given, from))
}

fn flows_at(given: Study, moment: Moment) -> Flows {
  Flows { drain: given.catcher.drain_at(moment), running: given.history?.rate_at(moment) }
}

pub spec fn BacklogGauge.is_true_of(self, given: Study) -> Bool {
  are_spans_of(@spans, given)
    and @levels.size > 0
    and @levels[0] == 0
    and every index, level in @levels {
      if index < @spans.size {
        level == backlog_spec.level(given, @planned, @spans[index].from)
      }
    }
}

// The spans begin with the first drain change, and each has the rates that hold all through it.
spec fn are_spans_of(spans: Spans, given: Study) -> Bool {
  spans.first()?.from == given.catcher.drain_changes.first()?.from.moment
    and every index: Int, moment: Moment {
      if schedule.is_in_force(spans, index, moment) {
        spans[index].value.drain == given.catcher.drain_at(moment)
          and spans[index].value.running == given.history?.rate_at(moment)
      }
    }
}

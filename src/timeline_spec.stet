// Proves that a launch's range in a timeline is just the states that count toward its plan.
import ./history_spec
import ./liquid { Slug }
import ./reason { Reason }
import ./schedule
import ./states { Spans }
import ./study { Study }
import ./timeline { Timeline }
import ./trial_spec
import ./window { Plan }

spec fn serves(source: Timeline, given: Study, plan: Plan) -> Bool {
  source.is_of(given) and (source is :running(_) or source == :forecast_at(plan.rate))
}

// The largest slug in a launch's range is the one that the plan should get.
pub proof fn largest_in_range(given: Study, source: Timeline, plan: Plan, largest: Slug) {
  spec range = source.range(given, plan.launch.moment)

  require serves(source, given, plan)
  require every index in range.0..range.1 {
    source.held_in(given, index) is some(held) and held.total <= largest.total
  }

  require (range.0 == range.1 and largest.total == 0)
    or any index in range.0..range.1 { source.held_in(given, index) == largest }

  claim trial_spec.is_largest_before(given, plan, largest)

  if source is :running(spans) and given.history is some(running) {
    prove every moment: Moment {
      if history_spec.counts(given, plan, moment) {
        history_spec.held_at(given, running, moment) is some(held) and held.total <= largest.total
      }
    } by {
      is_in_range(given, spans, plan, moment)
    }

    prove every index in range.0..range.1 {
      if source.held_in(given, index) == largest {
        history_spec.is_fullest(given, running, plan, largest)
      }
    } by {
      begins_to_count(given, spans, plan, index)
    }
  }
}

// The first state in a launch's range to give out is the one that the plan's reason should name.
pub proof fn first_in_range(given: Study, source: Timeline, plan: Plan, index: Int, why: Reason) {
  spec range = source.range(given, plan.launch.moment)

  require serves(source, given, plan) and range.0 <= index < range.1
  require source.gives_out_at(given, index, why)
  require every before in range.0..index { source.carries_at(given, before) }

  claim trial_spec.gives_out_before(given, plan, why)

  if source is :running(spans)
      and given.history is some(running)
      and why is :state_gives_out(rate, obstacle) {
    begins_to_count(given, spans, plan, index)
    spec moment = first_moment(given, spans, plan, index)
    prove every before: Moment {
      if history_spec.counts(given, plan, before) and before < moment {
        history_spec.course_at(given, running, before).carries_rate()
      }
    } by {
      is_in_range(given, spans, plan, before)
      prove schedule.index_or_first(spans, before) < index
    }
  }
}

proof fn is_in_range(given: Study, spans: Spans, plan: Plan, moment: Moment) {
  spec range = Timeline.running(spans).range(given, plan.launch.moment)

  require history_spec.counts(given, plan, moment)

  claim range.0 <= schedule.index_or_first(spans, moment) < range.1
  claim schedule.is_in_force_or_first(spans, schedule.index_or_first(spans, moment), moment)
}

// The first moment at which a span in the launch's range counts toward it.
spec fn first_moment(given: Study, spans: Spans, plan: Plan, index: Int) -> Moment {
  settling_since = plan.launch.moment - given.inlet_pressure.settling_time()
  if 0 < index < spans.size { max(spans[index].from, settling_since) } else { settling_since }
}

proof fn begins_to_count(given: Study, spans: Spans, plan: Plan, index: Int) {
  spec range = Timeline.running(spans).range(given, plan.launch.moment)
  spec moment = first_moment(given, spans, plan, index)

  require range.0 <= index < range.1

  claim history_spec.counts(given, plan, moment)
    and schedule.is_in_force_or_first(spans, index, moment)
}

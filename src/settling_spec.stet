// Proves that allowing the line longer to settle never makes a plan look better.
import ./catcher
import ./pig_spec { Course }
import ./planner
import ./reason { Reason }
import ./study { Study }
import ./trial { Trial }
import ./trial_spec
import ./window { Plan }

// The studies differ only in their settling times, and `long` has at least as much as `short`.
spec fn settles_longer(long: Study, short: Study) -> Bool {
  identical(long.line, short.line)
    and identical(long.gas, short.gas)
    and identical(long.liquids, short.liquids)
    and long.catcher == short.catcher
    and long.window == short.window
    and long.history == short.history
    and long.inlet_pressure.step_bar == short.inlet_pressure.step_bar
    and long.inlet_pressure.forecast == short.inlet_pressure.forecast
    and (long.inlet_pressure.settle_min else 0) >= (short.inlet_pressure.settle_min else 0)
}

spec fn has_trial(outcome: planner.Outcome, tried: Trial) -> Bool {
  outcome.ranked.has(tried) or outcome.rejected.has(:floods(tried))
}

pub proof fn longer_never_gives_more_room(long: Study, short: Study, later: Trial, sooner: Trial) {
  require settles_longer(long, short) and later.plan == sooner.plan
  require has_trial(planner.search(long), later) and has_trial(planner.search(short), sooner)

  claim later.spare <= sooner.spare

  prove trial_spec.is_right(long, later) and trial_spec.is_right(short, sooner)

  worst_case_is_no_better(long, short, later, sooner)
  catcher.more_leaves_less_room(long.catcher, sooner.slug.total, later.slug.total, later.inflow)
}

pub proof fn longer_never_accepts_more(
  long: Study,
  short: Study,
  later: Trial,
  rejection: planner.Rejection,
) {
  require settles_longer(long, short)
  require planner.search(long).ranked.has(later) and planner.search(short).rejected.has(rejection)

  claim rejection.plan() != later.plan

  if rejection.plan() == later.plan {
    match rejection {
      :floods(sooner) => longer_never_gives_more_room(long, short, later, sooner)
      :not_tried(_, why) => meets_no_obstacle(long, short, later, why)
    }
  }
}

proof fn worst_case_is_no_better(long: Study, short: Study, later: Trial, sooner: Trial) {
  require settles_longer(long, short) and later.plan == sooner.plan
  require trial_spec.is_worst_case(long, later) and trial_spec.is_worst_case(short, sooner)

  claim sooner.slug.total <= later.slug.total and sooner.inflow == later.inflow

  periods_agree(long, short, later.plan)
}

proof fn meets_no_obstacle(long: Study, short: Study, later: Trial, why: Reason) {
  require settles_longer(long, short) and trial_spec.is_worst_case(long, later)

  claim not trial_spec.is_stopped_by(short, later.plan, why)

  periods_agree(long, short, later.plan)
}

proof fn periods_agree(long: Study, short: Study, plan: Plan) {
  require settles_longer(long, short)

  claim every index, period in long.inlet_pressure.forecast {
    trial_spec.may_meet(long, plan, index) == trial_spec.may_meet(short, plan, index)
      and trial_spec.trip_at(long, plan, index) == trial_spec.trip_at(short, plan, index)
      and trial_spec.slug_at(long, plan.rate, index) == trial_spec.slug_at(short, plan.rate, index)
      and (trial_spec.is_earlier(long, plan, index)
        or not trial_spec.is_earlier(short, plan, index))
  } by {
    meets_the_same(long, short, plan, index)
    holds_the_same(
      long,
      short,
      trial_spec.course_of(long, plan.rate, period.bar),
      long.line.segments.size,
    )
  }
}

proof fn meets_the_same(long: Study, short: Study, plan: Plan, index: Int) {
  require settles_longer(long, short)
  decreases max(index, 0)

  claim trial_spec.may_meet(long, plan, index) == trial_spec.may_meet(short, plan, index)

  prove every earlier in 0..index {
    trial_spec.may_meet(long, plan, earlier) == trial_spec.may_meet(short, plan, earlier)
  } by {
    meets_the_same(long, short, plan, earlier)
  }
}

proof fn holds_the_same(long: Study, short: Study, course: Course, count: Int) {
  require settles_longer(long, short)

  claim identical(
    trial_spec.held_in_first(count, long, course),
    trial_spec.held_in_first(count, short, course),
  )

  if count > 0 { holds_the_same(long, short, course, count - 1) }
}

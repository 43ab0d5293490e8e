// Proves that a more cautious study never makes a plan look better. That's one with a longer
// settling time, more left by the last pig, an earlier launch of it, no last pig, or a lower
// drain rate.
import ./backlog_spec
import ./catcher { Catcher }
import ./history { History }
import ./history_spec
import ./holdup { Liquid }
import ./liquid { Slug }
import ./pig_spec { Course }
import ./planner
import ./planner_spec { has_trial }
import ./reason { Reason }
import ./refill_spec
import ./states { State }
import ./study { Study }
import ./trial { Trial }
import ./trial_spec
import ./window { Plan }

// The studies differ only in their settling times, last pigs and drain rates. `long` has let the
// line settle and fill for at least as long as `short`, and drains no faster.
spec fn is_more_cautious(long: Study, short: Study) -> Bool {
  identical(long.line, short.line)
    and identical(long.gas, short.gas)
    and identical(long.liquids, short.liquids)
    and drains_no_faster(long.catcher, short.catcher)
    and long.window == short.window
    and has_fuller_history(long, short)
    and long.inlet_pressure.step_bar == short.inlet_pressure.step_bar
    and long.inlet_pressure.forecast == short.inlet_pressure.forecast
    and (long.inlet_pressure.settle_min else 0) >= (short.inlet_pressure.settle_min else 0)
}

spec fn drains_no_faster(slow: Catcher, fast: Catcher) -> Bool {
  slow.free_volume_l == fast.free_volume_l
    and slow.drain_l_per_min <= fast.drain_l_per_min
    and slow.drain_changes.size == fast.drain_changes.size
    and every index, change in slow.drain_changes {
      change.from.moment == fast.drain_changes[index].from.moment
        and change.drain_l_per_min <= fast.drain_changes[index].drain_l_per_min
    }
}

spec fn has_fuller_history(long: Study, short: Study) -> Bool {
  fuller = long.history else return short.history is none
  emptier = short.history else return false
  fuller.rates == emptier.rates and match fuller.last_pig {
    none => true
    some(last) => emptier.last_pig is some(other)
      and last.left_l >= other.left_l
      and last.launched.moment <= other.launched.moment
  }
}

pub proof fn caution_never_gives_more_room(long: Study, short: Study, later: Trial, sooner: Trial) {
  require is_more_cautious(long, short) and later.plan == sooner.plan
  require has_trial(planner.search(long), later) and has_trial(planner.search(short), sooner)

  claim later.spare <= sooner.spare

  prove trial_spec.is_right(long, later) and trial_spec.is_right(short, sooner)

  worst_case_is_no_better(long, short, later, sooner)
  drain_is_no_higher(long, short, later, sooner)
  backlog_is_no_less(long, short, later.plan)
  catcher.more_leaves_less_room(
    sooner.slug.total, later.slug.total, later.inflow, sooner.drain, later.drain,
  )
}

// The histories have to be the same here, since a launch needn't wait for a last pig that's left
// out.
pub proof fn longer_never_accepts_more(
  long: Study,
  short: Study,
  later: Trial,
  rejection: planner.Rejection,
) {
  require is_more_cautious(long, short) and long.history == short.history
  require planner.search(long).ranked.has(later) and planner.search(short).rejected.has(rejection)

  claim rejection.plan() != later.plan

  if rejection.plan() == later.plan {
    match rejection {
      :floods(sooner) => caution_never_gives_more_room(long, short, later, sooner)
      :not_tried(_, why) => meets_no_obstacle(long, short, later, why)
    }
  }
}

proof fn worst_case_is_no_better(long: Study, short: Study, later: Trial, sooner: Trial) {
  require is_more_cautious(long, short) and later.plan == sooner.plan
  require trial_spec.is_worst_case(long, later) and trial_spec.is_worst_case(short, sooner)

  claim sooner.slug.total <= later.slug.total and sooner.inflow == later.inflow
  claim sooner.duration == later.duration

  periods_agree(long, short, later.plan)
  if long.history is some(fuller) and short.history is some(emptier) {
    // Neither the states nor the refill can give less, so nor can the lesser of them.
    states_agree(long, short, fuller, emptier, later.plan)
    if fuller.last_pig is not none { refill_is_no_less(long, short, later.plan.launch.moment) }
    lesser_is_no_less(long, short, fuller, emptier, later.plan, later.slug, sooner.slug)
  }
}

// A larger slug may begin to arrive sooner, so it meets all the drain rates that a smaller one
// does.
proof fn drain_is_no_higher(long: Study, short: Study, later: Trial, sooner: Trial) {
  require is_more_cautious(long, short) and later.plan == sooner.plan
  require trial_spec.has_right_drain(long, later) and trial_spec.has_right_drain(short, sooner)
  require sooner.slug.total <= later.slug.total and sooner.inflow == later.inflow
  require sooner.duration == later.duration

  claim later.drain <= sooner.drain

  prove every moment: Moment {
    long.catcher.drain_at(moment) <= short.catcher.drain_at(moment)
  }
}

proof fn backlog_is_no_less(long: Study, short: Study, plan: Plan) {
  require is_more_cautious(long, short)

  claim backlog_spec.liters(short, plan) <= backlog_spec.liters(long, plan)

  backlog_spec.is_no_less(long, plan.rate, short, plan.rate, plan.launch.moment)
}

proof fn lesser_is_no_less(
  long: Study,
  short: Study,
  fuller: History,
  emptier: History,
  plan: Plan,
  more: Slug,
  less: Slug,
) {
  spec launch = plan.launch.moment

  require long.history == fuller and short.history == emptier
  require history_spec.is_slug_of(long, fuller, plan, more)
  require history_spec.is_slug_of(short, emptier, plan, less)
  require has_same_states_or_more(long, short, fuller, emptier, plan)
  require fuller.last_pig is none
    or (emptier.last_pig is not none
      and refill_spec.total(short, launch) <= refill_spec.total(long, launch))

  claim less.total <= more.total
}

proof fn meets_no_obstacle(long: Study, short: Study, later: Trial, why: Reason) {
  require is_more_cautious(long, short) and long.history == short.history
  require trial_spec.is_right(long, later)

  claim not trial_spec.is_stopped_by(short, later.plan, why)

  periods_agree(long, short, later.plan)
  if long.history is some(running) {
    states_agree(long, short, running, running, later.plan)
    prove not trial_spec.gives_out_before(short, later.plan, why)
  }
}

spec fn has_same_states_or_more(
  long: Study,
  short: Study,
  fuller: History,
  emptier: History,
  plan: Plan,
) -> Bool {
  every moment: Moment {
    if history_spec.counts(short, plan, moment) {
      history_spec.counts(long, plan, moment)
        and history_spec.held_at(long, fuller, moment)
          == history_spec.held_at(short, emptier, moment)
    }
  }
}

proof fn states_agree(long: Study, short: Study, fuller: History, emptier: History, plan: Plan) {
  require is_more_cautious(long, short) and fuller.rates == emptier.rates

  claim has_same_states_or_more(long, short, fuller, emptier, plan)

  prove every moment: Moment {
    history_spec.held_at(long, fuller, moment) == history_spec.held_at(short, emptier, moment)
  } by {
    holds_the_same(
      long,
      short,
      history_spec.course_at(long, fuller, moment),
      long.line.segments.size,
    )
  }
}

proof fn refill_is_no_less(long: Study, short: Study, launch: Moment) {
  require is_more_cautious(long, short) and long.history?.last_pig is not none

  claim refill_spec.total(short, launch) <= refill_spec.total(long, launch)

  // Each liquid is rounded on its own.
  liquid_is_no_less(long, short, launch, long.liquids.oil)
  liquid_is_no_less(long, short, launch, long.liquids.water)

  // The prover can do without this last one, but it's no different from the others.
  liquid_is_no_less(long, short, launch, long.liquids.condensate)
}

proof fn liquid_is_no_less(long: Study, short: Study, launch: Moment, one: Liquid?) {
  require is_more_cautious(long, short) and long.history?.last_pig is not none

  claim refill_spec.liters_of(short, launch, one) <= refill_spec.liters_of(long, launch, one)

  if long.history is some(fuller)
      and fuller.last_pig is some(last)
      and short.history is some(emptier)
      and emptier.last_pig is some(other) {
    spec count = fuller.rates.size
    gas_is_no_less(count, fuller, emptier, last.launched.moment, other.launched.moment, launch)
    share_is_no_less(
      last.left_l,
      other.left_l,
      refill_spec.gas_in_first(count, fuller, last.launched.moment, launch),
      refill_spec.gas_in_first(count, emptier, other.launched.moment, launch),
      refill_spec.loading_of(one),
      refill_spec.all_loadings(long),
    )
  }
}

proof fn gas_is_no_less(
  count: Int,
  fuller: History,
  emptier: History,
  early: Moment,
  late: Moment,
  launch: Moment,
) {
  require fuller.rates == emptier.rates and early <= late

  claim refill_spec.gas_in_first(count, emptier, late, launch)
    <= refill_spec.gas_in_first(count, fuller, early, launch)

  if count > 0 {
    gas_is_no_less(count - 1, fuller, emptier, early, late, launch)
  }
}

proof fn share_is_no_less(more_left: Int, left: Int, more_gas: Int, gas: Int, part: Int, all: Int) {
  require left <= more_left and gas <= more_gas and part >= 0

  claim refill_spec.rounded_up(left, gas, part, all)
    <= refill_spec.rounded_up(more_left, more_gas, part, all)
}

proof fn periods_agree(long: Study, short: Study, plan: Plan) {
  require is_more_cautious(long, short)

  claim every index, period in long.inlet_pressure.forecast {
    trial_spec.may_meet(long, plan, index) == trial_spec.may_meet(short, plan, index)
      and trial_spec.trip_at(long, plan, index) == trial_spec.trip_at(short, plan, index)
      and trial_spec.slug_at(long, plan.rate, index) == trial_spec.slug_at(short, plan.rate, index)
      and (trial_spec.is_earlier(long, plan, index)
        or not trial_spec.is_earlier(short, plan, index))
  } by {
    meets_the_same(long, short, plan, index)
    holds_the_same(
      long,
      short,
      trial_spec.course_of(long, State { rate: plan.rate, line_pressure: period.bar }),
      long.line.segments.size,
    )
  }
}

proof fn meets_the_same(long: Study, short: Study, plan: Plan, index: Int) {
  require is_more_cautious(long, short)
  decreases max(index, 0)

  claim trial_spec.may_meet(long, plan, index) == trial_spec.may_meet(short, plan, index)

  prove every earlier in 0..index {
    trial_spec.may_meet(long, plan, earlier) == trial_spec.may_meet(short, plan, earlier)
  } by {
    meets_the_same(long, short, plan, earlier)
  }
}

proof fn holds_the_same(long: Study, short: Study, course: Course, count: Int) {
  require is_more_cautious(long, short)

  claim identical(
    trial_spec.held_in_first(count, long, course),
    trial_spec.held_in_first(count, short, course),
  )

  if count > 0 { holds_the_same(long, short, course, count - 1) }
}

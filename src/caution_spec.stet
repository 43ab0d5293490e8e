// Proves that a more cautious study never makes a plan look better. That's one with a longer
// settling time, more left by the last pig, an earlier launch of it, no last pig, or a lower
// drain rate.
import ./backlog_spec
import ./catcher { Catcher }
import ./history { History }
import ./history_spec
import ./holdup { Liquid }
import ./liquid { Slug }
import ./pig_spec { Course }
import ./planner
import ./planner_spec { has_trial }
import ./reason { Reason }
import ./refill_spec
import ./states { State }
import ./study { Study }
import ./trial { Trial }
import ./trial_spec
import ./window { Plan }

// The studies differ only in their settling times, last pigs and drain rates. `cautious` has let
// the line settle and fill for at least as long as `usual`, and drains no faster.
spec fn is_more_cautious(cautious: Study, usual: Study) -> Bool {
  identical(cautious.line, usual.line)
    and identical(cautious.gas, usual.gas)
    and identical(cautious.liquids, usual.liquids)
    and drains_no_faster(cautious.catcher, usual.catcher)
    and cautious.window == usual.window
    and has_fuller_history(cautious, usual)
    and cautious.inlet_pressure.step_bar == usual.inlet_pressure.step_bar
    and cautious.inlet_pressure.forecast == usual.inlet_pressure.forecast
    and (cautious.inlet_pressure.settle_min else 0) >= (usual.inlet_pressure.settle_min else 0)
}

spec fn drains_no_faster(slow: Catcher, fast: Catcher) -> Bool {
  slow.free_volume_l == fast.free_volume_l
    and slow.drain_l_per_min <= fast.drain_l_per_min
    and slow.drain_changes.size == fast.drain_changes.size
    and every index, change in slow.drain_changes {
      change.from.moment == fast.drain_changes[index].from.moment
        and change.drain_l_per_min <= fast.drain_changes[index].drain_l_per_min
    }
}

spec fn has_fuller_history(cautious: Study, usual: Study) -> Bool {
  fuller = cautious.history else return usual.history is none
  emptier = usual.history else return false
  fuller.rates == emptier.rates and match fuller.last_pig {
    none => true
    some(last) => emptier.last_pig is some(other)
      and last.left_l >= other.left_l
      and last.launched.moment <= other.launched.moment
  }
}

pub proof fn caution_never_gives_more_room(
  cautious: Study,
  usual: Study,
  cautious_trial: Trial,
  usual_trial: Trial,
) {
  require is_more_cautious(cautious, usual) and cautious_trial.plan == usual_trial.plan
  require has_trial(planner.search(cautious), cautious_trial)
    and has_trial(planner.search(usual), usual_trial)

  claim cautious_trial.spare <= usual_trial.spare

  prove trial_spec.is_right(cautious, cautious_trial) and trial_spec.is_right(usual, usual_trial)

  worst_case_is_no_better(cautious, usual, cautious_trial, usual_trial)
  drain_is_no_higher(cautious, usual, cautious_trial, usual_trial)
  backlog_is_no_less(cautious, usual, cautious_trial.plan)
  catcher.more_leaves_less_room(
    usual_trial.slug.total, cautious_trial.slug.total, cautious_trial.inflow, usual_trial.drain,
    cautious_trial.drain,
  )
}

// A longer settling time or a lower drain rate never gets a rejected plan accepted. The histories
// have to be the same here, since a launch needn't wait for a last pig that's left out.
pub proof fn caution_never_accepts_more(
  cautious: Study,
  usual: Study,
  cautious_trial: Trial,
  rejection: planner.Rejection,
) {
  require is_more_cautious(cautious, usual) and cautious.history == usual.history
  require planner.search(cautious).ranked.has(cautious_trial)
    and planner.search(usual).rejected.has(rejection)

  claim rejection.plan() != cautious_trial.plan

  if rejection.plan() == cautious_trial.plan {
    match rejection {
      :floods(usual_trial) =>
        caution_never_gives_more_room(cautious, usual, cautious_trial, usual_trial)
      :not_tried(_, why) => meets_no_obstacle(cautious, usual, cautious_trial, why)
    }
  }
}

proof fn worst_case_is_no_better(
  cautious: Study,
  usual: Study,
  cautious_trial: Trial,
  usual_trial: Trial,
) {
  require is_more_cautious(cautious, usual) and cautious_trial.plan == usual_trial.plan
  require trial_spec.is_worst_case(cautious, cautious_trial)
    and trial_spec.is_worst_case(usual, usual_trial)

  claim usual_trial.slug.total <= cautious_trial.slug.total
    and usual_trial.inflow == cautious_trial.inflow
  claim usual_trial.duration == cautious_trial.duration

  periods_agree(cautious, usual, cautious_trial.plan)
  if cautious.history is some(fuller) and usual.history is some(emptier) {
    // Neither the states nor the refill can give less, so nor can the lesser of them.
    states_agree(cautious, usual, fuller, emptier, cautious_trial.plan)
    if fuller.last_pig is not none {
      refill_is_no_less(cautious, usual, cautious_trial.plan.launch.moment)
    }

    lesser_is_no_less(
      cautious, usual, fuller, emptier, cautious_trial.plan, cautious_trial.slug, usual_trial.slug,
    )
  }
}

// A larger slug may begin to arrive sooner, so it meets all the drain rates that a smaller one
// does.
proof fn drain_is_no_higher(
  cautious: Study,
  usual: Study,
  cautious_trial: Trial,
  usual_trial: Trial,
) {
  require is_more_cautious(cautious, usual) and cautious_trial.plan == usual_trial.plan
  require trial_spec.has_right_drain(cautious, cautious_trial)
    and trial_spec.has_right_drain(usual, usual_trial)
  require usual_trial.slug.total <= cautious_trial.slug.total
    and usual_trial.inflow == cautious_trial.inflow
  require usual_trial.duration == cautious_trial.duration

  claim cautious_trial.drain <= usual_trial.drain

  prove every moment: Moment {
    cautious.catcher.drain_at(moment) <= usual.catcher.drain_at(moment)
  }
}

proof fn backlog_is_no_less(cautious: Study, usual: Study, plan: Plan) {
  require is_more_cautious(cautious, usual)

  claim backlog_spec.liters(usual, plan) <= backlog_spec.liters(cautious, plan)

  backlog_spec.is_no_less(cautious, plan.rate, usual, plan.rate, plan.launch.moment)
}

proof fn lesser_is_no_less(
  cautious: Study,
  usual: Study,
  fuller: History,
  emptier: History,
  plan: Plan,
  more: Slug,
  less: Slug,
) {
  spec launch = plan.launch.moment

  require cautious.history == fuller and usual.history == emptier
  require history_spec.is_slug_of(cautious, fuller, plan, more)
  require history_spec.is_slug_of(usual, emptier, plan, less)
  require has_same_states_or_more(cautious, usual, fuller, emptier, plan)
  require fuller.last_pig is none
    or (emptier.last_pig is not none
      and refill_spec.total(usual, launch) <= refill_spec.total(cautious, launch))

  claim less.total <= more.total
}

proof fn meets_no_obstacle(cautious: Study, usual: Study, cautious_trial: Trial, why: Reason) {
  require is_more_cautious(cautious, usual) and cautious.history == usual.history
  require trial_spec.is_right(cautious, cautious_trial)

  claim not trial_spec.is_stopped_by(usual, cautious_trial.plan, why)

  periods_agree(cautious, usual, cautious_trial.plan)
  if cautious.history is some(running) {
    states_agree(cautious, usual, running, running, cautious_trial.plan)
    prove not trial_spec.gives_out_before(usual, cautious_trial.plan, why)
  }
}

spec fn has_same_states_or_more(
  cautious: Study,
  usual: Study,
  fuller: History,
  emptier: History,
  plan: Plan,
) -> Bool {
  every moment: Moment {
    if history_spec.counts(usual, plan, moment) {
      history_spec.counts(cautious, plan, moment)
        and history_spec.held_at(cautious, fuller, moment)
          == history_spec.held_at(usual, emptier, moment)
    }
  }
}

proof fn states_agree(
  cautious: Study,
  usual: Study,
  fuller: History,
  emptier: History,
  plan: Plan,
) {
  require is_more_cautious(cautious, usual) and fuller.rates == emptier.rates

  claim has_same_states_or_more(cautious, usual, fuller, emptier, plan)

  prove every moment: Moment {
    history_spec.held_at(cautious, fuller, moment) == history_spec.held_at(usual, emptier, moment)
  } by {
    holds_the_same(
      cautious,
      usual,
      history_spec.course_at(cautious, fuller, moment),
      cautious.line.segments.size,
    )
  }
}

proof fn refill_is_no_less(cautious: Study, usual: Study, launch: Moment) {
  require is_more_cautious(cautious, usual) and cautious.history?.last_pig is not none

  claim refill_spec.total(usual, launch) <= refill_spec.total(cautious, launch)

  // Each liquid is rounded on its own.
  liquid_is_no_less(cautious, usual, launch, cautious.liquids.oil)
  liquid_is_no_less(cautious, usual, launch, cautious.liquids.water)

  // The prover can do without this last one, but it's no different from the others.
  liquid_is_no_less(cautious, usual, launch, cautious.liquids.condensate)
}

proof fn liquid_is_no_less(cautious: Study, usual: Study, launch: Moment, one: Liquid?) {
  require is_more_cautious(cautious, usual) and cautious.history?.last_pig is not none

  claim refill_spec.liters_of(usual, launch, one) <= refill_spec.liters_of(cautious, launch, one)

  if cautious.history is some(fuller)
      and fuller.last_pig is some(last)
      and usual.history is some(emptier)
      and emptier.last_pig is some(other) {
    spec count = fuller.rates.size
    gas_is_no_less(count, fuller, emptier, last.launched.moment, other.launched.moment, launch)
    share_is_no_less(
      last.left_l,
      other.left_l,
      refill_spec.gas_in_first(count, fuller, last.launched.moment, launch),
      refill_spec.gas_in_first(count, emptier, other.launched.moment, launch),
      refill_spec.loading_of(one),
      refill_spec.all_loadings(cautious),
    )
  }
}

proof fn gas_is_no_less(
  count: Int,
  fuller: History,
  emptier: History,
  early: Moment,
  late: Moment,
  launch: Moment,
) {
  require fuller.rates == emptier.rates and early <= late

  claim refill_spec.gas_in_first(count, emptier, late, launch)
    <= refill_spec.gas_in_first(count, fuller, early, launch)

  if count > 0 {
    gas_is_no_less(count - 1, fuller, emptier, early, late, launch)
  }
}

proof fn share_is_no_less(more_left: Int, left: Int, more_gas: Int, gas: Int, part: Int, all: Int) {
  require left <= more_left and gas <= more_gas and part >= 0

  claim refill_spec.rounded_up(left, gas, part, all)
    <= refill_spec.rounded_up(more_left, more_gas, part, all)
}

proof fn periods_agree(cautious: Study, usual: Study, plan: Plan) {
  require is_more_cautious(cautious, usual)

  claim every index, period in cautious.inlet_pressure.forecast {
    trial_spec.may_meet(cautious, plan, index) == trial_spec.may_meet(usual, plan, index)
      and trial_spec.trip_at(cautious, plan, index) == trial_spec.trip_at(usual, plan, index)
      and trial_spec.slug_at(cautious, plan.rate, index)
        == trial_spec.slug_at(usual, plan.rate, index)
      and (trial_spec.is_earlier(cautious, plan, index)
        or not trial_spec.is_earlier(usual, plan, index))
  } by {
    meets_the_same(cautious, usual, plan, index)
    holds_the_same(
      cautious,
      usual,
      trial_spec.course_of(cautious, State { rate: plan.rate, line_pressure: period.bar }),
      cautious.line.segments.size,
    )
  }
}

proof fn meets_the_same(cautious: Study, usual: Study, plan: Plan, index: Int) {
  require is_more_cautious(cautious, usual)
  decreases max(index, 0)

  claim trial_spec.may_meet(cautious, plan, index) == trial_spec.may_meet(usual, plan, index)

  prove every earlier in 0..index {
    trial_spec.may_meet(cautious, plan, earlier) == trial_spec.may_meet(usual, plan, earlier)
  } by {
    meets_the_same(cautious, usual, plan, earlier)
  }
}

proof fn holds_the_same(cautious: Study, usual: Study, course: Course, count: Int) {
  require is_more_cautious(cautious, usual)

  claim identical(
    trial_spec.held_in_first(count, cautious, course),
    trial_spec.held_in_first(count, usual, course),
  )

  if count > 0 { holds_the_same(cautious, usual, course, count - 1) }
}

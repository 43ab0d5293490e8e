// Proves what a user relies on from a search: that no slug leaves liquid out, and that no ranked
// plan floods the catcher.
import ./backlog_spec
import ./catcher
import ./history { History }
import ./history_spec
import ./liquid { Liters, Slug }
import ./pig
import ./planner { search }
import ./planner_spec { has_trial }
import ./refill_spec
import ./study { Study }
import ./trial { Trial }
import ./trial_spec

// With no history, a plan's slug is never less than the line holds at any pressure that's in force
// from the settling time before its launch until its pig is in.
pub proof fn slugs_leave_no_liquid_out(given: Study, tried: Trial, index: Int) {
  spec launch = tried.plan.launch.moment
  spec pressures = given.inlet_pressure

  require given.history is none
  require has_trial(search(given), tried)
  require pressures.holds_during(index, launch - pressures.settling_time(), launch + tried.duration)

  claim trial_spec.slug_at(given, tried.plan.rate, index) is some(held)
    and held.total <= tried.slug.total

  if pressures.holds_during(index, launch, launch + tried.duration) {
    trial_spec.allows_for_period(given, tried, index)
  } else {
    // The period ended by the launch, within the settling time.
    prove trial_spec.is_earlier(given, tried.plan, index)
  }
}

// The room that a ranked plan shows is the least that it has at any drain rate that it may meet.
pub proof fn ranked_plans_have_their_room(given: Study, tried: Trial) {
  require search(given).ranked.has(tried)

  claim tried.spare >= 0 and trial_spec.shows_its_least_room(given, tried)

  trial_spec.lowest_drain_decides(given, tried)
}

pub proof fn no_changes_leave_the_usual_drain(given: Study, tried: Trial) {
  require given.catcher.drain_changes.is_empty()
  require has_trial(search(given), tried)

  claim tried.drain == given.catcher.drain_l_per_min and tried.backlog == 0
}

// The harm that the tool is there to prevent. Take any ranked plan with no history, a forecast
// period that touches its trip, and one that touches its trip or the settling time before it, which
// may be the same one. The pig keeps to its bounds at the first one's pressure, and the liquid that
// gathers at the second doesn't overflow the catcher at any point if it arrives as fast as the
// first would push it. That's so on top of its backlog, and at the drain rate of any moment when
// the slug may be arriving.
pub proof fn ranked_plans_are_safe(
  given: Study,
  tried: Trial,
  gathering: Int,
  arriving: Int,
  draining: Moment,
) {
  spec launch = tried.plan.launch.moment
  spec pressures = given.inlet_pressure

  require given.history is none and search(given).ranked.has(tried)
  require pressures.holds_during(
    gathering,
    launch - pressures.settling_time(),
    launch + tried.duration,
  )
  require pressures.holds_during(arriving, launch, launch + tried.duration)
  require trial_spec.may_be_arriving(given, tried, draining)

  claim trial_spec.trip_at(given, tried.plan, arriving) is some(push)
    and pig.keeps_to_bounds(push, given.line)
    and trial_spec.slug_at(given, tried.plan.rate, gathering) is some(slug)
    and every arrived in 0..=slug.total {
      (backlog_spec.liters(given, tried.plan) + arrived - given.catcher.free_volume_l) * push.inflow
        <= arrived * given.catcher.drain_at(draining)
    }

  slugs_leave_no_liquid_out(given, tried, gathering)
  trial_spec.allows_for_period(given, tried, arriving)
  if trial_spec.trip_at(given, tried.plan, arriving) is some(push)
      and trial_spec.slug_at(given, tried.plan.rate, gathering) is some(slug) {
    catcher.smaller_and_slower_fits(
      given.catcher,
      tried.slug.total,
      tried.inflow,
      given.catcher.drain_at(draining),
      tried.backlog,
      slug.total,
      push.inflow,
    )
  }
}

// With a history, a slug is exactly the lesser of its refill, if it has one, and the most that the
// line holds in its states.
pub proof fn slugs_are_the_lesser(given: Study, running: History, tried: Trial, fullest: Slug) {
  spec refill = refill_spec.total(given, tried.plan.launch.moment)

  require given.history == running and history_spec.is_fullest(given, running, tried.plan, fullest)
  require has_trial(search(given), tried)

  claim tried.slug.total
    == if running.last_pig is none { fullest.total } else { min(refill, fullest.total) }
}

// The same harm, with a history. Take any ranked plan, and any amount of liquid that the line held
// at some moment of its settling time, and that can have gathered since the last pig. That pig is
// cleared, this one keeps to its bounds, and the liquid doesn't overflow the catcher at any point
// if it arrives as fast as a pressure during the trip would push it, on top of the backlog and at
// any of those drain rates.
pub proof fn ranked_plans_are_safe_with_a_history(
  given: Study,
  running: History,
  tried: Trial,
  moment: Moment,
  liters: Liters,
  arriving: Int,
  draining: Moment,
) {
  spec launch = tried.plan.launch.moment
  spec pressures = given.inlet_pressure

  require given.history == running and search(given).ranked.has(tried)
  require launch - pressures.settling_time() <= moment <= launch
  require history_spec.held_at(given, running, moment) is some(held) and liters <= held.total
  require running.last_pig is none or liters <= refill_spec.total(given, launch)
  require pressures.holds_during(arriving, launch, launch + tried.duration)
  require trial_spec.may_be_arriving(given, tried, draining)

  claim if running.last_pig is some(last) { last.cleared.moment <= launch }
  claim trial_spec.trip_at(given, tried.plan, arriving) is some(push)
    and pig.keeps_to_bounds(push, given.line)
    and every arrived in 0..=liters {
      (backlog_spec.liters(given, tried.plan) + arrived - given.catcher.free_volume_l) * push.inflow
        <= arrived * given.catcher.drain_at(draining)
    }

  prove history_spec.counts(given, tried.plan, moment)
  trial_spec.allows_for_period(given, tried, arriving)
  if trial_spec.trip_at(given, tried.plan, arriving) is some(push) {
    catcher.smaller_and_slower_fits(
      given.catcher,
      tried.slug.total,
      tried.inflow,
      given.catcher.drain_at(draining),
      tried.backlog,
      liters,
      push.inflow,
    )
  }
}

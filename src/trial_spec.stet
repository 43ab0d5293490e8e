// What trying a plan has to give, stated apart from the code that tries it and with no cache. Only
// claims use this. An optional here is none if a calculation would fail or panic, so that no claim
// can hold of a figure that couldn't be worked out.
import ./backlog_spec
import ./catcher
import ./gas { Rate }
import ./history_spec
import ./holdup
import ./liquid { Slug, Volumes }
import ./pig { Obstacle, TripSummary, Trip }
import ./pig_spec { Course }
import ./reason { Reason }
import ./states { State }
import ./study { Study }
import ./trial { Trial }
import ./window { Plan }

// The trial is its plan's worst case, and what drains and what's left follow from that.
pub spec fn is_right(given: Study, tried: Trial) -> Bool {
  slug = tried.slug.total
  history_spec.is_cleared_for(given, tried.plan)
    and is_worst_case(given, tried)
    and has_right_drain(given, tried)
    and tried.backlog == backlog_spec.liters(given, tried.plan)
    and tried.drained == min(slug, slug * tried.drain / tried.inflow)
    and tried.spare == given.catcher.free_volume_l - tried.backlog + tried.drained - slug
}

// The trial has the lowest drain rate that's in force while its slug may be arriving.
pub spec fn has_right_drain(given: Study, tried: Trial) -> Bool {
  every moment: Moment {
    if may_be_arriving(given, tried, moment) { tried.drain <= given.catcher.drain_at(moment) }
  }
    and any moment: Moment {
      may_be_arriving(given, tried, moment) and tried.drain == given.catcher.drain_at(moment)
    }
}

pub spec fn fits_throughout(given: Study, tried: Trial) -> Bool {
  every moment: Moment {
    if may_be_arriving(given, tried, moment) {
      catcher.fits(
        given.catcher,
        tried.slug.total,
        tried.inflow,
        given.catcher.drain_at(moment),
        tried.backlog,
      )
    }
  }
}

pub spec fn shows_its_least_room(given: Study, tried: Trial) -> Bool {
  every moment: Moment {
    if may_be_arriving(given, tried, moment) { tried.spare <= room_at(given, tried, moment) }
  }
    and any moment: Moment {
      may_be_arriving(given, tried, moment) and tried.spare == room_at(given, tried, moment)
    }
}

// What's left of the catcher if the slug comes in on top of the backlog, at this moment's drain
// rate.
spec fn room_at(given: Study, tried: Trial, moment: Moment) -> Int {
  slug = tried.slug.total
  drained = min(slug, slug * given.catcher.drain_at(moment) / tried.inflow)
  given.catcher.free_volume_l - backlog_spec.liters(given, tried.plan) + drained - slug
}

// The pig isn't in yet, and has had the whole minutes that it takes to displace all of the line but
// the slug. The moment that it's in always counts.
pub spec fn may_be_arriving(given: Study, tried: Trial, moment: Moment) -> Bool {
  launch = tried.plan.launch.moment
  if given.line.volume_l() returns volume {
    minutes = max(volume - tried.slug.total, 0) / tried.inflow
    return launch + min(1m * minutes, tried.duration) <= moment <= launch + tried.duration
  }

  false
}

pub spec fn is_worst_case(given: Study, tried: Trial) -> Bool {
  has_worst_trip(given, tried) and is_slug_of(given, tried.plan, tried.slug)
}

pub spec fn is_slug_of(given: Study, plan: Plan, slug: Slug) -> Bool {
  match given.history {
    none => is_largest_at_own_rate(given, plan, slug)
    some(running) => history_spec.is_slug_of(given, running, plan, slug)
  }
}

// The slug allows for the liquid at each pressure that the pig may meet, and at each earlier one.
// It comes from one of those pressures, so it's the largest, and isn't overstated either.
pub spec fn is_largest_at_own_rate(given: Study, plan: Plan, largest: Slug) -> Bool {
  periods = given.inlet_pressure.forecast.size
  every index in 0..periods {
    if may_meet(given, plan, index) or is_earlier(given, plan, index) {
      slug_at(given, plan.rate, index) is some(slug) and slug.total <= largest.total
    }
  }
    and any index in 0..periods {
      (may_meet(given, plan, index) or is_earlier(given, plan, index))
        and slug_at(given, plan.rate, index) == largest
    }
}

// The trial allows for the trip at each pressure that its pig may meet. Its inflow and duration
// each come from one of those trips, so they're the largest.
pub spec fn has_worst_trip(given: Study, tried: Trial) -> Bool {
  periods = given.inlet_pressure.forecast.size
  every index in 0..periods {
    if may_meet(given, tried.plan, index) {
      trip_at(given, tried.plan, index) is some(trip) and allows_for(given, tried, trip)
    }
  }
    and any index in 0..periods {
      may_meet(given, tried.plan, index)
        and trip_at(given, tried.plan, index) is some(trip)
        and trip.inflow == tried.inflow
    }
    and any index in 0..periods {
      may_meet(given, tried.plan, index)
        and trip_at(given, tried.plan, index) is some(trip)
        and trip.duration == tried.duration
    }
}

// The trip keeps to the speed bounds, and none of its figures is worse than the trial's.
pub spec fn allows_for(given: Study, tried: Trial, trip: Trip) -> Bool {
  pig.keeps_to_bounds(trip, given.line)
    and trip.inflow <= tried.inflow
    and trip.duration <= tried.duration
    and every leg in trip.legs {
      tried.slowest <= leg.slowest and leg.fastest <= tried.fastest
    }
}

// A gas rate with the pressure of one of the forecast's periods.
pub spec fn state_at(given: Study, rate: Rate, index: Int) -> State? {
  State { rate, line_pressure: (try given.inlet_pressure.forecast.get(index)).bar }
}

// The whole trip at the plan's rate and the pressure of one of the forecast's periods.
pub spec fn trip_at(given: Study, plan: Plan, index: Int) -> Trip? {
  course_of(given, try state_at(given, plan.rate, index)).trip()
}

pub spec fn is_trip_at(given: Study, plan: Plan, index: Int, summary: TripSummary) -> Bool {
  trip_at(given, plan, index) is some(trip) and summary.is_of(trip)
}

// The pig meets the period that it's launched in. It may meet a later one if the trip at a pressure
// that it may meet wouldn't be over before then.
pub spec fn may_meet(given: Study, plan: Plan, index: Int) -> Bool {
  decreases max(index, 0)

  launch = plan.launch.moment
  given.inlet_pressure.holds_during(index, launch, launch) or any earlier in 0..index {
    may_meet(given, plan, earlier)
      and trip_at(given, plan, earlier) is some(trip)
      and given.inlet_pressure.holds_during(index, launch, launch + trip.duration)
  }
}

pub spec fn is_earlier(given: Study, plan: Plan, index: Int) -> Bool {
  given.inlet_pressure.is_earlier(index, plan.launch.moment)
}

// No earlier pressure leaves more than this slug, which is one of theirs unless it's empty.
pub spec fn is_largest_earlier(given: Study, plan: Plan, largest: Slug) -> Bool {
  periods = given.inlet_pressure.forecast.size
  every index in 0..periods {
    if is_earlier(given, plan, index) {
      slug_at(given, plan.rate, index) is some(slug) and slug.total <= largest.total
    }
  }
    and (largest.total == 0 or any index in 0..periods {
      is_earlier(given, plan, index) and slug_at(given, plan.rate, index) == largest
    })
}

// What the time before a launch leaves in the line.
pub spec fn is_largest_before(given: Study, plan: Plan, largest: Slug) -> Bool {
  match given.history {
    none => is_largest_earlier(given, plan, largest)
    some(running) => history_spec.is_fullest(given, running, plan, largest)
  }
}

// The last pig comes first, then the pig's own trip, and then an earlier pressure or a state.
pub spec fn is_stopped_by(given: Study, plan: Plan, why: Reason) -> Bool {
  if not history_spec.is_cleared_for(given, plan) {
    return why is :not_cleared(until) and given.history?.last_pig?.cleared.moment == until
  }

  (why is :blocked(obstacle) and pig_runs_into(given, plan, obstacle))
    or (pig_gets_through(given, plan) and gives_out_before(given, plan, why))
}

pub spec fn gives_out_before(given: Study, plan: Plan, why: Reason) -> Bool {
  match given.history {
    none => why is :blocked(obstacle) and is_first_to_give_out(given, plan, obstacle)
    some(running) => why is :state_gives_out(rate, obstacle)
      and history_spec.is_first_to_give_out(given, running, plan, rate, obstacle)
  }
}

// The pig really runs into this obstacle, at a pressure that it may meet.
pub spec fn pig_runs_into(given: Study, plan: Plan, obstacle: Obstacle) -> Bool {
  any index in 0..given.inlet_pressure.forecast.size {
    may_meet(given, plan, index) and obstacle_at(given, plan, index) == obstacle
  }
}

pub spec fn pig_gets_through(given: Study, plan: Plan) -> Bool {
  every index in 0..given.inlet_pressure.forecast.size {
    if may_meet(given, plan, index) { trip_at(given, plan, index) is not none }
  }
}

// The obstacle is from the earliest of the plan's earlier pressures that can't carry its rate.
pub spec fn is_first_to_give_out(given: Study, plan: Plan, obstacle: Obstacle) -> Bool {
  any index in 0..given.inlet_pressure.forecast.size {
    is_earlier(given, plan, index)
      and state_at(given, plan.rate, index) is some(state)
      and course_of(given, state).gives_out_at(obstacle)
      and every before in 0..index {
        if is_earlier(given, plan, before) { carries_at(given, plan.rate, before) }
      }
  }
}

pub spec fn carries_at(given: Study, rate: Rate, index: Int) -> Bool {
  state_at(given, rate, index) is some(state) and course_of(given, state).carries_rate()
}

pub spec fn obstacle_at(given: Study, plan: Plan, index: Int) -> Obstacle? {
  course_of(given, try state_at(given, plan.rate, index)).obstacle()
}

// These are the trips at all the pressures that the pig may meet, and at no others.
pub spec fn are_trips_of(given: Study, plan: Plan, trips: [TripSummary]) -> Bool {
  every index in 0..given.inlet_pressure.forecast.size {
    if may_meet(given, plan, index) {
      any trip in trips { is_trip_at(given, plan, index, trip) }
    }
  }
    and every trip in trips {
      any index in 0..given.inlet_pressure.forecast.size {
        may_meet(given, plan, index) and is_trip_at(given, plan, index, trip)
      }
    }
}

pub spec fn slug_at(given: Study, rate: Rate, index: Int) -> Slug? {
  line_holds(given, try state_at(given, rate, index))
}

// What the line holds in steady flow, whether or not a pig could run in it. That's the holdup of
// every segment, each at its own inlet pressure's step.
pub spec fn line_holds(given: Study, state: State) -> Slug? {
  course = course_of(given, state)
  held = try held_in_first(given.line.segments.size, given, course)
  if course.carries_rate() and Slug.of(held) returns slug { return slug }
  none
}

pub spec fn held_in_first(count: Int, given: Study, course: Course) -> Volumes? {
  if count <= 0 { return liquid.no_liquid }
  before = try held_in_first(count - 1, given, course)
  segment = try given.line.segments.get(count - 1)
  inlet = try course.inlet_pressure(count - 1)
  if given.inlet_pressure.step_for(inlet) returns step
      and holdup.in_segment(
        segment, given.gas, given.liquids, course.state.rate, step,
      ) returns held {
    return before + held
  }

  none
}

pub spec fn course_of(given: Study, state: State) -> Course {
  Course { pipeline: given.line, carrier: given.gas, state }
}

// What holds at the lowest drain rate that a slug may meet holds at the others.
pub proof fn lowest_drain_decides(given: Study, tried: Trial) {
  require is_right(given, tried)

  claim if tried.spare >= 0 { fits_throughout(given, tried) }
  claim shows_its_least_room(given, tried)
}

// A trial allows for every period that's in force between its launch and its arrival.
pub proof fn allows_for_period(given: Study, tried: Trial, index: Int) {
  spec launch = tried.plan.launch.moment

  require is_worst_case(given, tried)
  require given.inlet_pressure.holds_during(index, launch, launch + tried.duration)

  claim trip_at(given, tried.plan, index) is some(trip) and allows_for(given, tried, trip)
  claim if given.history is none {
    slug_at(given, tried.plan.rate, index) is some(held) and held.total <= tried.slug.total
  }

  prove every longest in 0..given.inlet_pressure.forecast.size {
    if may_meet(given, tried.plan, longest)
        and trip_at(given, tried.plan, longest) is some(trip)
        and trip.duration == tried.duration {
      may_meet(given, tried.plan, index)
    }
  } by {
    if index < longest { skips_no_period(given, tried.plan, index, longest) }
  }
}

// If the trips from the launch's period on are all over before the next period begins, the pig can
// meet only theirs.
pub proof fn meets_no_other(
  given: Study,
  plan: Plan,
  first: Int,
  trips: [TripSummary],
  over: Moment,
  index: Int,
) {
  spec launch = plan.launch.moment
  spec periods = given.inlet_pressure.forecast
  spec end = first + trips.size

  require given.inlet_pressure.holds_during(first, launch, launch) and first < end <= periods.size
  require every i, trip in trips {
    is_trip_at(given, plan, first + i, trip) and launch + trip.duration <= over
  }

  require end == periods.size or over < periods[end].from.moment
  require may_meet(given, plan, index)
  decreases max(index, 0)

  claim first <= index < end

  prove every earlier in 0..index {
    if may_meet(given, plan, earlier) {
      first <= earlier < end and is_trip_at(given, plan, earlier, trips[earlier - first])
    }
  } by {
    meets_no_other(given, plan, first, trips, over, earlier)
  }
}

proof fn skips_no_period(given: Study, plan: Plan, index: Int, later: Int) {
  require 0 <= index < later and may_meet(given, plan, later)
  require index + 1 < given.inlet_pressure.forecast.size
  require plan.launch.moment < given.inlet_pressure.forecast[index + 1].from.moment
  decreases later

  claim may_meet(given, plan, index)

  prove every earlier in 0..later {
    if index < earlier and may_meet(given, plan, earlier) { may_meet(given, plan, index) }
  } by {
    skips_no_period(given, plan, index, earlier)
  }
}

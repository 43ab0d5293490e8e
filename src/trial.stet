// Tries one launch time and gas rate, and works out the slug that reaches the catcher.
import ./backlog { BacklogGauge }
import ./catcher { Arrival, Catcher, DrainRate, Inflow }
import ./holdup_cache { HoldupCache }
import ./inventory { has_holdups_of }
import ./line { Speed }
import ./liquid { Liters, Slug }
import ./pig { TripSummary }
import ./reason { Reason }
import ./refill { RefillMeter }
import ./settling { Settling }
import ./state_cache { StateCache }
import ./states { State }
import ./study { Study }
import ./trial_spec
import ./trip_cache { TripCache }
import ./window { Plan }

// A plan that was tried. If the inlet pressure changes before the pig is in, each figure is the
// worst that any of those pressures gives. So liquid that gathered at a high pressure is taken to
// arrive at the speed of a low one. The slug may also be one that an earlier pressure left. With a
// history, it comes from what went before the launch, and from nothing after it.
pub data Trial {
  plan: Plan,
  slowest: Speed,
  fastest: Speed,
  duration: Duration,
  slug: Slug,
  backlog: Liters,
  inflow: Inflow,
  drain: DrainRate,
  drained: Liters,
  spare: Int,
}

// What one plan keeps for the next.
pub data Cache {
  holdups: HoldupCache,
  trips: TripCache,
  states: StateCache,
  settling: Settling,
  refills: RefillMeter,
  backlogs: BacklogGauge,
  line_volume: Liters,
}

// Fails with a Reason, before any holdup is worked out, if the last pig isn't cleared, this one
// can't keep to its bounds or the pressure gives out in a state before the launch.
pub fn run(given: Study, edit cache: Cache, plan: Plan) -> Trial {
  require given.inlet_pressure.covers(plan.launch.moment)
  proved require is_cache_for(cache, given)

  claim is_cache_for(cache, given)
  claim if succeeds { result.plan == plan and trial_spec.is_right(given, result) }
  claim if fails why { trial_spec.is_stopped_by(given, plan, why) }
  claim if fails { identical(cache.holdups, old cache.holdups) }
  claim if succeeds {
    given.line.min_pig_speed_m_s <= result.slowest
      and result.fastest <= given.line.max_pig_speed_m_s
  }

  if given.history?.last_pig is some(last) and plan.launch.moment < last.cleared.moment {
    fail Reason.not_cleared(last.cleared.moment)
  }

  trips = trips_during(given, edit cache.trips, plan) catch obstacle {
    fail Reason.blocked(obstacle)
  }

  slug = choose_slug(given, edit cache, plan, trips)
  backlog = cache.backlogs.backlog(given, plan)
  judge(given.catcher, cache.line_volume, plan, worst_of(trips), slug, backlog)
}

// Without a history, it's the most that the line holds before the launch or during the trips. With
// one, it's the most before the launch, unless less than that has entered since the last pig.
fn choose_slug(given: Study, edit cache: Cache, plan: Plan, trips: [TripSummary]) -> Slug {
  proved require is_cache_for(cache, given) and trips.size > 0
  proved require trial_spec.are_trips_of(given, plan, trips)
  proved require every trip in trips { trial_spec.course_of(given, trip.state).carries_rate() }

  claim is_cache_for(cache, given)
  claim if succeeds { trial_spec.is_slug_of(given, plan, result) }
  claim if fails why { trial_spec.gives_out_before(given, plan, why) }
  claim if fails { identical(cache.holdups, old cache.holdups) }

  if given.history is none { cache.states.keep_only(plan.rate) }
  before = cache.settling.largest_slug(given, edit cache.states, edit cache.holdups, plan)
  if given.history is none {
    swept = largest_swept(given, edit cache.states, edit cache.holdups, trips)
    return if swept.total >= before.total { swept } else { before }
  }

  gathered = cache.refills.refill(given, plan.launch.moment) else return before
  if gathered.total < before.total { gathered } else { before }
}

// Each figure is the worst that any of a plan's trips has, so they may not all be from one trip.
data WorstTrip { slowest: Speed, fastest: Speed, duration: Duration, inflow: Inflow }

fn worst_of(trips: [TripSummary]) -> WorstTrip {
  require trips.size > 0

  claim every trip in trips {
    result.slowest <= trip.slowest
      and trip.fastest <= result.fastest
      and trip.duration <= result.duration
      and trip.inflow <= result.inflow
  }

  claim any trip in trips { trip.slowest == result.slowest }
  claim any trip in trips { trip.fastest == result.fastest }
  claim any trip in trips { trip.duration == result.duration }
  claim any trip in trips { trip.inflow == result.inflow }

  var slowest = trips[0].slowest, fastest = trips[0].fastest
  var duration = trips[0].duration, inflow = trips[0].inflow
  for trip in trips {
    slowest = min(slowest, trip.slowest)
    fastest = max(fastest, trip.fastest)
    duration = max(duration, trip.duration)
    inflow = max(inflow, trip.inflow)
  }

  WorstTrip { slowest, fastest, duration, inflow }
}

// Works out the room that the slug leaves in the catcher, on top of the backlog.
fn judge(
  receiver: Catcher,
  line_volume: Liters,
  plan: Plan,
  worst: WorstTrip,
  slug: Slug,
  backlog: Liters,
) -> Trial {
  WorstTrip { slowest, fastest, duration, inflow } = worst
  arrival = arrival_of(plan.launch.moment, duration, line_volume - slug.total, inflow)
  drain = receiver.lowest_drain(arrival)
  drained = catcher.drained(slug.total, inflow, drain)
  spare = receiver.spare(slug.total, inflow, drain, backlog)
  Trial { plan, slowest, fastest, duration, slug, backlog, inflow, drain, drained, spare }
}

// A slug's front can't reach the catcher until the pig has displaced the rest of the line, which is
// `gas_ahead` liters, and it does that no faster than `inflow`. The slug is all in when the pig is.
fn arrival_of(launch: Moment, duration: Duration, gas_ahead: Int, inflow: Inflow) -> Arrival {
  soonest = 1m * (max(gas_ahead, 0) / inflow)
  Arrival { start: launch + min(soonest, duration), end: launch + duration }
}

// Sums up a whole trip for each forecast pressure that the pig may meet before it's in.
fn trips_during(given: Study, edit cache: TripCache, plan: Plan) -> List<TripSummary> {
  proved require has_trips_of(cache, given)

  claim has_trips_of(cache, given)

  // With no trips there would be no slug, and the plan would pass untested.
  claim if succeeds { result.size > 0 }
  claim if succeeds {
    every trip in result {
      trip.state.rate == plan.rate
        and given.line.min_pig_speed_m_s <= trip.slowest
        and trip.fastest <= given.line.max_pig_speed_m_s
        and trial_spec.course_of(given, trip.state).carries_rate()
    }
  }

  claim if succeeds { trial_spec.are_trips_of(given, plan, result) }
  claim if fails obstacle { trial_spec.pig_runs_into(given, plan, obstacle) }

  periods = given.inlet_pressure.periods_from(plan.launch.moment)
  spec first = given.inlet_pressure.forecast.size - periods.size
  var trips = List<TripSummary>(), latest_arrival = plan.launch.moment
  for at, period in periods {
    invariant trips.size == at
    invariant every i in 0..at {
      trial_spec.may_meet(given, plan, first + i)
        and trial_spec.is_trip_at(given, plan, first + i, trips[i])
        and plan.launch.moment + trips[i].duration <= latest_arrival
    }

    invariant latest_arrival == plan.launch.moment
      or any i in 0..at { latest_arrival == plan.launch.moment + trips[i].duration }

    if period.from.moment > latest_arrival { break }
    prove trial_spec.may_meet(given, plan, first + at)
    trip = cache.travel(State { rate: plan.rate, line_pressure: period.bar })
    latest_arrival = max(latest_arrival, plan.launch.moment + trip.duration)
    trips.push(trip)
  }

  prove every index in 0..given.inlet_pressure.forecast.size {
    if trial_spec.may_meet(given, plan, index) { first <= index < first + trips.size }
  } by {
    trial_spec.meets_no_other(given, plan, first, trips, latest_arrival, index)
  }

  trips
}

// The pig is taken to push all the liquid in each segment ahead of it, and to let none past.
fn largest_swept(
  given: Study,
  edit known: StateCache,
  edit holdups: HoldupCache,
  trips: [TripSummary],
) -> Slug {
  proved require trips.size > 0 and known.is_true_of(given) and has_holdups_of(holdups, given)
  proved require every trip in trips { trial_spec.course_of(given, trip.state).carries_rate() }

  claim known.is_true_of(given) and has_holdups_of(holdups, given)
  claim any trip in trips { trial_spec.line_holds(given, trip.state) == result }
  claim every trip in trips {
    trial_spec.line_holds(given, trip.state) is some(its) and its.total <= result.total
  }

  // Pressures that are close share holdups, so there's room for all those that one pig meets.
  holdups.make_room_for(trips.size * given.line.segments.size)

  var slug = Slug.of(liquid.no_liquid)
  for at, trip in trips {
    invariant every done in trips[..at] {
      trial_spec.line_holds(given, done.state) is some(its) and its.total <= slug.total
    }

    invariant (at == 0 and slug.total == 0)
      or any done in trips[..at] { trial_spec.line_holds(given, done.state) == slug }

    swept = known.slug(given, edit holdups, trip.state)
    if swept.total > slug.total { slug = swept }
  }

  slug
}

pub fn new_cache(given: Study, holdup_capacity: Size) -> Cache {
  claim is_cache_for(result, given)

  model = holdup_cache.Model {
    segments: given.line.segments,
    gas: given.gas,
    liquids: given.liquids,
  }

  Cache {
    holdups: HoldupCache(model, holdup_capacity),
    trips: TripCache(given.line, given.gas, capacity: given.inlet_pressure.forecast.size),
    states: StateCache(),
    settling: Settling(given),
    refills: RefillMeter(given),
    backlogs: BacklogGauge(given),
    line_volume: given.line.volume_l(),
  }
}

spec fn is_cache_for(cache: Cache, given: Study) -> Bool {
  has_holdups_of(cache.holdups, given)
    and has_trips_of(cache.trips, given)
    and cache.states.is_true_of(given)
    and cache.settling.is_true_of(given)
    and cache.refills.is_true_of(given)
    and cache.backlogs.is_true_of(given)
    and given.line.volume_l() returns _
    and cache.line_volume == given.line.volume_l()
}

spec fn has_trips_of(cache: TripCache, given: Study) -> Bool {
  identical(cache.pipeline, given.line) and identical(cache.carrier, given.gas)
}

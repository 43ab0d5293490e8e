// The launch times and gas rates that may be tried.
import json { Json }
import time
import ./gas { Rate }

// A time with the offset from UTC that it was written in, so that it can be printed the same way.
pub data Time { moment: Moment, offset: time.Offset }

pub Time is Shown {
  fn text(self) -> Text { time.Timestamp.of(@moment).format_with_offset(@offset) }
}

pub Time is FromText {
  misfit = "must be a time such as 2027-01-11T06:00:00+01:00"

  fn read(text: Str) -> Time? {
    (stamp, offset) = time.Timestamp.parse_zoned(text) catch _ { return none }
    Time { moment: stamp.moment(), offset }
  }
}

pub type Minutes = Int where 1 <= it <= 1_000_000

pub data Launches { first: Time, last: Time, step_min: Minutes }
  where first.moment <= last.moment, "first is after last"

pub data Rates { min: Rate, max: Rate, step: Rate } where min <= max, "min is above max"

// Every plan is kept in memory to be ranked and printed, and this many take up to about 1.5 GB.
// That's enough for a launch every 15 minutes for a year, at 57 rates.
const max_plans = 2_000_000

pub data Window { launch: Launches, gas_rate_sm3_h: Rates }
  where launch.count() * gas_rate_sm3_h.count() <= max_plans,
    "can't have more than 2,000,000 plans (launches times gas rates)"

pub Window is Json

pub data Plan { launch: Time, rate: Rate }

// The window allows its first launch, and each whole number of steps after it up to the last.
pub spec fn Launches.allows(self, launch: Time) -> Bool {
  launch.offset == @first.offset
    and @first.moment <= launch.moment <= @last.moment
    and (launch.moment.micros() - @first.moment.micros()) % (@step_min * 60_000_000) == 0
}

pub spec fn Rates.allows(self, rate: Int) -> Bool {
  @min <= rate <= @max and (rate - @min) % @step == 0
}

pub spec fn Window.allows(self, plan: Plan) -> Bool {
  @launch.allows(plan.launch) and @gas_rate_sm3_h.allows(plan.rate)
}

// Plans are listed by rate, and then by launch.
pub spec fn Plan.is_listed_before(self, other: Plan) -> Bool {
  @rate < other.rate or (@rate == other.rate and @launch.moment < other.launch.moment)
}

pub spec fn is_in_order(plans: [Plan]) -> Bool {
  every j in 0..plans.size {
    every i in 0..j { plans[i].is_listed_before(plans[j]) }
  }
}

// Returns each launch at each rate. A rate's plans come together, since only they can share
// holdups.
pub fn Window.plans(self) -> List<Plan> {
  claim every plan: Plan {
    result.count_of(plan) == if @allows(plan) { 1 } else { 0 }
  }

  claim is_in_order(result)
  claim result.size <= max_plans

  launches = @launch.all()
  rates = @gas_rate_sm3_h.all()
  proof pairs_once(launches, rates)
  rates.flat_map(rate => launches.map(launch => Plan { launch, rate }))
}

// Pairing two rising lists gives every pair, in order, and so none twice.
proof fn pairs_once(launches: [Time], rates: [Rate]) {
  require every j in 0..launches.size {
    every i in 0..j { launches[i].moment < launches[j].moment }
  }

  require every j in 0..rates.size {
    every i in 0..j { rates[i] < rates[j] }
  }

  spec plans = rates.flat_map(rate => launches.map(launch => Plan { launch, rate }))
  claim plans.size == launches.size * rates.size
  claim is_in_order(plans)
  claim every plan: Plan {
    plans.has(plan) == (launches.has(plan.launch) and rates.has(plan.rate))
  }

  if rates.size > 0 { pairs_once(launches, rates[..rates.size - 1]) }
}

fn Launches.count(self) -> Int { (@last.moment - @first.moment) / (1m * @step_min) + 1 }

// Returns `first` and each step after it, as far as `last`, all in the offset of `first`.
pub fn Launches.all(self) -> List<Time> {
  claim every launch: Time { result.has(launch) == @allows(launch) }
  claim every j in 0..result.size {
    every i in 0..j { result[i].moment < result[j].moment }
  }

  step = 1m * @step_min
  launches =
    List.filled_by(@count(), index => Time { ..@first, moment: @first.moment + step * index })
  prove every launch: Time {
    if @allows(launch) { launches[(launch.moment - @first.moment) / step] == launch }
  }

  launches
}

fn Rates.count(self) -> Int { (@max - @min) / @step + 1 }

// Returns `min` and each step above it, as far as `max`.
pub fn Rates.all(self) -> List<Rate> {
  claim every rate: Rate { result.has(rate) == @allows(rate) }
  claim every j in 0..result.size {
    every i in 0..j { result[i] < result[j] }
  }

  rates = List.filled_by(@count(), index => Rate(@min + index * @step))
  prove every rate: Rate {
    if @allows(rate) { rates[(rate - @min) / @step] == rate }
  }

  rates
}

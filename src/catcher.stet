// The slug catcher, and the rule for whether a slug fits in it.
import json { Json }
import ./liquid { Liters }
import ./schedule { Entry, Schedule }
import ./window { Time }

pub type FreeVolume = Int where 0 <= it <= 1_000_000_000
pub type DrainRate = Int where 0 <= it <= 1_000_000_000

// The liters per minute at which a slug comes in.
pub type Inflow = Int where it >= 1

pub data DrainChange { from: Time, drain_l_per_min: DrainRate }

pub DrainChange is Entry {
  fn start(self) -> Moment { @from.moment }
}

pub type DrainChanges = Schedule<DrainChange>

// `drain_l_per_min` is the usual rate, which holds until the first change.
pub data Catcher {
  free_volume_l: FreeVolume,
  drain_l_per_min: DrainRate,
  drain_changes: DrainChanges = [],
}

pub Catcher is Json

// The time in which a slug may be coming in, with both ends included.
pub data Arrival { start: Moment, end: Moment } where start <= end

pub spec fn Arrival.has(self, moment: Moment) -> Bool { @start <= moment <= @end }

// The rate is that of the last change to have begun, or the usual one if none has.
pub spec fn Catcher.drains_at(self, moment: Moment, drain: DrainRate) -> Bool {
  (drain == @drain_l_per_min and every change in @drain_changes { moment < change.from.moment })
    or any index, change in @drain_changes {
      drain == change.drain_l_per_min
        and change.from.moment <= moment
        and every later in index + 1..@drain_changes.size {
          moment < @drain_changes[later].from.moment
        }
    }
}

pub fn Catcher.drain_at(self, moment: Moment) -> DrainRate {
  claim every drain: DrainRate { @drains_at(moment, drain) == (drain == result) }

  index = schedule.index_at(@drain_changes, moment) else return @drain_l_per_min
  @drain_changes[index].drain_l_per_min
}

// Returns the rate that a plan is judged at. One that holds for any part of the arrival is taken
// for all of it.
pub fn Catcher.lowest_drain(self, arrival: Arrival) -> DrainRate {
  claim every moment: Moment {
    if arrival.has(moment) { result <= @drain_at(moment) }
  }

  claim any moment: Moment { arrival.has(moment) and result == @drain_at(moment) }

  var lowest = @drain_at(arrival.start)
  first = schedule.count_begun(@drain_changes, arrival.start)
  for index in first..schedule.count_begun(@drain_changes, arrival.end) {
    invariant lowest <= @drain_at(arrival.start)
    invariant every done in first..index { lowest <= @drain_changes[done].drain_l_per_min }
    invariant any moment: Moment { arrival.has(moment) and lowest == @drain_at(moment) }

    change = @drain_changes[index]
    prove arrival.has(change.from.moment)
      and @drain_at(change.from.moment) == change.drain_l_per_min
    lowest = min(lowest, change.drain_l_per_min)
  }

  lowest
}

// Returns the whole liters of a slug that drain away while it arrives, which takes `slug / inflow`
// minutes. A drain that outruns the inflow is credited with the slug and no more, or a larger slug
// would seem to leave more room.
pub fn drained(slug: Liters, inflow: Inflow, drain: DrainRate) -> Liters {
  claim result == min(slug, slug * drain / inflow)

  slug.mul_div(min(drain, inflow), inflow, :floor) else never
}

// Returns the free liters that are left once the whole slug is in, on top of the backlog. If they
// don't fit, this is negative, and says by how much.
pub fn Catcher.spare(self, slug: Liters, inflow: Inflow, drain: DrainRate, backlog: Liters) -> Int {
  claim result == @free_volume_l - backlog + drained(slug, inflow, drain) - slug
  claim (result >= 0) == fits(self, slug, inflow, drain, backlog)

  // If there's room at the end, the catcher hasn't overflowed at any point on the way.
  claim if result >= 0 {
    every arrived in 0..=slug {
      (backlog + arrived - @free_volume_l) * inflow <= arrived * drain
    }
  }

  @free_volume_l - backlog - (slug - drained(slug, inflow, drain))
}

// The backlog fits, and the slug is no more than the rest of the free volume plus what drains while
// it arrives.
pub spec fn fits(
  catcher: Catcher,
  slug: Liters,
  inflow: Inflow,
  drain: DrainRate,
  backlog: Liters,
) -> Bool {
  backlog <= catcher.free_volume_l
    and backlog + slug <= catcher.free_volume_l + slug * drain / inflow
}

// If a slug fits, then no part of it overflows the catcher at any inflow that's no faster.
pub proof fn smaller_and_slower_fits(
  catcher: Catcher,
  slug: Liters,
  inflow: Inflow,
  drain: DrainRate,
  backlog: Liters,
  smaller: Liters,
  slower: Inflow,
) {
  require fits(catcher, slug, inflow, drain, backlog), smaller <= slug, slower <= inflow

  claim every arrived in 0..=smaller {
    (backlog + arrived - catcher.free_volume_l) * slower <= arrived * drain
  }
}

pub proof fn more_leaves_less_room(
  slug: Liters,
  larger: Liters,
  inflow: Inflow,
  drain: DrainRate,
  lower: DrainRate,
) {
  require slug <= larger and lower <= drain

  claim min(larger, larger * lower / inflow) - larger <= min(slug, slug * drain / inflow) - slug
}

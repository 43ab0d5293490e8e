// Remembers each segment's holdup for the conditions that it has been worked out for.
import lru
import ./gas { Bar, Gas, Rate }
import ./holdup { Liquids }
import ./line { Segments }
import ./liquid { Volumes }

// All that a holdup depends on and that stays the same from plan to plan.
pub data Model { segments: Segments, gas: Gas, liquids: Liquids }

// All that it depends on and that varies. The rate and the pressure are each on one of their steps.
pub data Conditions { segment: Size, rate: Rate, inlet_pressure: Bar }

pub fn Model.fresh_holdup(self, conditions: Conditions) -> Volumes {
  segment = @segments[conditions.segment]
  holdup.in_segment(segment, @gas, @liquids, conditions.rate, conditions.inlet_pressure)
}

// The cache owns its model, so that it can't be asked about a different line.
pub type HoldupCache {
  pub readonly model: Model,
  pub readonly computed: Int = 0,
  pub readonly reused: Int = 0,
  known: lru.Lru<Conditions, Volumes>,
}
  claim lru.is_well_formed(@known)
  claim every conditions: Conditions {
    if lru.value_of(@known, conditions) is some(saved) {
      @model.fresh_holdup(conditions) returns _
        and identical(saved, @model.fresh_holdup(conditions))
    }
  }

pub fn HoldupCache.new(take model: Model, capacity: Size) -> HoldupCache {
  claim identical(result.model, old model)

  HoldupCache { model, known: lru.Lru.new(max_entries: capacity, max_weight: 0) }
}

// Raises the capacity to `count` holdups, unless it's that high already.
pub fn HoldupCache.make_room_for(edit self, count: Int) {
  claim identical(@model, old @model)

  @known.raise_max_entries(count)
}

// Counts holdups that were reused as part of a total that the caller kept.
pub fn HoldupCache.count_as_reused(edit self, count: Int) {
  claim identical(@model, old @model)

  @reused += count
}

pub fn HoldupCache.holdup(edit self, conditions: Conditions) -> Volumes {
  require conditions.segment < @model.segments.size

  claim @model.fresh_holdup(conditions) returns _
  claim identical(result, @model.fresh_holdup(conditions))
  claim identical(@model, old @model)

  if @known.get(conditions) is some(saved) {
    @reused += 1
    return saved
  }

  fresh = @model.fresh_holdup(conditions)

  // Entries are all one size, so only their number is limited.
  _ = @known.put(conditions, fresh, weight: 0)
  @computed += 1
  fresh
}

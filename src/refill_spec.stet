// What a plan's refill has to be. Only claims use this, so its arithmetic is exact.
import ./history { History }
import ./holdup { Liquid }
import ./liquid { Slug }
import ./study { Study }

pub spec fn is_refill(given: Study, launch: Moment, slug: Slug) -> Bool {
  given.history?.last_pig is not none
    and slug.oil == liters_of(given, launch, given.liquids.oil)
    and slug.water == liters_of(given, launch, given.liquids.water)
    and slug.condensate == liters_of(given, launch, given.liquids.condensate)
}

pub spec fn total(given: Study, launch: Moment) -> Int {
  liters_of(given, launch, given.liquids.oil)
    + liters_of(given, launch, given.liquids.water)
    + liters_of(given, launch, given.liquids.condensate)
}

pub spec fn liters_of(given: Study, launch: Moment, one: Liquid?) -> Int {
  running = given.history else return 0
  last = running.last_pig else return 0
  gas = gas_in_first(running.rates.size, running, last.launched.moment, launch)
  rounded_up(last.left_l, gas, loading_of(one), all_loadings(given))
}

// This is `left_l * part / all + part * gas / million_sm3`, put over one denominator.
pub spec fn rounded_up(left_l: Int, gas: Int, part: Int, all: Int) -> Int {
  million_sm3 = 1_000_000 * 3600 * 1_000_000
  if all <= 0 { return 0 }
  (left_l * part * million_sm3 + part * gas * all).ceil_div(all * million_sm3)
}

// In thousandths of a cubic meter, which are liters, per million Sm³.
pub spec fn loading_of(one: Liquid?) -> Int {
  if one is some(present) { present.m3_per_million_sm3.units } else { 0 }
}

pub spec fn all_loadings(given: Study) -> Int {
  loading_of(given.liquids.oil)
    + loading_of(given.liquids.water)
    + loading_of(given.liquids.condensate)
}

// Adds up each of the first `count` rates, in Sm³/h, times the microseconds from `start` to `end`
// for which it holds.
pub spec fn gas_in_first(count: Int, running: History, start: Moment, end: Moment) -> Int {
  claim result >= 0

  entry = running.rates.get(count - 1) else return 0
  from = max(start, entry.from.moment)
  until = if running.rates.get(count) is some(next) { min(end, next.from.moment) } else { end }
  gas_in_first(count - 1, running, start, end)
    + entry.sm3_h * max(until.micros() - from.micros(), 0)
}

// The gas up to `end` is that of the rates that have ended, and then of the one at `index`.
pub proof fn gas_so_far(running: History, index: Int, start: Moment, end: Moment) {
  require running.is_in_force(index, end)

  spec entry = running.rates[index]
  claim gas_in_first(running.rates.size, running, start, end)
    == gas_in_first(index, running, start, entry.from.moment)
      + entry.sm3_h * max(end.micros() - max(start, entry.from.moment).micros(), 0)

  if index > 0 {
    ended_rates_add_no_more(index, running, start, entry.from.moment, end)
  }

  later_rates_add_nothing(running.rates.size, running, index, start, end)
}

pub proof fn ended_rates_add_no_more(
  count: Int,
  running: History,
  start: Moment,
  end: Moment,
  later: Moment,
) {
  require 0 <= count < running.rates.size and running.rates[count].from.moment <= end <= later

  claim gas_in_first(count, running, start, later) == gas_in_first(count, running, start, end)

  if count > 0 {
    ended_rates_add_no_more(count - 1, running, start, end, later)
  }
}

proof fn later_rates_add_nothing(
  count: Int,
  running: History,
  index: Int,
  start: Moment,
  end: Moment,
) {
  require running.is_in_force(index, end) and index < count <= running.rates.size

  claim gas_in_first(count, running, start, end) == gas_in_first(index + 1, running, start, end)

  if count > index + 1 {
    later_rates_add_nothing(count - 1, running, index, start, end)
  }
}

// Works out the liquid that can have gathered in the line since the last pig. It's all in whole
// numbers, since a float that's a hair over a whole liter would be rounded up to the next.
import ./history { History, LeftBehind }
import ./holdup { Liquid, Liquids }
import ./liquid { Liters, Slug }
import ./refill_spec
import ./schedule
import ./study { Study }

// Gas is measured as a rate in Sm³/h times the microseconds that it ran for.
type GasAmount = i128 where it >= 0

pub const million_sm3 = 1_000_000 * 3_600_000_000

// For each running rate, the gas that had entered behind the last pig when that rate began. With
// these, a plan takes no longer for a longer history.
pub type RefillMeter { readings: List<GasAmount> }

pub fn RefillMeter.new(given: Study) -> RefillMeter {
  claim result.is_true_of(given)

  running = given.history else return RefillMeter { readings: [] }
  last = running.last_pig else return RefillMeter { readings: [] }
  var readings: List<GasAmount> = [0]
  for index in 1..running.rates.size {
    until = running.rates[index].from.moment
    proof refill_spec.ended_rates_add_no_more(
      index - 1,
      running,
      last.launched.moment,
      running.rates[index - 1].from.moment,
      until,
    )
    readings.push(readings[index - 1] + gas_at(running, index - 1, last.launched.moment, until))
  }

  RefillMeter { readings }
}

// Returns none if there's no last pig.
pub fn RefillMeter.refill(self, given: Study, launch: Moment) -> Slug? {
  proved require @is_true_of(given)

  claim (result is none) == (given.history?.last_pig is none)
  claim if result is some(slug) { refill_spec.is_refill(given, launch, slug) }

  running = try given.history
  last = try running.last_pig
  index = schedule.index_or_first(running.rates, launch)
  gas = @readings[index] + gas_at(running, index, last.launched.moment, launch)
  proof refill_spec.gas_so_far(running, index, last.launched.moment, launch)

  liquids = given.liquids
  all = all_loadings(liquids)
  Slug.of_liters(
    share(last.left_l, gas, loading(liquids.oil), all),
    share(last.left_l, gas, loading(liquids.water), all),
    share(last.left_l, gas, loading(liquids.condensate), all),
  )
}

// Returns the gas that one running rate brings from `since` to `until`, given that it hasn't ended
// before then.
fn gas_at(running: History, index: Size, since: Moment, until: Moment) -> GasAmount {
  entry = running.rates[index]
  i128(entry.sm3_h) * max(until.micros() - max(since, entry.from.moment).micros(), 0)
}

// In liters per million Sm³.
fn loading(one: Liquid?) -> Int { one?.m3_per_million_sm3.units else 0 }

pub fn all_loadings(liquids: Liquids) -> Int {
  loading(liquids.oil) + loading(liquids.water) + loading(liquids.condensate)
}

// Returns the liters of one liquid, whose loading is `part` of `all`. A liquid that doesn't come
// with the gas has no share, even if none of them does.
fn share(left_l: LeftBehind, gas: GasAmount, part: Int, all: Int) -> Liters {
  require 0 <= part <= all

  claim result == refill_spec.rounded_up(left_l, gas, part, all)

  if part == 0 { return 0 }

  // This is the liters of all three liquids, times `million_sm3`.
  gathered = i128(left_l) * million_sm3 + gas * all
  liters = gathered.mul_div(part, i128(all) * million_sm3, :ceiling)
    else panic("a share is no more than the whole")
  Liters(Int(liters))
}

pub spec fn RefillMeter.is_true_of(self, given: Study) -> Bool {
  running = given.history else return true
  last = running.last_pig else return true
  @readings.size == running.rates.size and every index, entry in running.rates {
    @readings[index]
      == refill_spec.gas_in_first(index, running, last.launched.moment, entry.from.moment)
  }
}

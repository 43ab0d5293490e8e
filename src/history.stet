// How the line has been running up to a launch.
import json { Json }
import ./gas { Rate }
import ./schedule { Entry, Schedule }
import ./window { Time }

// A running rate holds until the next one begins, or until a launch changes it to the plan's.
pub data RunningRate { from: Time, sm3_h: Rate }

pub RunningRate is Entry {
  fn start(self) -> Moment { @from.moment }
}

pub type RunningRates = Schedule<RunningRate> where it.size > 0, "needs at least one rate"

pub type LeftBehind = Int where 0 <= it <= 1_000_000_000

// `cleared` is when the pig was in and its slug had drained. It left `left_l` liters in the line.
pub data LastPig { launched: Time, cleared: Time, left_l: LeftBehind }
  where launched.moment < cleared.moment, "cleared must be after launched"

pub data History { rates: RunningRates, last_pig: LastPig? = none }
  where last_pig.map(last => rates[0].from.moment <= last.launched.moment) else true,
    "the rates start after the last pig was launched"

pub History is Json

pub fn History.covers(self, moment: Moment) -> Bool { @rates[0].from.moment <= moment }

// The first entry is taken to have always been in force.
pub spec fn History.is_in_force(self, index: Int, moment: Moment) -> Bool {
  0 <= index < @rates.size
    and (index == 0 or @rates[index].from.moment <= moment)
    and (index + 1 == @rates.size or moment < @rates[index + 1].from.moment)
}

pub fn History.rate_at(self, moment: Moment) -> Rate {
  claim every index, entry in @rates {
    if @is_in_force(index, moment) { result == entry.sm3_h }
  }

  @rates[schedule.index_or_first(@rates, moment)].sm3_h
}

// How the line has been running up to a launch.
import json { Json }
import ./gas { Rate }
import ./window { Time }

// A running rate holds until the next one begins, or until a launch changes it to the plan's.
pub data RunningRate { from: Time, sm3_h: Rate }

pub type RunningRates = List<RunningRate>
  where it.size > 0, "needs at least one rate",
    every i in 1..it.size { it[i - 1].from.moment < it[i].from.moment },
    "each time must be later than the one before"

pub data History { rates: RunningRates }

pub History is Json

pub fn History.covers(self, moment: Moment) -> Bool { @rates[0].from.moment <= moment }

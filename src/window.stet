// The launch times and gas rates that may be tried.
import json { Json }
import time
import ./gas { Rate }

// A time with the offset from UTC that it was written in, so that it can be printed the same way.
pub data Time { moment: Moment, offset: time.Offset }

pub Time is Shown {
  fn text(self) -> Text { time.Timestamp.of(@moment).format_with_offset(@offset) }
}

pub Time is FromText {
  misfit = "must be a time such as 2027-01-11T06:00:00+01:00"

  fn read(text: Str) -> Time? {
    (stamp, offset) = time.Timestamp.parse_zoned(text) catch _ { return none }
    Time { moment: stamp.moment(), offset }
  }
}

pub type Minutes = Int where 1 <= it <= 1_000_000

pub data Launches { first: Time, last: Time, step_min: Minutes }
  where first.moment <= last.moment, "first is after last"

pub data Rates { min: Rate, max: Rate, step: Rate } where min <= max, "min is above max"

pub data Window { launch: Launches, gas_rate_sm3_h: Rates }

pub Window is Json

pub data Plan { launch: Time, rate: Rate }

// Returns each launch at each rate. A rate's plans come together, since only they can share
// holdups.
pub fn Window.plans(self) -> List<Plan> {
  launches = @launch.all()
  @gas_rate_sm3_h.all().flat_map(rate => launches.map(launch => Plan { launch, rate }))
}

// Returns `first` and each step after it, as far as `last`, all in the offset of `first`.
pub fn Launches.all(self) -> List<Time> {
  step = 1m * @step_min
  count = (@last.moment - @first.moment) / step + 1
  List.filled_by(count, index => Time { ..@first, moment: @first.moment + step * index })
}

// Returns `min` and each step above it, as far as `max`.
pub fn Rates.all(self) -> List<Rate> {
  List.filled_by((@max - @min) / @step + 1, index => Rate(@min + index * @step))
}

// The pressure at the line's inlet as time goes by, which is what sets one launch apart from
// another.
import json { Json }
import ./gas { Bar }
import ./schedule { Entry, Schedule }
import ./window { Time }

pub type Pressure = Bar where 1.1 <= it <= 1000
pub type PressureStep = Bar where 0.001 <= it <= 100

pub data Period { from: Time, bar: Pressure }

pub Period is Entry {
  fn start(self) -> Moment { @from.moment }
}

pub type Periods = Schedule<Period> where it.size > 0, "needs at least one pressure"

pub type SettlingMinutes = Int where 0 <= it <= 1_000_000

// `settle_min` is how long the line keeps the liquid of a pressure that has ended.
pub data Forecast { step_bar: PressureStep, forecast: Periods, settle_min: SettlingMinutes? }
  where settle_min is not none or forecast.size == 1,
    "needs settle_min, since the forecast has more than one pressure"

pub Forecast is Json

pub fn Forecast.covers(self, moment: Moment) -> Bool { @forecast[0].from.moment <= moment }

// A forecast that gives no settling time has one pressure, which never ends.
pub fn Forecast.settling_time(self) -> Duration { 1m * (@settle_min else 0) }

// The period at `index` is in force at some time from `start` to `end`.
pub spec fn Forecast.holds_during(self, index: Int, start: Moment, end: Moment) -> Bool {
  0 <= index < @forecast.size
    and @forecast[index].from.moment <= end
    and (index + 1 == @forecast.size or start < @forecast[index + 1].from.moment)
}

// Returns the period that `moment` is in, and all those after it.
pub fn Forecast.periods_from(self, moment: Moment) -> [Period] {
  require @covers(moment)

  claim result.size <= @forecast.size and result == @forecast[@forecast.size - result.size..]
  claim result.size > 0 and result[0].from.moment <= moment
  claim every i in 1..result.size { moment < result[i].from.moment }

  @forecast[schedule.index_or_first(@forecast, moment)..]
}

// The period at `index` ended at the launch, or less than the settling time before it.
pub spec fn Forecast.is_earlier(self, index: Int, launch: Moment) -> Bool {
  0 <= index < @forecast.size - 1
    and 0s <= launch - @forecast[index + 1].from.moment < 1m * (@settle_min else 0)
}

pub proof fn no_settling_time_leaves_nothing(pressures: Forecast, index: Int, launch: Moment) {
  require pressures.settle_min == 0

  claim not pressures.is_earlier(index, launch)
}

// Returns the index of a launch's first earlier period, and that of the period after its last. The
// line is taken as settled at the forecast's first pressure.
pub fn Forecast.earlier_range(self, launch: Moment) -> (Size, Size) {
  claim result.0 <= result.1 < @forecast.size
  claim every index: Int { @is_earlier(index, launch) == (result.0 <= index < result.1) }

  settling_since = launch - @settling_time()
  (schedule.index_or_first(@forecast, settling_since), schedule.index_or_first(@forecast, launch))
}

// The first pressure is taken to have always been in force.
pub fn Forecast.pressure_at(self, moment: Moment) -> Pressure {
  claim if not @covers(moment) { result == @forecast[0].bar }
  claim every index, period in @forecast {
    if @holds_during(index, moment, moment) { result == period.bar }
  }

  @forecast[schedule.index_or_first(@forecast, moment)].bar
}

// Returns the lowest step that's at or above this pressure. Denser gas moves more slowly and tends
// to leave more liquid behind, so up is usually the cautious way to round. On a steep fall it
// isn't.
pub fn Forecast.step_for(self, pressure: Bar) -> Bar {
  claim result >= pressure and result.units % @step_bar.units == 0
  claim every other: Bar {
    if other >= pressure and other.units % @step_bar.units == 0 { result <= other }
  }

  Bar.units(pressure.units.round_up(@step_bar.units))
}

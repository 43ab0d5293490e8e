// Inputs that the tests of several modules share.
import ./catcher { DrainChange, DrainRate }
import ./forecast
import ./gas { Gas, Rate }
import ./history { History, RunningRate }
import ./holdup { Liquid, Liquids }
import ./line { Diameter, Elevation, Length, Segment }
import ./study { Study }
import ./window { Time }

// At 15 °C and with no friction, its flow can be worked out by hand.
pub const ideal_gas = Gas {
  specific_gravity: 0.65,
  temperature_c: 15.0,
  compressibility: 1.0,
  darcy_friction_factor: 0.0,
}

pub const real_gas = Gas { ..ideal_gas, compressibility: 0.85, darcy_friction_factor: 0.012 }

pub fn pipe(
  length_m: Length,
  diameter_mm: Diameter,
  start: Elevation = 0,
  end: Elevation = 0,
) -> Segment {
  Segment { name: "pipe", length_m, diameter_mm, start_elevation_m: start, end_elevation_m: end }
}

pub const wet = Liquids {
  oil: Liquid { m3_per_million_sm3: 10, density_kg_m3: 850.0 },
  water: Liquid { m3_per_million_sm3: 20, density_kg_m3: 1000.0 },
  condensate: Liquid { m3_per_million_sm3: 70, density_kg_m3: 700.0 },
  surface_tension_mn_m: 15.0,
}

// A time in UTC on 11 January 2027.
pub fn at(hour: Int, minute: Int = 0) -> Time {
  Time { moment: Moment.from_seconds(1_799_625_600 + hour * 3600 + minute * 60), offset: 0 }
}

// Each rate is an hour, as `at` counts them, and the Sm³/h from then.
pub fn running(rates: [(Int, Rate)]) -> History {
  History { rates: rates.map(((hour, sm3_h)) => RunningRate { from: at(hour), sm3_h }) }
}

pub fn drain_changes(changes: [(Time, DrainRate)]) -> List<DrainChange> {
  changes.map(((from, drain_l_per_min)) => DrainChange { from, drain_l_per_min })
}

pub const offshore_json: [u8] = embed "../examples/offshore.json"

// Returns the example's text, with one part of it changed.
pub fn offshore_with(part: Str, replacement: Str) -> Text {
  text = offshore_json.utf8() else panic("the example is UTF-8")
  if not text.contains(part) { panic("the example has that part") }
  text.replace(part, replacement)
}

// A time in January 2027, such as "11T06:00", in the example's offset.
pub fn in_january(day_and_time: Str) -> Text { "2027-01-{day_and_time}:00+01:00" }

// Adds a history to a study's text. Each rate is a time in January and the Sm³/h from then.
pub fn with_history(study_json: Str, rates: [(Str, Int)], last_pig: Str = "") -> Text {
  entries = rates.map(((from, rate)) => "\{\"from\": \"{in_january(from)}\", \"sm3_h\": {rate}}")
  history = "\{\"rates\": [{entries.join(", ")}]{last_pig}}"
  study_json.replace(`"window":`, "\"history\": {history}, \"window\":")
}

// Adds changes to a study's text, whose usual drain rate is 2,500. Each is a time and the liters a
// minute from then.
pub fn with_drain_changes(study_json: Str, changes: [(Text, Int)]) -> Text {
  usual = `"drain_l_per_min": 2500`
  if study_json.count(usual) != 1 { panic("the study has that rate, and no changes") }
  entries = changes.map(((from, rate)) => "\{\"from\": \"{from}\", \"drain_l_per_min\": {rate}}")
  study_json.replace(usual, "{usual}, \"drain_changes\": [{entries.join(", ")}]")
}

pub fn last_pig_json(launched: Str, cleared: Str, left_l: Int) -> Text {
  times = "\"launched\": \"{launched}\", \"cleared\": \"{cleared}\""
  ", \"last_pig\": \{{times}, \"left_l\": {left_l}}"
}

// Two level segments with no friction, at 70 bar until 09:00 and at 50 bar after that. At 100,000
// Sm³/h the pig runs at 2.72 m/s and then at 3.81 m/s, so an early trip takes 1,471 seconds.
pub fn level_study() -> Study {
  Study {
    line: line.Line {
      min_pig_speed_m_s: 2,
      max_pig_speed_m_s: 5,
      segments: [pipe(1000, 400.0), pipe(3000, 400.0)],
    },
    gas: Gas { ..real_gas, darcy_friction_factor: 0.0 },
    liquids: wet,
    catcher: catcher.Catcher { free_volume_l: 40_000, drain_l_per_min: 2000 },
    inlet_pressure: forecast.Forecast {
      step_bar: 1,
      forecast: [
        forecast.Period { from: at(0), bar: 70 },
        forecast.Period { from: at(9), bar: 50 },
      ],
      settle_min: 0,
    },
    window: window.Window {
      launch: window.Launches { first: at(8), last: at(10), step_min: 60 },
      gas_rate_sm3_h: window.Rates { min: 60_000, max: 140_000, step: 40_000 },
    },
  }
}

// Inputs that the tests of several modules share.
import ./catcher { DrainChange, DrainRate }
import ./forecast
import ./gas { Gas, Rate }
import ./history { History, RunningRate }
import ./holdup { Liquid, Liquids }
import ./line { Diameter, Elevation, Length, Segment }
import ./study { Study }
import ./window { Time }

// At 15 °C and with no friction, its flow can be worked out by hand.
pub const ideal_gas = Gas {
  specific_gravity: 0.65,
  temperature_c: 15.0,
  compressibility: 1.0,
  darcy_friction_factor: 0.0,
}

pub const real_gas = Gas { ..ideal_gas, compressibility: 0.85, darcy_friction_factor: 0.012 }

pub fn pipe(
  length_m: Length,
  diameter_mm: Diameter,
  start: Elevation = 0,
  end: Elevation = 0,
) -> Segment {
  Segment { name: "pipe", length_m, diameter_mm, start_elevation_m: start, end_elevation_m: end }
}

pub const wet = Liquids {
  oil: Liquid { m3_per_million_sm3: 10, density_kg_m3: 850.0 },
  water: Liquid { m3_per_million_sm3: 20, density_kg_m3: 1000.0 },
  condensate: Liquid { m3_per_million_sm3: 70, density_kg_m3: 700.0 },
  surface_tension_mn_m: 15.0,
}

// A time in UTC on 11 January 2027.
pub fn at(hour: Int, minute: Int = 0) -> Time {
  Time { moment: Moment.from_seconds(1_799_625_600 + hour * 3600 + minute * 60), offset: 0 }
}

// Each rate is an hour, as `at` counts them, and the Sm³/h from then.
pub fn running(rates: [(Int, Rate)]) -> History {
  History { rates: rates.map(((hour, sm3_h)) => RunningRate { from: at(hour), sm3_h }) }
}

pub fn drain_changes(changes: [(Time, DrainRate)]) -> List<DrainChange> {
  changes.map(((from, drain_l_per_min)) => DrainChange { from, drain_l_per_min })
}

pub const offshore_json: [u8] = embed "../examples/offshore.json"
pub const history_json: [u8] = embed "../examples/history.json"

// Returns the text with one part of it changed. A plain `replace` would do nothing if an example
// lost that part, and the test would go on without its case.
pub fn with_part(text: Str, part: Str, replacement: Str) -> Text {
  if text.count(part) != 1 { panic("the text has that part once") }
  text.replace(part, replacement)
}

pub fn offshore_with(part: Str, replacement: Str) -> Text {
  with_part(offshore_json.utf8() else panic("the example is UTF-8"), part, replacement)
}

// Two level segments with no friction, at 70 bar until 09:00 and at 50 bar after that. At 100,000
// Sm³/h the pig runs at 2.72 m/s and then at 3.81 m/s, so an early trip takes 1,471 seconds.
pub fn level_study() -> Study {
  Study {
    line: line.Line {
      min_pig_speed_m_s: 2,
      max_pig_speed_m_s: 5,
      segments: [pipe(1000, 400.0), pipe(3000, 400.0)],
    },
    gas: Gas { ..real_gas, darcy_friction_factor: 0.0 },
    liquids: wet,
    catcher: catcher.Catcher { free_volume_l: 40_000, drain_l_per_min: 2000 },
    inlet_pressure: forecast.Forecast {
      step_bar: 1,
      forecast: [
        forecast.Period { from: at(0), bar: 70 },
        forecast.Period { from: at(9), bar: 50 },
      ],
      settle_min: 0,
    },
    window: window.Window {
      launch: window.Launches { first: at(8), last: at(10), step_min: 60 },
      gas_rate_sm3_h: window.Rates { min: 60_000, max: 140_000, step: 40_000 },
    },
  }
}

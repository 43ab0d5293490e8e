// Makes lifelike lines, gases and studies out of the small numbers that a test draws.
import ./forecast { Period, Pressure, SettlingMinutes }
import ./gas { Gas }
import ./line { Elevation, Length, Line, Segment }
import ./samples { at, pipe }
import ./study { Study }
import ./window

// The ranges keep most trips possible, which few would be over the whole range of a Segment.
pub type Digit = Int where 0 <= it <= 9
pub data Stretch { length: Digit, width: Digit, slope: Digit }
pub type Terrain = List<Stretch> where 1 <= it.size <= 4

// Each segment is 0.5 to 5 km long and 350 to 440 mm wide, with a slope from -8% to 10%.
pub fn line_over(terrain: Terrain) -> Line {
  var segments = List<Segment>(), height = 0
  for stretch in terrain {
    meters = 500 * (stretch.length + 1)
    end = height + meters * (stretch.slope - 4) / 50
    diameter_mm = F64(350 + 10 * stretch.width)
    segments.push(pipe(Length(meters), diameter_mm, Elevation(height), Elevation(end)))
    height = end
  }

  Line { min_pig_speed_m_s: 0.1, max_pig_speed_m_s: 50, segments }
}

pub fn gas_like(heavy: Digit, warm: Digit, rough: Digit) -> Gas {
  Gas {
    specific_gravity: 0.55 + 0.04 * F64(heavy),
    temperature_c: -5.0 + 6.0 * F64(warm),
    compressibility: 0.97 - 0.02 * F64(heavy),
    darcy_friction_factor: 0.002 * F64(rough),
  }
}

// Each is how long a pressure lasts, and its level.
pub type Spells = List<(Digit, Digit)> where 1 <= it.size <= 12

// The two lowest can't carry the higher rate down most lines. At the two highest, a pig is often
// too slow at the lower rate.
const levels: [Pressure] = [2, 7, 50, 55, 60, 60.2, 65, 70, 110, 130]

// Every time is a multiple of 10 minutes, so that many pressures end just as a launch or its
// settling time begins. The window's first launch may come well after the forecast's start.
pub fn study_of(terrain: Terrain, spells: Spells, delay: Digit, settling: Digit) -> Study {
  var periods = List<Period>(), minute = 0
  for (length, level) in spells {
    periods.push(Period { from: at(0, minute), bar: levels[level] })
    minute += 10 + 10 * length
  }

  var given = samples.level_study()
  given.line = line_over(terrain)
  given.line.min_pig_speed_m_s = 1.5
  given.gas = samples.real_gas
  given.inlet_pressure = forecast.Forecast {
    step_bar: 0.5,
    forecast: periods,
    settle_min: SettlingMinutes(10 * settling * settling),
  }

  given.window = window.Window {
    launch: window.Launches { first: at(0, 20 * delay), last: at(12), step_min: 10 + 10 * delay },
    gas_rate_sm3_h: window.Rates { min: 80_000, max: 130_000, step: 50_000 },
  }

  given
}

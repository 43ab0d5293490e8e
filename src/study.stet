// All that the engineer gives the tool, and reading it from JSON.
import json { Json }
import ./catcher { Catcher }
import ./forecast { Forecast }
import ./gas { Gas }
import ./history { History }
import ./holdup { Liquids }
import ./line { Line }
import ./window { Window }

pub data Study {
  line: Line,
  gas: Gas,
  liquids: Liquids,
  catcher: Catcher,
  inlet_pressure: Forecast,
  window: Window,
  history: History? = none,
}
  where inlet_pressure.covers(window.launch.first.moment),
    "the pressure forecast starts after the first launch",
    history?.covers(window.launch.first.moment) else true,
    "the history's rates start after the first launch",
    inlet_pressure.settle_min is not none or (history?.rates.size else 1) == 1,
    "inlet_pressure needs settle_min, since the history has more than one rate"

Study is Json

pub data Invalid { message: Text }

// An unknown name is refused, or a misspelled liquid would silently be left out of the slug.
pub fn read(source: [u8]) -> Study {
  given = json.decode_strict<Study>(source, accepts_non_finite: false) catch e {
    fail Invalid { message: "{e}" }
  }

  if given.line.find_gap() is some(index) {
    fail Invalid {
      message: "\"line.segments[{index}].start_elevation_m\": must be where the segment before it ends",
    }
  }

  given
}

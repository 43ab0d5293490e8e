// A slow, plain model of the gas in a line. It adds up friction and weight over short pieces of
// pipe, and calls none of the program's own physics.
import math { pi }
import ./gas { Gas }
import ./line { Line }

pub data Point { pascals: F64, speed: F64, cubic_meters_per_second: F64 }

// A short piece of pipe, and the gas at each end of it.
pub data Piece { start: Point, end: Point, seconds: F64 }

const pieces_per_segment = 250

// Returns each segment's pieces.
pub fn march(pipeline: Line, carrier: Gas, sm3_per_hour: Int, bar: F64) -> List<List<Piece>> {
  // These are air's molar mass and the gas constant.
  kg_kelvin_per_joule = carrier.specific_gravity * 0.0289652 / 8.314463
  kg_per_second = F64(sm3_per_hour) / 3600.0 * 101_325.0 * kg_kelvin_per_joule / 288.15
  density_per_pascal =
    kg_kelvin_per_joule / (carrier.compressibility * (carrier.temperature_c + 273.15))
  var pascals = bar * 1e5, marched = List<List<Piece>>()
  for segment in pipeline.segments {
    meters = F64(segment.length_m) / F64(pieces_per_segment)
    rise = (F64(segment.end_elevation_m) - F64(segment.start_elevation_m)) / F64(pieces_per_segment)
    radius = segment.diameter_mm / 2000.0
    stream = Stream { kg_per_second, density_per_pascal, area: pi * radius * radius }
    drag = carrier.darcy_friction_factor * meters / (2.0 * radius)
    var pieces = List<Piece>()
    for _ in 0..pieces_per_segment {
      middle = pascals - stream.loss(pascals, drag, rise) / 2.0
      end = pascals - stream.loss(middle, drag, rise)
      seconds = meters / stream.at(middle).speed
      pieces.push(Piece { start: stream.at(pascals), end: stream.at(end), seconds })
      pascals = end
    }

    marched.push(pieces)
  }

  marched
}

data Stream { kg_per_second: F64, density_per_pascal: F64, area: F64 }

fn Stream.at(self, pascals: F64) -> Point {
  cubic_meters_per_second = @kg_per_second / (pascals * @density_per_pascal)
  Point { pascals, speed: cubic_meters_per_second / @area, cubic_meters_per_second }
}

// The pascals that friction and weight take over one piece.
fn Stream.loss(self, pascals: F64, drag: F64, rise: F64) -> F64 {
  speed = @at(pascals).speed
  pascals * @density_per_pascal * (drag * speed * speed / 2.0 + 9.80665 * rise)
}

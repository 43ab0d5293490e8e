// Inputs that the tests of several modules share.
import ./gas { Gas }
import ./line { Diameter, Elevation, Length, Segment }

// At 15 °C and with no friction, its flow can be worked out by hand.
pub const ideal_gas = Gas {
  specific_gravity: 0.65,
  temperature_c: 15.0,
  compressibility: 1.0,
  darcy_friction_factor: 0.0,
}

pub const real_gas = Gas { ..ideal_gas, compressibility: 0.85, darcy_friction_factor: 0.012 }

pub fn pipe(
  length_m: Length,
  diameter_mm: Diameter,
  start: Elevation = 0,
  end: Elevation = 0,
) -> Segment {
  Segment { name: "pipe", length_m, diameter_mm, start_elevation_m: start, end_elevation_m: end }
}

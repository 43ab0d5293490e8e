// The gas, taken to have one temperature and compressibility along the whole line. Pressures are
// absolute, and in pascals unless their type is Bar.
import json { Json }
import ./line { Segment }

pub const gravity = 9.80665
pub const pascals_per_bar = 100_000.0

// Standard conditions are one atmosphere and 15 °C.
const atmosphere = 101_325.0
const standard_kelvin = 288.15

// In joules per kilogram and kelvin.
const air_gas_constant = 287.05

pub type Bar = Decimal(3)

// Standard cubic meters per hour.
pub type Rate = Int where 1 <= it <= 100_000_000

pub type SpecificGravity = F64 where 0.05 <= it <= 3.0, "must be 0.05 to 3"
pub type Celsius = F64 where -100.0 <= it <= 250.0, "must be -100 to 250"
pub type Compressibility = F64 where 0.2 <= it <= 2.0, "must be 0.2 to 2"
pub type DarcyFactor = F64 where 0.0 <= it <= 0.2, "must be 0 to 0.2"

pub data Gas {
  specific_gravity: SpecificGravity,
  temperature_c: Celsius,
  compressibility: Compressibility,
  darcy_friction_factor: DarcyFactor,
}

pub Gas is Json

// Returns the cubic meters per second that the gas really takes up at this pressure.
pub fn Gas.flow(self, rate: Rate, pressure: F64) -> F64 {
  F64(rate) / 3600.0 * (atmosphere / pressure) * (@kelvin() / standard_kelvin) * @compressibility
}

// Returns the pressure at the end of a segment that holds only gas, as one behind the pig does, or
// none if friction and the climb would leave less than one atmosphere. This is the general flow
// equation, with its usual correction for elevation.
pub fn Gas.outlet_pressure(self, segment: Segment, rate: Rate, inlet: F64) -> F64? {
  pressure_per_density = @pressure_per_density()
  standard_density = atmosphere / (@gas_constant() * standard_kelvin)
  mass_flux = F64(rate) / 3600.0 * standard_density / segment.area_m2()

  climb = @climb(segment)
  equivalent_length = F64(segment.length_m) * if climb == 0.0 { 1.0 } else { climb.expm1() / climb }
  friction = @darcy_friction_factor * equivalent_length / segment.diameter_m()
  squared = (inlet * inlet - friction * mass_flux * mass_flux * pressure_per_density) / climb.exp()
  if squared < atmosphere * atmosphere { none } else { squared.sqrt() }
}

// Returns the average pressure along a segment.
pub fn Gas.mean_pressure(self, segment: Segment, inlet: F64, outlet: F64) -> F64 {
  mean_over(@climb(segment), inlet, outlet)
}

// A climb this small, which is some 50 m in natural gas, needs only a first-order correction.
const gentle_climb = 0.01

// On the level, it's the square of the pressure that falls evenly. A slope bends that line, and
// `bend` allows for it to first order, so a climb that isn't gentle is taken half at a time.
fn mean_over(climb: F64, inlet: F64, outlet: F64) -> F64 {
  if climb.abs() > gentle_climb {
    half = climb / 2.0
    middle = ((inlet * inlet + outlet * outlet * half.exp()) / (1.0 + half.exp())).sqrt()
    return (mean_over(half, inlet, middle) + mean_over(half, middle, outlet)) / 2.0
  }

  sum = inlet + outlet
  evenness = inlet * outlet / (sum * sum)
  level = 2.0 / 3.0 * sum * (1.0 - evenness)
  bend = (outlet - inlet) * climb * (1.0 + evenness) / 15.0
  level + bend
}

// The general flow equation's elevation parameter, which is negative downhill.
fn Gas.climb(self, segment: Segment) -> F64 {
  2.0 * gravity * segment.rise_m() / @pressure_per_density()
}

fn Gas.pressure_per_density(self) -> F64 { @compressibility * @gas_constant() * @kelvin() }

fn Gas.gas_constant(self) -> F64 { air_gas_constant / @specific_gravity }

fn Gas.kelvin(self) -> F64 { @temperature_c + 273.15 }

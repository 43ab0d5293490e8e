// The liquid holdup correlation from Beggs and Brill, "A Study of Two-Phase Flow in Inclined Pipes"
// (1973), with the revised flow pattern map that has a transition zone.

// The paper's dimensionless description of a flow.
pub data Flow {
  no_slip: F64,          // The liquid's share of the flowing volume.
  froude: F64,           // The mixture's speed squared, over gravity times the diameter.
  velocity_number: F64,  // The liquid velocity number.
  angle: F64,            // In radians, and positive uphill.
}

// The paper's d, e, f and g, which say how strongly a slope changes the holdup.
data SlopeFit { d: F64, e: F64, f: F64, g: F64 }

const segregated_uphill = SlopeFit { d: 0.011, e: -3.768, f: 3.539, g: -1.614 }
const intermittent_uphill = SlopeFit { d: 2.96, e: 0.305, f: -0.4473, g: 0.0978 }
const downhill = SlopeFit { d: 4.70, e: -0.3692, f: 0.1244, g: -0.5056 }

// a, b and c give the holdup in a level pipe.
table Pattern  | a: F64 | b: F64 | c: F64 | uphill: SlopeFit? {
  segregated   | 0.98   | 0.4846 | 0.0868 | segregated_uphill
  intermittent | 0.845  | 0.5351 | 0.0173 | intermittent_uphill
  distributed  | 1.065  | 0.5824 | 0.0609 | none
}

// Returns the share of the pipe that liquid fills.
pub fn Flow.holdup(self) -> F64 {
  require 0.0 < @no_slip <= 1.0

  l1 = 316.0 * @no_slip.pow(0.302)
  if @no_slip < 0.01 {
    return @holdup_in(if @froude < l1 { :segregated } else { :distributed })
  }

  l2 = 0.0009252 * @no_slip.pow(-2.4684)
  if @froude < l2 { return @holdup_in(:segregated) }

  l3 = 0.1 * @no_slip.pow(-1.4516)
  if @froude <= l3 {
    weight = (l3 - @froude) / (l3 - l2)
    return weight * @holdup_in(:segregated) + (1.0 - weight) * @holdup_in(:intermittent)
  }

  l4 = 0.5 * @no_slip.pow(-6.738)
  limit = if @no_slip < 0.4 { l1 } else { l4 }
  @holdup_in(if @froude <= limit { :intermittent } else { :distributed })
}

fn Flow.holdup_in(self, pattern: Pattern) -> F64 {
  level = max(pattern.a * @no_slip.pow(pattern.b) / @froude.pow(pattern.c), @no_slip)
  fit = if @angle < 0.0 { some(downhill) } else { pattern.uphill }
  sloped = level * if fit is some(known) { @slope_factor(known) } else { 1.0 }

  // The fitted curves go past a full pipe on a slow climb, and below an empty one on a steep fall.
  // Stopping at the no-slip share there errs toward a larger slug.
  sloped.clamp(@no_slip, 1.0)
}

fn Flow.slope_factor(self, fit: SlopeFit) -> F64 {
  logarithm =
    fit.d.ln() + fit.e * @no_slip.ln() + fit.f * @velocity_number.ln() + fit.g * @froude.ln()
  strength = max((1.0 - @no_slip) * logarithm, 0.0)
  sine = (1.8 * @angle).sin()
  1.0 + strength * (sine - sine.powi(3) / 3.0)
}

// Amounts of oil, water and condensate: as they're added up, and as a slug in whole liters.

pub type Liters = Int where it >= 0

// Liters of each liquid, not yet rounded.
pub data Volumes { oil: F64, water: F64, condensate: F64 }

pub Volumes is vector

pub const no_liquid = Volumes { oil: 0.0, water: 0.0, condensate: 0.0 }

pub fn Volumes.total(self) -> F64 { @oil + @water + @condensate }

// The liquid that reaches the catcher ahead of the pig.
pub type Slug {
  pub readonly oil: Liters,
  pub readonly water: Liters,
  pub readonly condensate: Liters,
  pub readonly total: Liters,
}
  claim @oil + @water + @condensate == @total

// The total is the sum of the rounded parts, since rounding it separately could make them disagree.
pub fn Slug.of(volumes: Volumes) -> Slug {
  claim is_rounded_up(volumes.oil, result.oil)
  claim is_rounded_up(volumes.water, result.water)
  claim is_rounded_up(volumes.condensate, result.condensate)

  Slug.of_liters(round_up(volumes.oil), round_up(volumes.water), round_up(volumes.condensate))
}

pub fn Slug.of_liters(oil: Liters, water: Liters, condensate: Liters) -> Slug {
  Slug { oil, water, condensate, total: oil + water + condensate }
}

// Rounding goes up, so that it never makes a slug look smaller than it is.
fn round_up(liters: F64) -> Liters {
  liters.ceil().to_int(low: 0) else panic("a volume is a finite number and isn't negative")
}

// `whole` is the next whole number at or above `liters`, so no liquid is lost by rounding.
spec fn is_rounded_up(liters: F64, whole: Liters) -> Bool {
  F64(whole) == liters.ceil() and liters <= F64(whole)
}

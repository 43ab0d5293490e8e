// Works out how much of each liquid lies in a segment when the flow is steady.
import json { Json }
import ./beggs_brill
import ./gas { Bar, Gas, Rate }
import ./line { Segment }
import ./liquid { Volumes }

pub type CubicMeters = Decimal(3)
pub type Loading = CubicMeters where 0 <= it <= 100_000
pub type Density = F64 where 300.0 <= it <= 2000.0, "must be 300 to 2000"
pub type SurfaceTension = F64 where 0.1 <= it <= 200.0, "must be 0.1 to 200"

// One liquid, and how much of it comes with the gas.
pub data Liquid { m3_per_million_sm3: Loading, density_kg_m3: Density }

// A liquid that's none isn't in the line.
pub data Liquids {
  oil: Liquid?,
  water: Liquid?,
  condensate: Liquid?,
  surface_tension_mn_m: SurfaceTension,
}

pub Liquids is Json

// The liquids are taken to move together, so they lie in the pipe in the shares that they flow in.
pub fn in_segment(
  segment: Segment,
  carrier: Gas,
  liquids: Liquids,
  rate: Rate,
  pressure: Bar,
) -> Volumes {
  loadings = liquids.each_of(one => F64(one.m3_per_million_sm3))
  loading = loadings.total()
  if loading == 0.0 { return liquid.no_liquid }

  density =
    liquids.each_of(one => F64(one.m3_per_million_sm3) * one.density_kg_m3).total() / loading
  tension = liquids.surface_tension_mn_m / 1000.0
  liquid_speed = F64(rate) / 3600.0 * loading / 1e6 / segment.area_m2()
  gas_speed = carrier.flow(rate, F64(pressure) * gas.pascals_per_bar) / segment.area_m2()
  speed = gas_speed + liquid_speed
  flow = beggs_brill.Flow {
    no_slip: liquid_speed / speed,
    froude: speed * speed / (gas.gravity * segment.diameter_m()),
    velocity_number: liquid_speed * (density / (gas.gravity * tension)).pow(0.25),
    angle: segment.angle(),
  }

  loadings / loading * (flow.holdup() * segment.volume_l())
}

fn Liquids.each_of(self, measure: fn(Liquid) -> F64) -> Volumes {
  Volumes {
    oil: @oil.map(one => measure(one)) else 0.0,
    water: @water.map(one => measure(one)) else 0.0,
    condensate: @condensate.map(one => measure(one)) else 0.0,
  }
}

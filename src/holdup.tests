import ./samples { pipe, real_gas, wet }

test "a level and a climbing kilometer, worked by hand" {
  // The gas moves at 2.720 m/s and the liquid at 0.0221 m/s, so the flow is segregated.
  level = in_segment(pipe(1000, 400.0), real_gas, wet, 100_000, 70)
  expect level.total().is_near(11_255.87, 0.01)
  expect level.oil.is_near(1125.587, 0.01)
  expect level.water.is_near(2251.174, 0.01)
  expect level.condensate.is_near(7879.109, 0.01)

  climbing = in_segment(pipe(1000, 400.0, 0, 20), real_gas, wet, 100_000, 70)
  expect climbing.total().is_near(13_945.56, 0.01)
}

test "dry gas leaves nothing in the line" {
  dry = Liquids { ..wet, oil: none, water: none, condensate: none }
  expect in_segment(pipe(1000, 400.0), real_gas, dry, 100_000, 70) == liquid.no_liquid
}

test "no liquid is negative, and together they fit in the pipe" (
  segment: Segment,
  carrier: Gas,
  liquids: Liquids,
  rate: Rate,
) {
  volumes = in_segment(segment, carrier, liquids, rate, each(1.014, 70, 2000))
  expect volumes.oil >= 0.0 and volumes.water >= 0.0 and volumes.condensate >= 0.0
  expect volumes.total() <= segment.volume_l() * (1.0 + 1e-12)
}

test "volumes add liquid by liquid" {
  sum = Volumes { oil: 1.0, water: 2.0, condensate: 4.0 }
    + Volumes { oil: 0.5, water: 0.0, condensate: 8.0 }
  expect sum == Volumes { oil: 1.5, water: 2.0, condensate: 12.0 }
  expect sum.total() == 15.5
}

test "each liquid is rounded up, and the total is their sum" {
  expect Slug.of(Volumes { oil: 0.1, water: 2.0, condensate: 7.4 })
    == Slug { oil: 1, water: 2, condensate: 8, total: 11 }
  expect Slug.of(no_liquid) == Slug { oil: 0, water: 0, condensate: 0, total: 0 }
}

test "a slug is never understated, nor 3 liters over" (oil: u32, water: u32, condensate: u32) {
  volumes = Volumes { oil: F64(oil), water: F64(water), condensate: F64(condensate) } / 64
  total = F64(Slug.of(volumes).total)
  expect volumes.total() <= total < volumes.total() + 3.0
}

const small = Catcher { free_volume_l: 900, drain_l_per_min: 50 }

test "a slug that fills the catcher exactly fits, and one more liter doesn't" {
  // 1,000 liters take 2 minutes to arrive, in which 100 drain.
  expect small.drained(1000, 500) == 100
  expect small.spare(1000, 500) == 0
  expect small.spare(1001, 500) == -1
}

test "part of a liter doesn't count as drained" { expect small.drained(999, 500) == 99 }

test "with the drain shut, only the free volume counts" {
  shut = Catcher { ..small, drain_l_per_min: 0 }
  expect shut.spare(900, 1) == 0
  expect shut.spare(901, 1) == -1
}

test "a drain that keeps up takes any slug, but makes no extra room" (slug: Liters) {
  expect small.spare(slug, each(1, 49, 50)) == 900
}

test "a larger or faster slug never leaves more room" (slug: u32, inflow: u16, more: u8) {
  spare = small.spare(slug, Int(inflow) + 1)
  expect small.spare(Int(slug) + more, Int(inflow) + 1) <= spare
  expect small.spare(slug, Int(inflow) + 1 + more) <= spare
}

import ./samples { pipe, real_gas, wet }

fn cache_of(capacity: Size) -> HoldupCache {
  segments: Segments = [pipe(1000, 400.0), pipe(500, 300.0, 0, 20)]
  HoldupCache(Model { segments, gas: real_gas, liquids: wet }, capacity)
}

const usual = Conditions { segment: 0, rate: 100_000, inlet_pressure: 70 }

test "the same conditions are computed once" {
  var cache = cache_of(10)
  first = cache.holdup(usual)
  expect cache.holdup(usual) == first
  expect (cache.computed, cache.reused) == (1, 1)
}

test "another segment, rate or pressure is computed afresh" {
  other = each(
    Conditions { ..usual, segment: 1 },
    Conditions { ..usual, rate: 100_001 },
    Conditions { ..usual, inlet_pressure: 70.001 },
  )
  var cache = cache_of(10)
  first = cache.holdup(usual)
  expect cache.holdup(other) != first
  expect (cache.computed, cache.reused) == (2, 0)
}

test "answers stay fresh while a small cache evicts" (requests: List<(Bool, Bool, Bool)>) {
  var cache = cache_of(3)
  for (is_first, is_slow, is_low) in requests {
    conditions = Conditions {
      segment: if is_first { 0 } else { 1 },
      rate: if is_slow { 50_000 } else { 100_000 },
      inlet_pressure: if is_low { 60 } else { 70 },
    }

    expect cache.holdup(conditions) == cache.model.fresh_holdup(conditions)
    expect cache.known.size() <= 3
  }
}

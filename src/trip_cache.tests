import ./samples { level_study }

test "a trip is the same as a fresh one while a small cache evicts" (requests: List<(Bool, Bool)>) {
  given = level_study()
  var cache = TripCache(given.line, given.gas, 2)
  for (is_slow, is_low) in requests {
    rate: Rate = if is_slow { 90_000 } else { 100_000 }
    bar: Bar = if is_low { 69.999 } else { 70 }
    expect cache.travel(rate, bar) == pig.travel(given.line, given.gas, rate, bar).summary()
    expect cache.known.size() <= 2
  }
}

test "a trip that can't be made fails each time" {
  var cache = TripCache(level_study().line, level_study().gas, 1)
  for _ in 0..2 {
    expect cache.travel(60_000, 70) fails pig.Obstacle { problem: :too_slow(_), .. }
  }
}

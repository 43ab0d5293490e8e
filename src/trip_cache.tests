import ./samples { level_study }

test "a trip is the same as a fresh one while a small cache evicts" (requests: List<(Bool, Bool)>) {
  given = level_study()
  var cache = TripCache(given.line, given.gas, 2)
  for (is_slow, is_low) in requests {
    state = State {
      rate: if is_slow { 90_000 } else { 100_000 },
      line_pressure: if is_low { 69.999 } else { 70 },
    }

    expect cache.travel(state) == pig.travel(given.line, given.gas, state).summary()
    expect cache.known.size() <= 2
  }
}

test "a trip that can't be made fails each time" {
  var cache = TripCache(level_study().line, level_study().gas, 1)
  slow = State { rate: 60_000, line_pressure: 70 }
  for _ in 0..2 {
    expect cache.travel(slow) fails pig.Obstacle { problem: :too_slow(_), .. }
  }
}

import ./samples { at }

test "launches go by steps, and include the last if a step lands on it" {
  expect Launches { first: at(6), last: at(7), step_min: 30 }.all() == [at(6), at(6, 30), at(7)]
  expect Launches { first: at(6), last: at(6, 59), step_min: 30 }.all() == [at(6), at(6, 30)]
  expect Launches { first: at(6), last: at(6), step_min: 30 }.all() == [at(6)]
}

test "so do rates" {
  expect Rates { min: 10, max: 30, step: 10 }.all() == [10, 20, 30]
  expect Rates { min: 10, max: 29, step: 10 }.all() == [10, 20]
  expect Rates { min: 10, max: 10, step: 99 }.all() == [10]
}

test "a time keeps its offset, and needs one" {
  expect Time.read("2027-01-11T07:00:00+01:00") == Time { ..at(6), offset: 60 }
  expect "{Time { ..at(6), offset: 60 }}" == "2027-01-11T07:00:00+01:00"
  expect "{at(6)}" == "2027-01-11T06:00:00Z"
  expect Time.read("2027-01-11T07:00:00") is none
}

test "a window's plans are each launch at each rate, in the first launch's offset" {
  first = Time { ..at(6), offset: 60 }
  second = Time { ..at(7), offset: 60 }
  allowed = Window {
    launch: Launches { first, last: Time { ..at(7, 59), offset: 120 }, step_min: 60 },
    gas_rate_sm3_h: Rates { min: 15, max: 34, step: 10 },
  }

  expect allowed.plans().map(plan => (plan.rate, plan.launch))
    == [(15, first), (15, second), (25, first), (25, second)]
}

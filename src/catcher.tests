import ./samples { at }

const small = Catcher { free_volume_l: 900, drain_l_per_min: 50 }

test "a slug that fills the catcher exactly fits, and one more liter doesn't" {
  // 1,000 liters take 2 minutes to arrive, in which 100 drain.
  expect drained(1000, 500, 50) == 100
  expect small.spare(1000, 500, 50, 0) == 0
  expect small.spare(1001, 500, 50, 0) == -1
}

test "part of a liter doesn't count as drained" { expect drained(999, 500, 50) == 99 }

test "with the drain shut, only the free volume counts" {
  expect small.spare(900, 1, 0, 0) == 0
  expect small.spare(901, 1, 0, 0) == -1
}

test "a drain that keeps up takes any slug, but makes no extra room" (slug: Liters) {
  expect small.spare(slug, each(1, 49, 50), 50, 0) == 900
}

test "a backlog takes its own volume from the room, however fast the drain" {
  expect small.spare(1000, 500, 50, 1) == -1
  expect small.spare(1000, 50, each(50, 1_000_000), 900) == 0
  expect small.spare(1000, 50, each(50, 1_000_000), 901) == -1
}

test "a larger or faster slug never leaves more room" (slug: u32, inflow: u16, more: u8) {
  spare = small.spare(slug, Int(inflow) + 1, 50, 0)
  expect small.spare(Int(slug) + more, Int(inflow) + 1, 50, 0) <= spare
  expect small.spare(slug, Int(inflow) + 1 + more, 50, 0) <= spare
}

// The pumps are out from 08:00, and a larger one runs from 10:00.
fn serviced() -> Catcher {
  Catcher { ..small, drain_changes: samples.drain_changes([(at(8), 0), (at(10), 70)]) }
}

test "the usual rate holds until the first change, and each change until the next" {
  expect small.drain_at(at(9).moment) == 50
  expect serviced().drain_at(at(8).moment - 1us) == 50
  expect serviced().drain_at(each(at(8).moment, at(10).moment - 1us)) == 0
  expect serviced().drain_at(each(at(10), at(60_000_000)).moment) == 70
}

fn lowest_during(start: Time, end: Time) -> DrainRate {
  serviced().lowest_drain(Arrival { start: start.moment, end: end.moment })
}

test "a slug is judged by an outage if it may be arriving for any of it" {
  expect lowest_during(at(7), at(7, 59)) == 50
  expect lowest_during(at(7), each(at(8), at(11))) == 0
  expect lowest_during(at(8), at(9)) == 0
  expect lowest_during(at(9, 59), at(11)) == 0
}

test "pumps that are back before the slug arrives count" {
  expect lowest_during(each(at(10), at(11)), at(12)) == 70
}

import ./catcher { DrainChanges }
import ./samples { at, drain_changes }

fn two_entries() -> DrainChanges { drain_changes([(at(2), 0), (at(5), 0)]) }

test "an entry holds from its own start until the next, and the last has no end" {
  (moment, index) =
    each((at(2).moment, 0), (at(5).moment - 1us, 0), (at(5).moment, 1), (at(900_000).moment, 1))
  expect index_at(two_entries(), moment) == index
  expect index_or_first(two_entries(), moment) == index
}

test "the two searches differ only before the first entry" {
  moment = each(at(-900_000).moment, at(2).moment - 1us)
  expect index_at(two_entries(), moment) is none
  expect index_or_first(two_entries(), moment) == 0
}

test "spans begin with the first moment, and with each different change after it" {
  changes = [at(5), at(1), at(3), at(5), at(2)].map(change => change.moment)
  found = spans(at(2).moment, changes, from => (from - at(0).moment) / 1h)
  expect found == [2, 3, 5].map(hour => Span { from: at(hour).moment, value: hour })
}

// A list whose entries each hold from their own start until the next one's. The last has no end.
//
// Schedules differ only in what holds before the first entry, and each says which by how it's
// searched:
// - With `index_at`, nothing does. Before the first drain change, the catcher has its usual rate
//   and no backlog.
// - With `index_or_first`, the first entry has always been in force. That's so of the forecast's
//   pressures, the running rates and the states that they make together.

pub trait Entry { start(self) -> Moment uses nothing }

pub type Schedule<T: Entry> = List<T>
  where every i in 1..it.size { it[i - 1].start() < it[i].start() },
    "each time must be later than the one before"

// Returns how many entries begin at `moment` or before it.
pub fn count_begun<T: Entry>(entries: Schedule<T>, moment: Moment) -> Size {
  claim result <= entries.size
  claim every index, entry in entries { (entry.start() <= moment) == (index < result) }

  entries.partition_point(entry => entry.start() <= moment)
}

// Returns the index of the entry that's in force, or none if the first hasn't begun.
pub fn index_at<T: Entry>(entries: Schedule<T>, moment: Moment) -> Size? {
  claim every index: Int { is_in_force(entries, index, moment) == (result == index) }

  Size.of(count_begun(entries, moment) - 1)
}

// Returns the index of the entry that's in force, or 0 if the first hasn't begun.
pub fn index_or_first<T: Entry>(entries: Schedule<T>, moment: Moment) -> Size {
  claim if entries.size > 0 { is_in_force_or_first(entries, result, moment) }

  index_at(entries, moment) else 0
}

// The entry at `index` has begun by `moment`, and the next hasn't.
pub spec fn is_in_force<T: Entry>(entries: [T], index: Int, moment: Moment) -> Bool {
  0 <= index < entries.size
    and entries[index].start() <= moment
    and (index + 1 == entries.size or moment < entries[index + 1].start())
}

// The same, but the first entry has always been in force.
pub spec fn is_in_force_or_first<T: Entry>(entries: [T], index: Int, moment: Moment) -> Bool {
  is_in_force(entries, index, moment)
    or (index == 0 and entries.size > 0 and moment < entries[0].start())
}

// An entry of a schedule that's worked out from others.
pub data Span<T> { from: Moment, value: T }

pub Span<T> is Entry {
  fn start(self) -> Moment { @from }
}

// Returns a span from `first`, and one from each different moment in `changes` that's later. The
// changes may be in any order.
pub fn spans<T: Plain>(
  first: Moment,
  changes: [Moment],
  value_at: fn(Moment) -> T,
) -> Schedule<Span<T>> {
  claim result.size > 0 and result[0].from == first
  claim every span in result { identical(span.value, value_at(span.from)) }

  // Nothing changes while a span lasts.
  claim every index: Int, moment: Moment {
    if is_in_force(result, index, moment) {
      every change in changes { (change <= moment) == (change <= result[index].from) }
    }
  }

  var starts = changes.map(change => max(change, first))
  starts.push(first)
  prove every start in starts { first <= start }
  starts.sort()
  starts.dedup()
  prove first <= starts[0] and starts.has(first)
  prove every change in changes { starts.has(max(change, first)) }

  starts.map(from => Span { from, value: value_at(from) })
}

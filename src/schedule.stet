// A list whose entries each hold from their own start until the next one's. The last has no end.
//
// Schedules differ only in what holds before the first entry, and each says which by how it's
// searched:
// - With `index_at`, nothing does. Before the first drain change, the catcher has its usual rate
//   and no backlog.
// - With `index_or_first`, the first entry has always been in force. That's so of the forecast's
//   pressures, the running rates and the states that they make together.

pub trait Entry { start(self) -> Moment uses nothing }

pub type Schedule<T: Entry> = List<T>
  where every i in 1..it.size { it[i - 1].start() < it[i].start() },
    "each time must be later than the one before"

// Returns how many entries begin at `moment` or before it.
pub fn count_begun<T: Entry>(entries: Schedule<T>, moment: Moment) -> Size {
  claim result <= entries.size
  claim every index, entry in entries { (entry.start() <= moment) == (index < result) }

  entries.partition_point(entry => entry.start() <= moment)
}

// Returns the index of the entry that's in force, or none if the first hasn't begun.
pub fn index_at<T: Entry>(entries: Schedule<T>, moment: Moment) -> Size? {
  Size.of(count_begun(entries, moment) - 1)
}

// Returns the index of the entry that's in force, or 0 if the first hasn't begun.
pub fn index_or_first<T: Entry>(entries: Schedule<T>, moment: Moment) -> Size {
  index_at(entries, moment) else 0
}

// Finds the largest slug that the states before a launch leave in the line. A launch shares most of
// them with the one before it, so only those that are new since then are worked out. That way a
// plan takes no longer for a longer settling time.
import ./holdup_cache { HoldupCache }
import ./inventory { has_holdups_of }
import ./liquid { Slug }
import ./state_cache { StateCache }
import ./states { State }
import ./study { Study }
import ./timeline { Timeline }
import ./timeline_spec
import ./trial_spec
import ./window { Plan }

// A state in which the line holds more than in any later one so far. No other state can give a
// later launch its slug, since one that holds as much will go on counting for longer.
data Peak { index: Size, slug: Slug }

// What's known of a timeline's states from `first` on. Those before `checked` carry their rates,
// and `peaks` has the peaks among those before `measured`, the earliest and largest first.
pub type Settling {
  timeline: Timeline,
  first: Size = 0,
  measured: Size = 0,
  checked: Size = 0,
  peaks: Deque<Peak> = Deque(),
}

pub fn Settling.new(given: Study) -> Settling {
  claim result.is_true_of(given)

  Settling { timeline: Timeline(given) }
}

// Returns an empty slug if the plan has no history and no earlier pressure. Fails with a
// reason.Reason, before any holdup is worked out, if a state's pressure can't carry its rate.
pub fn Settling.largest_slug(
  edit self,
  given: Study,
  edit known: StateCache,
  edit holdups: HoldupCache,
  plan: Plan,
) -> Slug {
  proved require @is_true_of(given) and known.is_true_of(given) and has_holdups_of(holdups, given)

  claim @is_true_of(given) and known.is_true_of(given) and has_holdups_of(holdups, given)
  claim if succeeds { trial_spec.is_largest_before(given, plan, result) }
  claim if fails reason { trial_spec.gives_out_before(given, plan, reason) }
  claim if fails { identical(holdups, old holdups) }

  // Without a history, each gas rate has a timeline of its own.
  if @timeline is :forecast_at(rate) and rate != plan.rate {
    self = Settling { timeline: :forecast_at(plan.rate) }
  }

  (first, end) = @timeline.range(given, plan.launch.moment)
  if first < @first or end < @measured { @start_over() }
  @forget_before(given, first)
  @check_up_to(given, edit known, end) catch why {
    proof timeline_spec.first_in_range(given, @timeline, plan, @checked, why)
    fail why
  }

  holdups.count_as_reused((@measured - first) * given.line.segments.size)
  while @measured < end {
    invariant @first == first and @measured <= end <= @checked

    @measure_next(given, edit known, edit holdups)
  }

  largest = @peaks.first()?.slug else Slug.of(liquid.no_liquid)
  prove if first < end {
    @timeline.held_in(given, first) is some(held) and is_covered(@peaks.items(), first, held)
  }

  proof timeline_spec.largest_in_range(given, @timeline, plan, largest)
  largest
}

fn Settling.start_over(edit self) {
  @first = 0
  @measured = 0
  @checked = 0
  @peaks = Deque()
}

fn Settling.forget_before(edit self, given: Study, first: Size) {
  proved require @is_true_of(given) and @first <= first

  claim @is_true_of(given) and @timeline == old @timeline and @first == first
  claim @measured == max(old @measured, first)

  while @peaks.first() is some(peak) and peak.index < first {
    invariant are_peaks(@peaks.items(), given, @timeline, @first, @measured)

    @peaks.pop_front()
  }

  @first = first
  @measured = max(@measured, first)
  @checked = max(@checked, first)
}

fn Settling.check_up_to(edit self, given: Study, edit known: StateCache, end: Size) {
  proved require @is_true_of(given) and known.is_true_of(given)

  claim @is_true_of(given) and known.is_true_of(given)
  claim identical(self, Settling { ..old self, checked: @checked })
  claim if succeeds { end <= @checked }
  claim if fails reason {
    @checked < end and @timeline.gives_out_at(given, @checked, reason)
  }

  while @checked < end {
    state = state_at(given, @timeline, @checked)
    if known.obstacle(given, state) is some(obstacle) { fail @timeline.reason(state, obstacle) }
    @checked += 1
  }
}

fn Settling.measure_next(
  edit self,
  given: Study,
  edit known: StateCache,
  edit holdups: HoldupCache,
) {
  proved require @is_true_of(given)
    and @measured < @checked
    and known.is_true_of(given)
    and has_holdups_of(holdups, given)

  claim @is_true_of(given) and known.is_true_of(given) and has_holdups_of(holdups, given)
  claim identical(self, Settling { ..old self, measured: old @measured + 1, peaks: @peaks })

  slug = known.slug(given, edit holdups, state_at(given, @timeline, @measured))
  while @peaks.last() is some(peak) and peak.slug.total <= slug.total {
    invariant are_peaks(@peaks.items(), given, @timeline, @first, @measured)

    // The new slug stands in for each peak that's dropped.
    invariant every index in @first..@measured {
      @timeline.held_in(given, index) is some(held)
        and (held.total <= slug.total or is_covered(@peaks.items(), index, held))
    }

    @peaks.pop_back()
  }

  @peaks.push_back(Peak { index: @measured, slug })
  @measured += 1
}

fn state_at(given: Study, source: Timeline, index: Size) -> State {
  source.state(given, index) else panic("a launch's range is within its timeline")
}

pub spec fn Settling.is_true_of(self, given: Study) -> Bool {
  @timeline.is_of(given)
    and @first <= @measured <= @checked
    and every index in @first..@checked { @timeline.carries_at(given, index) }
    and are_peaks(@peaks.items(), given, @timeline, @first, @measured)
    and covers(@peaks.items(), given, @timeline, @first, @measured)
}

// Each has the slug of a state from `first` up to `end`, and is later and smaller than the last.
spec fn are_peaks(peaks: [Peak], given: Study, source: Timeline, first: Int, end: Int) -> Bool {
  every peak in peaks {
    first <= peak.index < end and source.held_in(given, peak.index) == peak.slug
  }
    and every j in 0..peaks.size {
      every i in 0..j {
        peaks[i].index < peaks[j].index and peaks[i].slug.total > peaks[j].slug.total
      }
    }
}

// Each state from `first` up to `end` holds no more than some peak that's no earlier.
spec fn covers(peaks: [Peak], given: Study, source: Timeline, first: Int, end: Int) -> Bool {
  every index in first..end {
    source.held_in(given, index) is some(held) and is_covered(peaks, index, held)
  }
}

spec fn is_covered(peaks: [Peak], index: Int, held: Slug) -> Bool {
  any peak in peaks { index <= peak.index and held.total <= peak.slug.total }
}

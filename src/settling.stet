// Finds the largest slug that a plan's earlier pressures leave in the line. A launch shares most of
// them with the one before it, so only those that have ended since are worked out. That way a plan
// takes no longer for a longer settling time.
import ./gas { Rate }
import ./holdup_cache { HoldupCache }
import ./inventory { has_holdups_of }
import ./liquid { Slug }
import ./pig { Profile }
import ./study { Study }
import ./trial_spec
import ./window { Plan }

// A forecast period at which the line holds more than at any later one so far. No other period can
// give a later launch its slug, since one that holds as much will go on counting for longer.
data Peak { index: Size, slug: Slug }

// What's known at one rate of the forecast's periods from `first` on. Those before `checked` carry
// the rate, and `peaks` has the peaks among those before `measured`, the earliest and largest
// first.
pub type Settling { rate: Rate, first: Size, measured: Size, checked: Size, peaks: Deque<Peak> }

pub fn Settling.new(rate: Rate) -> Settling {
  claim result.rate == rate and result.first == 0 and result.measured == 0 and result.checked == 0
  claim result.peaks.size == 0

  Settling { rate, first: 0, measured: 0, checked: 0, peaks: Deque() }
}

// Returns an empty slug if the plan has no earlier pressure. Fails with a pig.Obstacle, before any
// holdup is worked out, if one of them can't carry the rate.
pub fn Settling.largest_slug(edit self, given: Study, edit cache: HoldupCache, plan: Plan) -> Slug {
  proved require @is_true_of(given) and has_holdups_of(cache, given)

  claim @is_true_of(given) and has_holdups_of(cache, given)
  claim if succeeds { trial_spec.is_largest_earlier(given, plan, result) }
  claim if fails obstacle { trial_spec.is_first_to_give_out(given, plan, obstacle) }
  claim if fails { identical(cache, old cache) }

  (first, end) = given.inlet_pressure.earlier_range(plan.launch.moment)
  if plan.rate != @rate or first < @first or end < @measured { self = Settling(plan.rate) }
  @forget_before(given, first)
  @check_up_to(given, end)
  cache.count_as_reused((@measured - first) * given.line.segments.size)
  while @measured < end {
    invariant @rate == plan.rate and @first == first and @measured <= end <= @checked

    @measure_next(given, edit cache)
  }

  @peaks.first()?.slug else Slug.of(liquid.no_liquid)
}

fn Settling.forget_before(edit self, given: Study, first: Size) {
  proved require @is_true_of(given) and @first <= first

  claim @is_true_of(given) and @rate == old @rate and @first == first
  claim @measured == max(old @measured, first)

  while @peaks.first() is some(peak) and peak.index < first {
    invariant are_peaks(@peaks.items(), given, @rate, @first, @measured)

    @peaks.pop_front()
  }

  @first = first
  @measured = max(@measured, first)
  @checked = max(@checked, first)
}

fn Settling.check_up_to(edit self, given: Study, end: Size) {
  proved require @is_true_of(given)

  claim @is_true_of(given) and identical(self, Settling { ..old self, checked: @checked })
  claim if succeeds { end <= @checked }
  claim if fails obstacle {
    @checked < end
      and given.inlet_pressure.forecast.get(@checked) is some(period)
      and trial_spec.course_of(given, @rate, period.bar).gives_out_at(obstacle)
  }

  while @checked < end {
    _ = profile_at(given, @rate, @checked)
    @checked += 1
  }
}

fn Settling.measure_next(edit self, given: Study, edit cache: HoldupCache) {
  proved require @is_true_of(given) and @measured < @checked and has_holdups_of(cache, given)

  claim succeeds and @is_true_of(given) and has_holdups_of(cache, given)
  claim identical(self, Settling { ..old self, measured: old @measured + 1, peaks: @peaks })

  slug = inventory.total(given, edit cache, profile_at(given, @rate, @measured))
  while @peaks.last() is some(peak) and peak.slug.total <= slug.total {
    invariant are_peaks(@peaks.items(), given, @rate, @first, @measured)

    // The new slug stands in for each peak that's dropped.
    invariant every index in @first..@measured {
      trial_spec.slug_at(given, @rate, index) is some(held)
        and (held.total <= slug.total or is_covered(@peaks.items(), index, held))
    }

    @peaks.pop_back()
  }

  @peaks.push_back(Peak { index: @measured, slug })
  @measured += 1
}

fn profile_at(given: Study, rate: Rate, index: Size) -> Profile {
  pig.profile(given.line, given.gas, rate, given.inlet_pressure.forecast[index].bar)
}

pub spec fn Settling.is_true_of(self, given: Study) -> Bool {
  @first <= @measured <= @checked
    and every index in @first..@checked { trial_spec.carries_at(given, @rate, index) }
    and are_peaks(@peaks.items(), given, @rate, @first, @measured)
    and covers(@peaks.items(), given, @rate, @first, @measured)
}

// Each has the slug of a period from `first` up to `end`, and is later and smaller than the last.
spec fn are_peaks(peaks: [Peak], given: Study, rate: Rate, first: Int, end: Int) -> Bool {
  every peak in peaks {
    first <= peak.index < end and trial_spec.slug_at(given, rate, peak.index) == peak.slug
  }
    and every j in 0..peaks.size {
      every i in 0..j {
        peaks[i].index < peaks[j].index and peaks[i].slug.total > peaks[j].slug.total
      }
    }
}

// Each period from `first` up to `end` holds no more than some peak that's no earlier.
spec fn covers(peaks: [Peak], given: Study, rate: Rate, first: Int, end: Int) -> Bool {
  every index in first..end {
    trial_spec.slug_at(given, rate, index) is some(held) and is_covered(peaks, index, held)
  }
}

spec fn is_covered(peaks: [Peak], index: Int, held: Slug) -> Bool {
  any peak in peaks { index <= peak.index and held.total <= peak.slug.total }
}

// What a plan's backlog has to be, a microsecond at a time. Only claims use this, so its arithmetic
// is exact.
import ./gas { Rate }
import ./refill_spec
import ./study { Study }
import ./window { Plan }

pub spec fn liters(given: Study, plan: Plan) -> Int {
  claim result >= 0

  level(given, plan.rate, plan.launch.moment).ceil_div(1_000_000 * 3600 * 1_000_000)
}

// The backlog is 0 until the first drain change, and never less. It's counted in what a loading of
// a liter per million Sm³ brings in a microsecond at 1 Sm³/h.
pub spec fn level(given: Study, planned: Rate, moment: Moment) -> Int {
  decreases moment.micros() + (1 << 59)

  claim result >= 0

  first = given.catcher.drain_changes.first() else return 0
  if moment <= first.from.moment { return 0 }
  max(level(given, planned, moment - 1us) + gain(given, planned, moment - 1us), 0)
}

// What comes with the gas in the microsecond from `moment`, less what the pumps can take.
pub spec fn gain(given: Study, planned: Rate, moment: Moment) -> Int {
  rate = if given.history is some(running) { running.rate_at(moment) } else { planned }
  refill_spec.all_loadings(given) * rate - given.catcher.drain_at(moment) * 60 * 1_000_000
}

// While the gain stays the same, the microseconds can be taken all at once.
pub proof fn steady(given: Study, planned: Rate, start: Moment, end: Moment, each_gain: Int) {
  require given.catcher.drain_changes.first() is some(first) and first.from.moment <= start <= end
  require every moment: Moment {
    if start <= moment < end { gain(given, planned, moment) == each_gain }
  }

  decreases end.micros() - start.micros()

  claim level(given, planned, end)
    == max(level(given, planned, start) + each_gain * (end.micros() - start.micros()), 0)

  if start < end { steady(given, planned, start, end - 1us, each_gain) }
}

// If one study gains no less than another at every moment, its backlog is never the smaller.
pub proof fn is_no_less(more: Study, high: Rate, less: Study, low: Rate, until: Moment) {
  require more.catcher.drain_changes.first()?.from.moment
    == less.catcher.drain_changes.first()?.from.moment
  require every moment: Moment { gain(less, low, moment) <= gain(more, high, moment) }
  decreases until.micros() + (1 << 59)

  claim level(less, low, until) <= level(more, high, until)

  if more.catcher.drain_changes.first() is some(first) and first.from.moment < until {
    is_no_less(more, high, less, low, until - 1us)
  }
}

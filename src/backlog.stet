// Works out the liquid that's waiting in the catcher at a launch, because the pumps haven't kept up
// since the first drain change. It's all in whole numbers, so that it's exact until it's rounded
// up.
import ./backlog_spec
import ./catcher { DrainRate }
import ./gas { Rate }
import ./liquid { Liters }
import ./refill
import ./study { Study }
import ./window { Plan }

// A loading of a liter per million Sm³ brings one of these parts in a microsecond, at 1 Sm³/h.
type Level = i128 where it >= 0

const parts_per_liter = 1_000_000 * 3_600_000_000
const micros_per_minute = 60_000_000

// A spell lasts until the next one begins. `running` is none if there's no history.
pub data Spell { from: Moment, drain: DrainRate, running: Rate? }

// `levels` has the backlog as each spell begins, as far as a launch has needed. With these, a plan
// takes no longer for more drain changes before it. Without a history, they're those of `planned`.
pub type BacklogGauge { spells: List<Spell>, planned: Rate, levels: List<Level> }

pub fn BacklogGauge.new(given: Study) -> BacklogGauge {
  claim result.is_true_of(given)

  BacklogGauge { spells: spells_of(given), planned: given.window.gas_rate_sm3_h.min, levels: [0] }
}

pub fn BacklogGauge.backlog(edit self, given: Study, plan: Plan) -> Liters {
  proved require @is_true_of(given)

  claim @is_true_of(given) and result == backlog_spec.liters(given, plan)

  launch = plan.launch.moment
  begun = @spells.partition_point(spell => spell.from <= launch)
  if begun == 0 { return 0 }

  if given.history is none and @planned != plan.rate {
    @planned = plan.rate
    @levels.truncate(1)
  }

  while @levels.size < begun {
    @levels.push(@level_in(given, @levels.size - 1, @spells[@levels.size].from))
  }

  // With a history, the plan's rate plays no part.
  proof backlog_spec.is_no_less(given, plan.rate, given, @planned, launch)
  proof backlog_spec.is_no_less(given, @planned, given, plan.rate, launch)
  parts = @level_in(given, begun - 1, launch)
  Liters(Int((parts + parts_per_liter - 1) / parts_per_liter))
}

// The level only rises or only falls within a spell, so if it reaches 0 it stays there.
fn BacklogGauge.level_in(self, given: Study, index: Size, moment: Moment) -> Level {
  proved require @is_true_of(given) and index < @levels.size and index < @spells.size
  proved require @spells[index].from <= moment
  proved require index + 1 == @spells.size or moment <= @spells[index + 1].from

  claim result == backlog_spec.level(given, @planned, moment)

  spell = @spells[index]
  coming = refill.all_loadings(given.liquids) * (spell.running else @planned)
  gain = coming - spell.drain * (parts_per_liter / micros_per_minute)
  proof backlog_spec.steady(given, @planned, spell.from, moment, gain)
  max(@levels[index] + i128(gain) * (moment.micros() - spell.from.micros()), 0)
}

// A spell begins with each drain change, and with each running rate after the first of those.
fn spells_of(given: Study) -> List<Spell> {
  claim are_spells_of(result, given)

  first = given.catcher.drain_changes.first() else return []
  var starts = given.catcher.drain_changes.map(change => change.from.moment)
  if given.history is some(running) {
    starts += running.rates.map(entry => max(entry.from.moment, first.from.moment))
  }

  prove every start in starts { first.from.moment <= start }
  starts.sort()
  starts.dedup()
  prove first.from.moment <= starts[0] and starts.has(first.from.moment)
  prove has_each_start(starts, given)

  spells = starts.map(from => spell_from(given, from))
  prove every index: Int, moment: Moment {
    if lasts_through(spells, index, moment) { is_in_force(spells[index], given, moment) }
  } by {
    nothing_changes(starts, given, index, moment)
  }

  spells
}

fn spell_from(given: Study, from: Moment) -> Spell {
  Spell { from, drain: given.catcher.drain_at(from), running: given.history?.rate_at(from) }
}

pub spec fn BacklogGauge.is_true_of(self, given: Study) -> Bool {
  are_spells_of(@spells, given)
    and @levels.size > 0
    and @levels[0] == 0
    and every index, level in @levels {
      if index < @spells.size {
        level == backlog_spec.level(given, @planned, @spells[index].from)
      }
    }
}

// The spells begin with the first drain change, and each has the rates that hold all through it.
spec fn are_spells_of(spells: [Spell], given: Study) -> Bool {
  spells.first()?.from == given.catcher.drain_changes.first()?.from.moment
    and every i in 1..spells.size { spells[i - 1].from < spells[i].from }
    and every index: Int, moment: Moment {
      if lasts_through(spells, index, moment) { is_in_force(spells[index], given, moment) }
    }
}

spec fn is_in_force(spell: Spell, given: Study, moment: Moment) -> Bool {
  spell.drain == given.catcher.drain_at(moment) and spell.running == given.history?.rate_at(moment)
}

spec fn lasts_through(spells: [Spell], index: Int, moment: Moment) -> Bool {
  0 <= index < spells.size
    and spells[index].from <= moment
    and (index + 1 == spells.size or moment < spells[index + 1].from)
}

// The starts rise from the first drain change, and leave out no later change of either rate.
spec fn has_each_start(starts: [Moment], given: Study) -> Bool {
  changes = given.catcher.drain_changes
  starts.size > 0
    and changes.size > 0
    and starts[0] == changes[0].from.moment
    and every i in 1..starts.size { starts[i - 1] < starts[i] }
    and every change in changes { starts.has(change.from.moment) }
    and if given.history is some(running) {
      every entry in running.rates { starts.has(max(entry.from.moment, starts[0])) }
    } else {
      true
    }
}

proof fn nothing_changes(starts: [Moment], given: Study, index: Int, moment: Moment) {
  require has_each_start(starts, given) and 0 <= index < starts.size
  require starts[index] <= moment and (index + 1 == starts.size or moment < starts[index + 1])

  claim given.catcher.drain_at(moment) == given.catcher.drain_at(starts[index])
  claim given.history?.rate_at(moment) == given.history?.rate_at(starts[index])

  prove every start in starts { (start <= moment) == (start <= starts[index]) }
}

// Puts the outcome of a search into words.
import printf
import unicode
import ./pig { Obstacle }
import ./planner { Outcome, Rejection }
import ./reason { Reason }
import ./study { Study }
import ./trial { Trial }
import ./window { Time }

table Column | title: Str   | align: unicode.Align {
  rank       | "Rank"       | :right
  launch     | "Launch"     | :left
  rate       | "Sm3/h"      | :right
  speed      | "Pig m/s"    | :right
  trip       | "Trip"       | :right
  oil        | "Oil"        | :right
  water      | "Water"      | :right
  condensate | "Condensate" | :right
  slug       | "Slug"       | :right
  backlog    | "Backlog"    | :right
  drained    | "Drained"    | :right
  spare      | "Spare"      | :right
}

pub fn text(given: Study, outcome: Outcome) -> Text {
  plans = (outcome.ranked.size + outcome.rejected.size).with_noun("plan", "plans")
  var out = "Accepted {outcome.ranked.size.with_commas()} of {plans}"
  if outcome.ranked.is_empty() {
    out.add(".\n")
  } else {
    out.add(", best first. Volumes are in liters.\n{ranking(outcome.ranked)}")
  }

  if given.history?.last_pig is not none and outcome.find_latest_accepted() is some(index) {
    out.add(latest_launch(outcome.ranked[index]))
  }

  if not outcome.rejected.is_empty() {
    out.add("\nRejected {outcome.rejected.size.with_commas()}:\n")
  }

  for rejection in outcome.rejected {
    plan = rejection.plan()
    out.add("{plan.launch} at {plan.rate.with_commas()} Sm3/h {verdict(given, rejection)}\n")
  }

  computed = outcome.holdups_computed.with_commas()
  out.add(
    "\nSegment holdups: {computed} computed, {outcome.holdups_reused.with_commas()} reused.\n"
  )
  out
}

fn ranking(ranked: [Trial]) -> Text {
  has_backlog = ranked.any(tried => tried.backlog > 0)
  columns = Column.all.filter(column => column != :backlog or has_backlog)
  var rows: List<List<Text>> = [columns.map(column => Text(column.title))]
  for index, tried in ranked {
    rows.push(columns.map(column => cell(column, index + 1, tried)))
  }

  unicode.format_table(rows, columns.map(column => column.align))
}

fn latest_launch(tried: Trial) -> Text {
  plan = "{tried.plan.launch} at {tried.plan.rate.with_commas()} Sm3/h"
  "Latest accepted launch: {plan}, with {liters(tried.spare)} spare.\n"
}

fn cell(column: Column, rank: Int, tried: Trial) -> Text {
  match column {
    :rank => "{rank}"
    :launch => "{tried.plan.launch}"
    :rate => tried.plan.rate.with_commas()
    :speed => "{tried.slowest}-{tried.fastest}"
    :trip => hours_and_minutes(tried.duration)
    :oil => tried.slug.oil.with_commas()
    :water => tried.slug.water.with_commas()
    :condensate => tried.slug.condensate.with_commas()
    :slug => tried.slug.total.with_commas()
    :backlog => tried.backlog.with_commas()
    :drained => tried.drained.with_commas()
    :spare => tried.spare.with_commas()
  }
}

fn hours_and_minutes(duration: Duration) -> Text {
  minutes = duration.seconds().ceil_div(60)
  "{minutes / 60}h{(minutes % 60).zero_pad(2)}m"
}

fn verdict(given: Study, rejection: Rejection) -> Text {
  match rejection {
    :floods(tried) => {
      var load = "slug {liters(tried.slug.total)}"
      if tried.backlog > 0 { load.add(" + {liters(tried.backlog)} backlog") }
      room = "{liters(given.catcher.free_volume_l)} free + {liters(tried.drained)} drained"
      flood = "floods the catcher by {liters(-tried.spare)}: {load} > {room}"
      if tried.drain == given.catcher.drain_l_per_min { return flood }
      "{flood}, draining at {tried.drain.with_commas()} L/min"
    }
    :not_tried(_, why) => "not tried: {explain(given, why)}"
  }
}

fn explain(given: Study, why: Reason) -> Text {
  match why {
    :not_cleared(moment) => {
      until = Time { moment, offset: given.window.launch.first.offset }
      "the last pig isn't cleared until {until}"
    }
    :blocked(obstacle) => describe(given, obstacle)
    :state_gives_out(rate, obstacle) =>
      "{describe(given, obstacle)}, running at {rate.with_commas()} Sm3/h"
  }
}

fn describe(given: Study, obstacle: Obstacle) -> Text {
  problem = match obstacle.problem {
    :too_slow(speed) => "pig too slow ({speed} < {given.line.min_pig_speed_m_s} m/s)"
    :too_fast(speed) => "pig too fast ({speed} > {given.line.max_pig_speed_m_s} m/s)"
    :no_pressure => "pressure falls below one atmosphere"
  }

  name = printf.replace_control_chars(given.line.segments[obstacle.segment].name)
  bar = obstacle.line_pressure.text().without_trailing_zeros()
  "{problem} in segment {obstacle.segment + 1} ({name}), with {bar} bar at the launcher"
}

fn liters(amount: Int) -> Text { "{amount.with_commas()} L" }

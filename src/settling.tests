import ./forecast { Period, Pressure }
import ./holdup
import ./line
import ./pig { Obstacle }
import ./samples { at, level_study }
import ./trial

// The pressure changes on each hour from 00:00, and the launch is at the last change.
fn largest_after(take given: Study, pressures: [Pressure], rate: Rate) -> Slug {
  given.inlet_pressure.settle_min = 1_000_000
  given.inlet_pressure.forecast =
    List.filled_by(pressures.size, hour => Period { from: at(hour), bar: pressures[hour] })
  var cache = trial.new_cache(given, 10).holdups, earlier = Settling(rate)
  earlier.largest_slug(given, edit cache, Plan { launch: at(pressures.size - 1), rate })
}

test "of two earlier pressures that give out, the earlier is named" {
  given = Study { ..level_study(), gas: samples.real_gas }
  expect largest_after(given, [70, 3, 2, 70], 130_000) fails Obstacle { line_pressure: 3, .. }
}

// No speed bound keeps an earlier pressure's flow within reason.
test "any earlier pressure, line and fluid within the ranges gives a slug or gives out" (
  segment: line.Segment,
  carrier: gas.Gas,
  liquids: holdup.Liquids,
  bar: Pressure,
  rate: Rate,
) {
  var given = Study { ..level_study(), gas: carrier, liquids }
  given.line.segments = [segment]
  slug = largest_after(given, [bar, 70], rate) catch obstacle {
    expect obstacle == Obstacle { segment: 0, line_pressure: bar, problem: :no_pressure }
    return
  }

  expect F64(slug.total) <= segment.volume_l() + 3.001
}

import ./line { Segments, SpeedBound }
import ./samples { ideal_gas, pipe, real_gas }

fn line_of(segments: Segments, low: SpeedBound = 1, high: SpeedBound = 5) -> Line {
  Line { min_pig_speed_m_s: low, max_pig_speed_m_s: high, segments }
}

// At 70 bar, this rate of an ideal gas is 0.40208 m³/s. That's 3.1997 m/s in a pipe of 400 mm, and
// 5.6883 m/s in one of 300 mm.
fn trip_in(pipeline: Line) -> Trip { travel(pipeline, ideal_gas, 100_000, 70) }

test "a level trip, worked by hand" {
  trip = trip_in(line_of([pipe(1000, 400.0), pipe(3000, 400.0)]))
  leg = Leg { inlet_pressure: 70, slowest: 3.19, fastest: 3.2 }
  expect trip.legs == [leg, leg]
  expect trip.duration == 1251s
  expect trip.inflow == 24_125
}

test "the bounds are inclusive, and rounding doesn't stretch them" {
  expect trip_in(line_of([pipe(1000, 400.0)], 3.19, 3.2)).legs.size == 1
  expect trip_in(line_of([pipe(1000, 400.0)], 3.2, 5)) fails Obstacle { problem: :too_slow(_), .. }
  expect trip_in(line_of([pipe(1000, 400.0)], 1, 3.19)) fails Obstacle { problem: :too_fast(_), .. }
}

test "one narrow segment is enough to stop a trip" {
  _ = trip_in(line_of([pipe(1000, 400.0), pipe(1, 300.0), pipe(1000, 400.0)])) catch obstacle {
    expect obstacle == Obstacle { segment: 1, line_pressure: 70, problem: :too_fast(5.69) }
    return
  }

  expect false
}

test "the pig speeds up as the gas expands, and the far end counts" {
  long = pipe(60_000, 400.0)
  trip = travel(line_of([long], 1, 9), real_gas, 170_000, 70)
  expect trip.legs[0].slowest < 5 < trip.legs[0].fastest
  expect travel(line_of([long]), real_gas, 170_000, 70) fails Obstacle { problem: :too_fast(_), .. }
}

test "cutting a segment in two doesn't change the trip" {
  whole = travel(line_of([pipe(60_000, 400.0)], 1, 9), real_gas, 170_000, 70)
  halves = travel(line_of([pipe(30_000, 400.0), pipe(30_000, 400.0)], 1, 9), real_gas, 170_000, 70)
  expect (halves.duration, halves.inflow) == (whole.duration, whole.inflow)
  expect halves.legs[1].inlet_pressure < 70
}

test "a rate that the line can't carry" {
  expect travel(line_of([pipe(20_000, 100.0)]), real_gas, 200_000, 70) fails Obstacle {
    segment: 0,
    problem: :no_pressure,
    ..,
  }
}

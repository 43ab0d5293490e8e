import ./drawn_studies { Digit, Stretch, Terrain }
import ./gas_model
import ./line { Elevation, Segments, SpeedBound }
import ./samples { ideal_gas, pipe, real_gas }
import ./steady_flow { profile }

fn line_of(segments: Segments, low: SpeedBound = 1, high: SpeedBound = 5) -> Line {
  Line { min_pig_speed_m_s: low, max_pig_speed_m_s: high, segments }
}

const usual = State { rate: 100_000, line_pressure: 70 }
const brisk = State { ..usual, rate: 170_000 }

// At 70 bar, the usual rate of an ideal gas is 0.40208 m³/s. That's 3.1997 m/s in a pipe of 400 mm,
// and 5.6883 m/s in one of 300 mm.
fn trip_in(pipeline: Line) -> Trip { travel(pipeline, ideal_gas, usual) }

test "a level trip, worked by hand" {
  level = line_of([pipe(1000, 400.0), pipe(3000, 400.0)])
  trip = trip_in(level)
  leg = Leg { slowest: 3.19, fastest: 3.2 }
  expect trip.legs == [leg, leg]
  expect profile(level, ideal_gas, usual).inlets == [70, 70]
  expect trip.duration == 1251s
  expect trip.inflow == 24_125
}

test "the bounds are inclusive, and rounding doesn't stretch them" {
  expect trip_in(line_of([pipe(1000, 400.0)], 3.19, 3.2)).legs.size == 1
  expect trip_in(line_of([pipe(1000, 400.0)], 3.2, 5)) fails Obstacle { problem: :too_slow(_), .. }
  expect trip_in(line_of([pipe(1000, 400.0)], 1, 3.19)) fails Obstacle { problem: :too_fast(_), .. }
}

test "one narrow segment is enough to stop a trip" {
  _ = trip_in(line_of([pipe(1000, 400.0), pipe(1, 300.0), pipe(1000, 400.0)])) catch obstacle {
    expect obstacle == Obstacle { segment: 1, line_pressure: 70, problem: :too_fast(5.69) }
    return
  }

  expect false
}

test "the pig speeds up as the gas expands, and the far end counts" {
  long = pipe(60_000, 400.0)
  trip = travel(line_of([long], 1, 9), real_gas, brisk)
  expect trip.legs[0].slowest < 5 < trip.legs[0].fastest
  expect travel(line_of([long]), real_gas, brisk) fails Obstacle { problem: :too_fast(_), .. }
}

test "cutting a segment in two doesn't change the trip" {
  whole = travel(line_of([pipe(60_000, 400.0)], 1, 9), real_gas, brisk)
  cut = line_of([pipe(30_000, 400.0), pipe(30_000, 400.0)], 1, 9)
  halves = travel(cut, real_gas, brisk)
  expect (halves.duration, halves.inflow) == (whole.duration, whole.inflow)
  expect profile(cut, real_gas, brisk).inlets[1] < 70
}

test "a rate that the line can't carry" {
  expect travel(line_of([pipe(20_000, 100.0)]), real_gas, State {
    ..usual,
    rate: 200_000,
  }) fails Obstacle { segment: 0, problem: :no_pressure, .. }
}

// Each figure may be off by its own rounding, which is only ever to the safe side, and by `slack`
// for the model's pieces.
fn expect_modeled_trip(
  terrain: Terrain,
  heavy: Digit,
  warm: Digit,
  rough: Digit,
  fast: Digit,
  high: Digit,
) {
  pipeline = drawn_studies.line_over(terrain)
  carrier = drawn_studies.gas_like(heavy, warm, rough)
  (rate, bar) = (40_000 + 12_000 * fast, 55 + 8 * high)
  state = State { rate, line_pressure: Bar(bar) }
  trip = travel(pipeline, carrier, state)
  inlets = profile(pipeline, carrier, state).inlets
  marched = gas_model.march(pipeline, carrier, rate, F64(bar))
  slack = 1e-4

  var seconds = 0.0, liters_per_minute = 0.0
  for index, pieces in marched {
    leg = trip.legs[index]
    var slowest = F64.infinity(), fastest = 0.0
    for piece in pieces {
      seconds += piece.seconds
      for point in [piece.start, piece.end] {
        slowest = min(slowest, point.speed)
        fastest = max(fastest, point.speed)
        liters_per_minute = max(liters_per_minute, point.cubic_meters_per_second * 60_000.0)
      }
    }

    expect F64(inlets[index]).is_near(pieces[0].start.pascals / 1e5, 0.0005 + slack)
    expect -slack <= slowest - F64(leg.slowest) <= 0.01 + slack
    expect -slack <= F64(leg.fastest) - fastest <= 0.01 + slack
  }

  expect -slack * seconds <= F64(trip.duration.seconds()) - seconds <= 1.0 + slack * seconds
  expect -0.1 <= F64(trip.inflow) - liters_per_minute <= 1.1
}

test "a trip over any hills agrees with the gas model" (
  terrain: Terrain,
  heavy: Digit,
  warm: Digit,
  rough: Digit,
  fast: Digit,
  high: Digit,
) {
  expect_modeled_trip(terrain, heavy, warm, rough, fast, high)
}

// These lines lose about half their pressure, which is where the model's pieces matter most.
test "so does a trip up the longest and narrowest climbs" {
  (first, rest) = (each(3, 9), each(7, 9))
  terrain = [first, rest, rest, rest].map(slope => Stretch { length: 9, width: 0, slope })
  expect_modeled_trip(terrain, heavy: 9, warm: each(0, 9), rough: 9, fast: 9, high: 0)
}

// A trip that comes out too short would miss a change in pressure just before the pig is in.
test "a long slope takes as long in one segment as in a hundred" {
  end = each(-1500, 1500)
  whole = [pipe(100_000, 400.0, 0, Elevation(end))]
  cut = List.filled_by(
    100,
    at => pipe(1000, 400.0, Elevation(end / 100 * at), Elevation(end / 100 * (at + 1))),
  )
  state = State { rate: 250_000, line_pressure: 100 }
  in_one = travel(line_of(copy whole, 1, 20), real_gas, state).duration
  in_many = travel(line_of(cut, 1, 20), real_gas, state).duration
  expect -2s <= in_one - in_many <= 2s
}

// The gas is any that a study may have, and the segment rises or falls by up to 2,700 m. The pig
// sets off at about 2 m/s, and the few trips that can't be made have no time to compare.
test "a trip takes as long as in the gas model, for any gas on any slope" (
  carrier: Gas,
  slope: Digit,
) {
  rise = 30 * slope - 135
  cut = List.filled_by(
    20,
    at => pipe(1500, 1000.0, Elevation(rise * at), Elevation(rise * (at + 1))),
  )
  uncut = line_of([pipe(30_000, 1000.0, 0, Elevation(rise * 20))], 0.01, 100)
  rate = Rate(whole((1.6 / carrier.flow(1, 100e5)).round()))
  trip = travel(uncut, carrier, State { rate, line_pressure: 100 }) catch _ { return }
  marched = gas_model.march(line_of(cut), carrier, rate, 100.0)
  seconds = marched.sum(pieces => pieces.sum(piece => piece.seconds))
  slack = 1e-5 * seconds
  expect -slack <= trip.duration.float_seconds() - seconds <= 1.0 + slack
}

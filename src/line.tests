import ./samples { pipe }

fn line_of(segments: Segments) -> Line {
  Line { min_pig_speed_m_s: 1, max_pig_speed_m_s: 5, segments }
}

test "a segment's volume and slope" {
  expect pipe(1000, 200.0).volume_l().is_near(31_415.93, 0.01)
  expect pipe(100, 200.0, 10, 60).angle().to_degrees().is_near(30.0, 1e-9)
  expect pipe(30.1, 200.0, 10.05, -20.05).angle().to_degrees().is_near(-90.0, 1e-9)
}

test "segments have to meet at the same height" {
  expect line_of([pipe(100, 200.0, 0, 5), pipe(100, 200.0, 5, 2)]).find_gap() is none
  expect line_of([pipe(100, 200.0, 0, 5), pipe(100, 200.0, 4, 2)]).find_gap() == 1
}

test "a line's volume is rounded down once, and not for each segment" {
  expect line_of([pipe(1000, 200.0), pipe(1000, 200.0)]).volume_l() == 62_831
}

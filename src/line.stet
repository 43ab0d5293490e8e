// The pipeline: its segments, and how fast a pig may run in it. The ranges here are far wider than
// any real line's. They keep the arithmetic finite, and catch some numbers given in the wrong unit.
import json { Json }
import math { pi }
import ./liquid { Liters }

pub type Meters = Decimal(3)
pub type Length = Meters where 0.001 <= it <= 2_000_000
pub type Elevation = Meters where -12_000 <= it <= 12_000
pub type Diameter = F64 where 10.0 <= it <= 5000.0, "must be 10 to 5000"
pub type Name = Text where not it.is_blank(), "can't be blank"

// Meters per second.
pub type Speed = Decimal(2)
pub type SpeedBound = Speed where 0.01 <= it <= 100

pub data Segment {
  name: Name,
  length_m: Length,
  diameter_mm: Diameter,
  start_elevation_m: Elevation,
  end_elevation_m: Elevation,
}
  where -length_m <= end_elevation_m - start_elevation_m <= length_m,
    "can't rise or fall by more than its length"

pub Segment is Json

// From the launcher to the catcher.
pub type Segments = List<Segment> where it.size > 0, "needs at least one segment"

pub data Line { min_pig_speed_m_s: SpeedBound, max_pig_speed_m_s: SpeedBound, segments: Segments }
  where min_pig_speed_m_s <= max_pig_speed_m_s, "min_pig_speed_m_s is above max_pig_speed_m_s"

pub Line is Json

// Returns the index of the first segment that doesn't start at the height where the one before
// ends.
pub fn Line.find_gap(self) -> Int? {
  for index in 1..@segments.size {
    if @segments[index].start_elevation_m != @segments[index - 1].end_elevation_m { return index }
  }

  none
}

// The whole liters that the pipe has room for, rounded down.
pub fn Line.volume_l(self) -> Liters {
  @segments.sum(segment => segment.volume_l()).floor().to_int(low: 0)
    else panic("the ranges keep a volume finite, and above 0")
}

pub fn Segment.diameter_m(self) -> F64 { @diameter_mm / 1000.0 }

pub fn Segment.area_m2(self) -> F64 { pi * @diameter_m() * @diameter_m() / 4.0 }

pub fn Segment.volume_l(self) -> F64 { @area_m2() * F64(@length_m) * 1000.0 }

pub fn Segment.rise_m(self) -> F64 { F64(@end_elevation_m - @start_elevation_m) }

// The slope in radians, which is positive uphill.
pub fn Segment.angle(self) -> F64 { (@rise_m() / F64(@length_m)).asin() }

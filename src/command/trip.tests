// Which plans are tried, the pressures that their pigs meet and what they sweep up.
import server/scenarios
import ../main { expect_report }
import ../study_file { StudyFile, jan }

test "a speed on a bound is allowed, and a window ends at its last whole step" with scenarios {
  study = StudyFile {
    pig_speeds: (3.81, 4.31),
    launches: ("2027-01-11T06:00:00-05:30", "2027-01-11T13:29:00Z", 60),
    gas_rates: (129_000, 131_999, 1000),
  }

  report = """
    Accepted 2 of 6 plans, best first. Volumes are in liters.
    Rank  Launch                       Sm3/h    Pig m/s   Trip     Oil   Water  Condensate     Slug  Drained  Spare
       1  2027-01-11T06:00:00-05:30  130,000  3.81-4.31  1h45m  12,994  34,651     108,282  155,927   13,304  7,377
       2  2027-01-11T07:00:00-05:30  130,000  3.81-4.31  1h45m  12,994  34,651     108,282  155,927   13,304  7,377

    Rejected 4:
    2027-01-11T06:00:00-05:30 at 129,000 Sm3/h not tried: pig too slow (3.78 < 3.81 m/s) in segment 1 (riser), with 66 bar at the launcher
    2027-01-11T07:00:00-05:30 at 129,000 Sm3/h not tried: pig too slow (3.78 < 3.81 m/s) in segment 1 (riser), with 66 bar at the launcher
    2027-01-11T06:00:00-05:30 at 131,000 Sm3/h not tried: pig too fast (4.35 > 4.31 m/s) in segment 4 (landfall), with 66 bar at the launcher
    2027-01-11T07:00:00-05:30 at 131,000 Sm3/h not tried: pig too fast (4.35 > 4.31 m/s) in segment 4 (landfall), with 66 bar at the launcher

    Segment holdups: 4 computed, 4 reused.
    """
  expect_report(study, 0, report)
}

test "a pressure counts if it begins by the time that the pig is in" with scenarios {
  study = StudyFile {
    pressures: [(jan(11, "00:00"), 66), ("2027-01-11T07:45:04+01:00", 78)],
    settle_min: 0,
    launches: (jan(11, "06:00"), jan(11, "06:01"), 1),
  }

  report = """
    Accepted 1 of 2 plans, best first. Volumes are in liters.
    Rank  Launch                       Sm3/h    Pig m/s   Trip     Oil   Water  Condensate     Slug  Drained  Spare
       1  2027-01-11T06:00:00+01:00  130,000  3.81-4.31  1h45m  12,994  34,651     108,282  155,927   13,304  7,377

    Rejected 1:
    2027-01-11T06:01:00+01:00 at 130,000 Sm3/h floods the catcher by 9,307 L: slug 174,167 L > 150,000 L free + 14,860 L drained

    Segment holdups: 8 computed, 4 reused.
    """
  expect_report(study, 0, report)
}

test "the slug jumps where the flow pattern changes" with scenarios {
  study = StudyFile {
    pig_speeds: (1.0, 8.0),
    segments: """
      [\{"name": "spur", "length_m": 3000, "diameter_mm": 100,
        "start_elevation_m": 0, "end_elevation_m": 60}]
      """,
    liquids: `{"water": {"m3_per_million_sm3": 2, "density_kg_m3": 1000}, "surface_tension_mn_m": 50}`,
    free_volume_l: 150,
    drain_l_per_min: 20,
    pressures: [(jan(11, "00:00"), 40)],
    launches: ("2027-01-11T06:00:00Z", "2027-01-11T06:00:00Z", 60),
    gas_rates: (5836, 5837, 1),
  }

  report = """
    Accepted 1 of 2 plans, best first. Volumes are in liters.
    Rank  Launch                Sm3/h    Pig m/s   Trip  Oil  Water  Condensate  Slug  Drained  Spare
       1  2027-01-11T06:00:00Z  5,837  4.34-4.53  0h12m    0     96           0    96        0     54

    Rejected 1:
    2027-01-11T06:00:00Z at 5,836 Sm3/h floods the catcher by 84 L: slug 236 L > 150 L free + 2 L drained

    Segment holdups: 2 computed, 0 reused.
    """
  expect_report(study, 0, report)
}

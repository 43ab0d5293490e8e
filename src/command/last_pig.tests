// When a pig may follow the last one, and the refill that it finds.
import server/scenarios
import ../main { expect_refusal, expect_report }
import ../study_file { LastPig, StudyFile, fall_at_ten, jan }

test "rates that start after the last pig are refused" with scenarios {
  study = StudyFile {
    running_rates: [(jan(12, "07:00"), 130_000)],
    last_pig: LastPig { launched: jan(12, "06:00"), cleared: jan(12, "09:00"), left_l: 0 },
    launches: (jan(13, "06:00"), jan(13, "06:00"), 60),
  }

  expect_refusal(study, "history")
}

test "a last pig that isn't cleared comes before any other reason, in the launches' offset"
    with scenarios {
  study = StudyFile {
    running_rates: [(jan(11, "00:00"), 900_000)],
    last_pig: LastPig { launched: jan(11, "01:00"), cleared: "2027-01-11T03:30:00Z", left_l: 0 },
    launches: (jan(11, "04:29"), jan(11, "04:30"), 1),
    gas_rates: (130_000, 160_000, 30_000),
  }

  report = """
    Accepted 0 of 4 plans.

    Rejected 4:
    2027-01-11T04:29:00+01:00 at 130,000 Sm3/h not tried: the last pig isn't cleared until 2027-01-11T04:30:00+01:00
    2027-01-11T04:30:00+01:00 at 130,000 Sm3/h not tried: pressure falls below one atmosphere in segment 2 (seabed), with 66 bar at the launcher, running at 900,000 Sm3/h
    2027-01-11T04:29:00+01:00 at 160,000 Sm3/h not tried: the last pig isn't cleared until 2027-01-11T04:30:00+01:00
    2027-01-11T04:30:00+01:00 at 160,000 Sm3/h not tried: pig too fast (5.15 > 5.00 m/s) in segment 3 (shelf), with 66 bar at the launcher

    Segment holdups: 0 computed, 0 reused.
    """
  expect_report(study, 1, report)
}

test "a pig may go as soon as the last is cleared, and sweeps what has entered since"
    with scenarios {
  study = StudyFile {
    running_rates: [(jan(11, "00:00"), 130_000)],
    last_pig: LastPig { launched: jan(11, "00:00"), cleared: jan(11, "10:00"), left_l: 0 },
    launches: (jan(11, "09:59"), jan(11, "10:01"), 1),
    gas_rates: (130_000, 160_000, 30_000),
  }

  report = """
    Accepted 2 of 6 plans, best first. Volumes are in liters.
    Rank  Launch                       Sm3/h    Pig m/s   Trip    Oil   Water  Condensate    Slug  Drained    Spare
       1  2027-01-11T10:00:00+01:00  130,000  3.81-4.31  1h45m  3,900  10,400      32,500  46,800    3,993  107,193
       2  2027-01-11T10:01:00+01:00  130,000  3.81-4.31  1h45m  3,907  10,418      32,555  46,880    4,000  107,120
    Latest accepted launch: 2027-01-11T10:01:00+01:00 at 130,000 Sm3/h, with 107,120 L spare.

    Rejected 4:
    2027-01-11T09:59:00+01:00 at 130,000 Sm3/h not tried: the last pig isn't cleared until 2027-01-11T10:00:00+01:00
    2027-01-11T09:59:00+01:00 at 160,000 Sm3/h not tried: the last pig isn't cleared until 2027-01-11T10:00:00+01:00
    2027-01-11T10:00:00+01:00 at 160,000 Sm3/h not tried: pig too fast (5.15 > 5.00 m/s) in segment 3 (shelf), with 66 bar at the launcher
    2027-01-11T10:01:00+01:00 at 160,000 Sm3/h not tried: pig too fast (5.15 > 5.00 m/s) in segment 3 (shelf), with 66 bar at the launcher

    Segment holdups: 4 computed, 4 reused.
    """
  expect_report(study, 0, report)
}

test "the slug grows from the last pig until the line is full" with scenarios {
  study = StudyFile {
    pressures: fall_at_ten,
    settle_min: 2160,
    running_rates: [(jan(10, "00:00"), 130_000), (jan(11, "18:00"), 100_000)],
    last_pig: LastPig { launched: jan(11, "01:00"), cleared: "2027-01-11T03:30:00Z", left_l: 5000 },
    launches: (jan(11, "03:00"), jan(13, "03:00"), 720),
    gas_rates: (70_000, 130_000, 30_000),
  }

  report = """
    Accepted 12 of 15 plans, best first. Volumes are in liters.
    Rank  Launch                       Sm3/h    Pig m/s   Trip     Oil   Water  Condensate     Slug  Drained   Spare
       1  2027-01-11T15:00:00+01:00   70,000  2.05-2.23  3h18m   5,877  15,672      48,973   70,522   11,655  91,133
       2  2027-01-11T15:00:00+01:00  100,000  2.93-3.24  2h17m   5,877  15,672      48,973   70,522    8,017  87,495
       3  2027-01-11T15:00:00+01:00  130,000  3.81-4.31  1h45m   5,877  15,672      48,973   70,522    6,017  85,495
       4  2027-01-12T03:00:00+01:00   70,000  2.05-2.23  3h18m   9,747  25,992      81,223  116,962   19,331  52,369
       5  2027-01-12T03:00:00+01:00  100,000  2.93-3.24  2h17m   9,747  25,992      81,223  116,962   13,297  46,335
       6  2027-01-12T03:00:00+01:00  130,000  3.81-4.31  1h45m   9,747  25,992      81,223  116,962    9,979  43,017
       7  2027-01-12T15:00:00+01:00   70,000  2.05-2.23  3h18m  13,347  35,592     111,223  160,162   26,471  16,309
       8  2027-01-13T03:00:00+01:00   70,000  2.05-2.23  3h18m  13,650  36,398     113,744  163,792   27,071  13,279
       9  2027-01-12T15:00:00+01:00  100,000  2.93-3.24  2h17m  13,347  35,592     111,223  160,162   18,209   8,047
      10  2027-01-13T03:00:00+01:00  100,000  2.93-3.24  2h17m  13,650  36,398     113,744  163,792   18,622   4,830
      11  2027-01-12T15:00:00+01:00  130,000  3.81-4.31  1h45m  13,347  35,592     111,223  160,162   13,665   3,503
      12  2027-01-13T03:00:00+01:00  130,000  3.81-4.31  1h45m  13,650  36,398     113,744  163,792   13,975     183
    Latest accepted launch: 2027-01-13T03:00:00+01:00 at 70,000 Sm3/h, with 13,279 L spare.

    Rejected 3:
    2027-01-11T03:00:00+01:00 at 70,000 Sm3/h not tried: the last pig isn't cleared until 2027-01-11T04:30:00+01:00
    2027-01-11T03:00:00+01:00 at 100,000 Sm3/h not tried: the last pig isn't cleared until 2027-01-11T04:30:00+01:00
    2027-01-11T03:00:00+01:00 at 130,000 Sm3/h not tried: the last pig isn't cleared until 2027-01-11T04:30:00+01:00

    Segment holdups: 12 computed, 108 reused.
    """
  expect_report(study, 0, report)
}

test "dry gas makes no slug, whatever the last pig left" with scenarios {
  study = StudyFile {
    liquids: `{"surface_tension_mn_m": 15}`,
    running_rates: [(jan(11, "00:00"), 100_000)],
    last_pig: LastPig { launched: jan(11, "01:00"), cleared: jan(11, "04:00"), left_l: 5000 },
    launches: (jan(11, "06:00"), jan(11, "07:00"), 60),
    gas_rates: (100_000, 130_000, 30_000),
  }

  report = """
    Accepted 4 of 4 plans, best first. Volumes are in liters.
    Rank  Launch                       Sm3/h    Pig m/s   Trip  Oil  Water  Condensate  Slug  Drained    Spare
       1  2027-01-11T06:00:00+01:00  100,000  2.93-3.24  2h17m    0      0           0     0        0  150,000
       2  2027-01-11T06:00:00+01:00  130,000  3.81-4.31  1h45m    0      0           0     0        0  150,000
       3  2027-01-11T07:00:00+01:00  100,000  2.93-3.24  2h17m    0      0           0     0        0  150,000
       4  2027-01-11T07:00:00+01:00  130,000  3.81-4.31  1h45m    0      0           0     0        0  150,000
    Latest accepted launch: 2027-01-11T07:00:00+01:00 at 100,000 Sm3/h, with 150,000 L spare.

    Segment holdups: 4 computed, 12 reused.
    """
  expect_report(study, 0, report)
}

// Which earlier pressures count toward a plan, with no history.
import server/scenarios
import ../main { expect_refusal, expect_report }
import ../study_file { StudyFile, fall_at_ten, jan }

test "one pressure needs no settling time" with scenarios {
  study = StudyFile {
    pressures: [(jan(11, "00:00"), 66)],
    settle_min: none,
    launches: (jan(11, "12:00"), jan(11, "12:00"), 60),
  }

  report = """
    Accepted 1 of 1 plan, best first. Volumes are in liters.
    Rank  Launch                       Sm3/h    Pig m/s   Trip     Oil   Water  Condensate     Slug  Drained  Spare
       1  2027-01-11T12:00:00+01:00  130,000  3.81-4.31  1h45m  12,994  34,651     108,282  155,927   13,304  7,377

    Segment holdups: 4 computed, 0 reused.
    """
  expect_report(study, 0, report)
}

test "several pressures with no settling time are refused" with scenarios {
  study = StudyFile {
    pressures: fall_at_ten,
    settle_min: none,
    launches: (jan(11, "12:00"), jan(11, "12:00"), 60),
  }

  expect_refusal(study, "settle_min")
}

test "a launch as the pressure falls floods like one a minute before" with scenarios {
  study = StudyFile {
    pressures: fall_at_ten,
    settle_min: 2160,
    launches: (jan(11, "09:59"), jan(11, "10:00"), 1),
  }

  report = """
    Accepted 0 of 2 plans.

    Rejected 2:
    2027-01-11T09:59:00+01:00 at 130,000 Sm3/h floods the catcher by 9,307 L: slug 174,167 L > 150,000 L free + 14,860 L drained
    2027-01-11T10:00:00+01:00 at 130,000 Sm3/h floods the catcher by 9,307 L: slug 174,167 L > 150,000 L free + 14,860 L drained

    Segment holdups: 8 computed, 8 reused.
    """
  expect_report(study, 1, report)
}

test "a pressure that ended exactly the settling time ago doesn't count" with scenarios {
  study = StudyFile {
    pressures: fall_at_ten,
    settle_min: 120,
    launches: (jan(11, "11:59"), jan(11, "12:00"), 1),
  }

  report = """
    Accepted 1 of 2 plans, best first. Volumes are in liters.
    Rank  Launch                       Sm3/h    Pig m/s   Trip     Oil   Water  Condensate     Slug  Drained  Spare
       1  2027-01-11T12:00:00+01:00  130,000  3.81-4.31  1h45m  12,994  34,651     108,282  155,927   13,304  7,377

    Rejected 1:
    2027-01-11T11:59:00+01:00 at 130,000 Sm3/h floods the catcher by 9,307 L: slug 174,167 L > 150,000 L free + 14,860 L drained

    Segment holdups: 8 computed, 4 reused.
    """
  expect_report(study, 0, report)
}

test "with no settling time, a pressure stops counting as it ends" with scenarios {
  study = StudyFile {
    pressures: fall_at_ten,
    settle_min: 0,
    launches: (jan(11, "09:59"), jan(11, "10:00"), 1),
  }

  report = """
    Accepted 1 of 2 plans, best first. Volumes are in liters.
    Rank  Launch                       Sm3/h    Pig m/s   Trip     Oil   Water  Condensate     Slug  Drained  Spare
       1  2027-01-11T10:00:00+01:00  130,000  3.81-4.31  1h45m  12,994  34,651     108,282  155,927   13,304  7,377

    Rejected 1:
    2027-01-11T09:59:00+01:00 at 130,000 Sm3/h floods the catcher by 9,307 L: slug 174,167 L > 150,000 L free + 14,860 L drained

    Segment holdups: 8 computed, 4 reused.
    """
  expect_report(study, 0, report)
}

test "with no settling time, a morning's plans are judged by their own trips alone" with scenarios {
  study = StudyFile {
    pressures: fall_at_ten,
    settle_min: 0,
    launches: (jan(11, "06:00"), jan(11, "12:00"), 180),
    gas_rates: (70_000, 160_000, 30_000),
  }

  report = """
    Accepted 3 of 12 plans, best first. Volumes are in liters.
    Rank  Launch                       Sm3/h    Pig m/s   Trip     Oil   Water  Condensate     Slug  Drained  Spare
       1  2027-01-11T12:00:00+01:00  130,000  3.81-4.31  1h45m  12,994  34,651     108,282  155,927   13,304  7,377
       2  2027-01-11T12:00:00+01:00  100,000  2.93-3.24  2h17m  13,650  36,398     113,744  163,792   18,622  4,830
       3  2027-01-11T12:00:00+01:00   70,000  2.05-2.23  3h18m  14,537  38,765     121,138  174,440   28,831  4,391

    Rejected 9:
    2027-01-11T06:00:00+01:00 at 70,000 Sm3/h not tried: pig too slow (1.73 < 2.00 m/s) in segment 1 (riser), with 78 bar at the launcher
    2027-01-11T09:00:00+01:00 at 70,000 Sm3/h not tried: pig too slow (1.73 < 2.00 m/s) in segment 1 (riser), with 78 bar at the launcher
    2027-01-11T06:00:00+01:00 at 100,000 Sm3/h floods the catcher by 7,752 L: slug 182,516 L > 150,000 L free + 24,764 L drained
    2027-01-11T09:00:00+01:00 at 100,000 Sm3/h floods the catcher by 11,766 L: slug 182,516 L > 150,000 L free + 20,750 L drained
    2027-01-11T06:00:00+01:00 at 130,000 Sm3/h floods the catcher by 6,298 L: slug 174,167 L > 150,000 L free + 17,869 L drained
    2027-01-11T09:00:00+01:00 at 130,000 Sm3/h floods the catcher by 9,307 L: slug 174,167 L > 150,000 L free + 14,860 L drained
    2027-01-11T06:00:00+01:00 at 160,000 Sm3/h floods the catcher by 3,819 L: slug 167,467 L > 150,000 L free + 13,648 L drained
    2027-01-11T09:00:00+01:00 at 160,000 Sm3/h not tried: pig too fast (5.15 > 5.00 m/s) in segment 3 (shelf), with 66 bar at the launcher
    2027-01-11T12:00:00+01:00 at 160,000 Sm3/h not tried: pig too fast (5.15 > 5.00 m/s) in segment 3 (shelf), with 66 bar at the launcher

    Segment holdups: 24 computed, 16 reused.
    """
  expect_report(study, 0, report)
}

test "the slug is the largest of all the earlier pressures" with scenarios {
  study = StudyFile {
    free_volume_l: 170_000,
    pressures: [
      (jan(11, "00:00"), 60),
      (jan(11, "02:00"), 85),
      (jan(11, "03:00"), 58),
      (jan(11, "05:00"), 74),
      (jan(11, "07:00"), 66),
    ],
    settle_min: 360,
    launches: (jan(11, "08:00"), jan(11, "14:00"), 120),
  }

  report = """
    Accepted 4 of 4 plans, best first. Volumes are in liters.
    Rank  Launch                       Sm3/h    Pig m/s   Trip     Oil   Water  Condensate     Slug  Drained   Spare
       1  2027-01-11T14:00:00+01:00  130,000  3.81-4.31  1h45m  12,994  34,651     108,282  155,927   13,304  27,377
       2  2027-01-11T10:00:00+01:00  130,000  3.81-4.31  1h45m  14,027  37,405     116,889  168,321   14,361  16,040
       3  2027-01-11T12:00:00+01:00  130,000  3.81-4.31  1h45m  14,027  37,405     116,889  168,321   14,361  16,040
       4  2027-01-11T08:00:00+01:00  130,000  3.81-4.31  1h45m  15,350  40,933     127,915  184,198   15,716   1,518

    Segment holdups: 16 computed, 24 reused.
    """
  expect_report(study, 0, report)
}

test "an earlier pressure counts though a pig would have been too slow at it" with scenarios {
  study = StudyFile {
    free_volume_l: 175_000,
    pressures: fall_at_ten,
    settle_min: 600,
    launches: (jan(11, "12:00"), jan(11, "12:00"), 60),
    gas_rates: (70_000, 70_000, 1000),
  }

  report = """
    Accepted 1 of 1 plan, best first. Volumes are in liters.
    Rank  Launch                      Sm3/h    Pig m/s   Trip     Oil   Water  Condensate     Slug  Drained   Spare
       1  2027-01-11T12:00:00+01:00  70,000  2.05-2.23  3h18m  16,190  43,173     134,913  194,276   32,109  12,833

    Segment holdups: 8 computed, 0 reused.
    """
  expect_report(study, 0, report)
}

test "an earlier pressure that gives out stops a plan, unless its pig's trip does first"
    with scenarios {
  study = StudyFile {
    pressures: [(jan(11, "00:00"), 66), (jan(11, "06:00"), 8), (jan(11, "08:00"), 66)],
    settle_min: 240,
    launches: (jan(11, "10:00"), jan(11, "14:00"), 240),
    gas_rates: (130_000, 160_000, 30_000),
  }

  report = """
    Accepted 1 of 4 plans, best first. Volumes are in liters.
    Rank  Launch                       Sm3/h    Pig m/s   Trip     Oil   Water  Condensate     Slug  Drained  Spare
       1  2027-01-11T14:00:00+01:00  130,000  3.81-4.31  1h45m  12,994  34,651     108,282  155,927   13,304  7,377

    Rejected 3:
    2027-01-11T10:00:00+01:00 at 130,000 Sm3/h not tried: pressure falls below one atmosphere in segment 2 (seabed), with 8 bar at the launcher
    2027-01-11T10:00:00+01:00 at 160,000 Sm3/h not tried: pig too fast (5.15 > 5.00 m/s) in segment 3 (shelf), with 66 bar at the launcher
    2027-01-11T14:00:00+01:00 at 160,000 Sm3/h not tried: pig too fast (5.15 > 5.00 m/s) in segment 3 (shelf), with 66 bar at the launcher

    Segment holdups: 4 computed, 0 reused.
    """
  expect_report(study, 0, report)
}

test "each entry of a by-the-minute forecast counts, though most repeat a pressure" with scenarios {
  // They begin at 05:45.
  pressures = List.filled_by(30, index => {
    minute = 345 + index
    (jan(13, "0{minute / 60}:{(minute % 60).zero_pad(2)}"), if index % 3 == 2 { 67 } else { 66 })
  })

  study = StudyFile {
    pressures,
    settle_min: 10,
    launches: (jan(13, "06:00"), jan(13, "06:00"), 1440),
    gas_rates: (70_000, 160_000, 30_000),
  }

  report = """
    Accepted 3 of 4 plans, best first. Volumes are in liters.
    Rank  Launch                       Sm3/h    Pig m/s   Trip     Oil   Water  Condensate     Slug  Drained  Spare
       1  2027-01-13T06:00:00+01:00  130,000  3.76-4.31  1h46m  13,122  34,992     109,348  157,462   13,435  5,973
       2  2027-01-13T06:00:00+01:00  100,000  2.89-3.24  2h20m  13,783  36,754     114,854  165,391   18,803  3,412
       3  2027-01-13T06:00:00+01:00   70,000  2.02-2.23  3h21m  14,679  39,142     122,318  176,139   29,111  2,972

    Rejected 1:
    2027-01-13T06:00:00+01:00 at 160,000 Sm3/h not tried: pig too fast (5.15 > 5.00 m/s) in segment 3 (shelf), with 66 bar at the launcher

    Segment holdups: 24 computed, 276 reused.
    """
  expect_report(study, 0, report)
}

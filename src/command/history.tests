// Which of a history's states count toward a plan, and how a shut-in is given.
import server/scenarios
import ../main { expect_refusal, expect_report, run_on, with_tool }
import ../study_file { StudyFile, fall_at_ten, jan }

test "several running rates with no settling time are refused" with scenarios {
  study = StudyFile {
    settle_min: none,
    running_rates: [(jan(11, "00:00"), 70_000), (jan(12, "00:00"), 130_000)],
    launches: (jan(13, "06:00"), jan(13, "06:00"), 60),
  }

  expect_refusal(study, "settle_min")
}

test "every plan sweeps up what the line gathered at its running rate" with scenarios {
  study = StudyFile {
    running_rates: [(jan(11, "00:00"), 70_000)],
    launches: (jan(13, "06:00"), jan(13, "06:00"), 60),
    gas_rates: (70_000, 160_000, 30_000),
  }

  report = """
    Accepted 1 of 4 plans, best first. Volumes are in liters.
    Rank  Launch                      Sm3/h    Pig m/s   Trip     Oil   Water  Condensate     Slug  Drained  Spare
       1  2027-01-13T06:00:00+01:00  70,000  2.05-2.23  3h18m  14,537  38,765     121,138  174,440   28,831  4,391

    Rejected 3:
    2027-01-13T06:00:00+01:00 at 100,000 Sm3/h floods the catcher by 4,608 L: slug 174,440 L > 150,000 L free + 19,832 L drained
    2027-01-13T06:00:00+01:00 at 130,000 Sm3/h floods the catcher by 9,557 L: slug 174,440 L > 150,000 L free + 14,883 L drained
    2027-01-13T06:00:00+01:00 at 160,000 Sm3/h not tried: pig too fast (5.15 > 5.00 m/s) in segment 3 (shelf), with 66 bar at the launcher

    Segment holdups: 4 computed, 8 reused.
    """
  expect_report(study, 0, report)
}

test "a running rate counts from when it begins until it has settled" with scenarios {
  study = StudyFile {
    settle_min: 2160,
    running_rates: [
      (jan(10, "00:00"), 40_000),
      (jan(11, "10:00"), 130_000),
      (jan(12, "22:01"), 100_000),
    ],
    launches: (jan(12, "21:59"), jan(12, "22:01"), 1),
    gas_rates: (70_000, 130_000, 60_000),
  }

  report = """
    Accepted 4 of 6 plans, best first. Volumes are in liters.
    Rank  Launch                       Sm3/h    Pig m/s   Trip     Oil   Water  Condensate     Slug  Drained   Spare
       1  2027-01-12T22:00:00+01:00   70,000  2.05-2.23  3h18m  12,994  34,651     108,282  155,927   25,771  19,844
       2  2027-01-12T22:01:00+01:00   70,000  2.05-2.23  3h18m  13,650  36,398     113,744  163,792   27,071  13,279
       3  2027-01-12T22:00:00+01:00  130,000  3.81-4.31  1h45m  12,994  34,651     108,282  155,927   13,304   7,377
       4  2027-01-12T22:01:00+01:00  130,000  3.81-4.31  1h45m  13,650  36,398     113,744  163,792   13,975     183

    Rejected 2:
    2027-01-12T21:59:00+01:00 at 70,000 Sm3/h floods the catcher by 10,507 L: slug 192,287 L > 150,000 L free + 31,780 L drained
    2027-01-12T21:59:00+01:00 at 130,000 Sm3/h floods the catcher by 25,881 L: slug 192,287 L > 150,000 L free + 16,406 L drained

    Segment holdups: 12 computed, 28 reused.
    """
  expect_report(study, 0, report)
}

test "a rate and a pressure count together only if they were in force together" with scenarios {
  study = StudyFile {
    pressures: fall_at_ten,
    settle_min: 2160,
    running_rates: [
      (jan(10, "00:00"), 150_000),
      (jan(10, "18:00"), 160_000),
      (jan(11, "10:00"), 70_000),
    ],
    launches: (jan(11, "09:00"), jan(11, "11:00"), 60),
    gas_rates: (100_000, 100_000, 1),
  }

  report = """
    Accepted 0 of 3 plans.

    Rejected 3:
    2027-01-11T09:00:00+01:00 at 100,000 Sm3/h floods the catcher by 345 L: slug 169,630 L > 150,000 L free + 19,285 L drained
    2027-01-11T10:00:00+01:00 at 100,000 Sm3/h floods the catcher by 4,608 L: slug 174,440 L > 150,000 L free + 19,832 L drained
    2027-01-11T11:00:00+01:00 at 100,000 Sm3/h floods the catcher by 4,608 L: slug 174,440 L > 150,000 L free + 19,832 L drained

    Segment holdups: 12 computed, 20 reused.
    """
  expect_report(study, 1, report)
}

test "a state that gives out stops a plan, unless its pig's trip does first" with scenarios {
  study = StudyFile {
    pressures: [(jan(11, "00:00"), 20), (jan(11, "02:00"), 25), (jan(11, "04:00"), 66)],
    settle_min: 180,
    running_rates: [(jan(11, "00:00"), 140_000)],
    launches: (jan(11, "04:00"), jan(11, "07:00"), 90),
    gas_rates: (130_000, 160_000, 30_000),
  }

  report = """
    Accepted 2 of 6 plans, best first. Volumes are in liters.
    Rank  Launch                       Sm3/h    Pig m/s   Trip     Oil   Water  Condensate     Slug  Drained  Spare
       1  2027-01-11T05:30:00+01:00  130,000  3.81-4.31  1h45m  12,803  34,142     106,691  153,636   13,108  9,472
       2  2027-01-11T07:00:00+01:00  130,000  3.81-4.31  1h45m  12,803  34,142     106,691  153,636   13,108  9,472

    Rejected 4:
    2027-01-11T04:00:00+01:00 at 130,000 Sm3/h not tried: pressure falls below one atmosphere in segment 3 (shelf), with 20 bar at the launcher, running at 140,000 Sm3/h
    2027-01-11T04:00:00+01:00 at 160,000 Sm3/h not tried: pig too fast (5.15 > 5.00 m/s) in segment 3 (shelf), with 66 bar at the launcher
    2027-01-11T05:30:00+01:00 at 160,000 Sm3/h not tried: pig too fast (5.15 > 5.00 m/s) in segment 3 (shelf), with 66 bar at the launcher
    2027-01-11T07:00:00+01:00 at 160,000 Sm3/h not tried: pig too fast (5.15 > 5.00 m/s) in segment 3 (shelf), with 66 bar at the launcher

    Segment holdups: 8 computed, 4 reused.
    """
  expect_report(study, 0, report)
}

// The line runs at 70,000 Sm³/h, and at 130,000 for an hour before it's shut in at 01:00 on the
// 12th.
const at_shut_in = StudyFile {
  settle_min: 2160,
  running_rates: [(jan(11, "00:00"), 70_000), (jan(12, "00:00"), 130_000)],
  launches: (jan(12, "01:00"), jan(12, "01:00"), 1440),
}

test "a launch just as the line is shut in floods" with scenarios {
  with_tool(() => {
    expect run_on(at_shut_in).stdout.contains("floods the catcher by 9,557 L")
  })
}

// The shut-in lasts 47 hours, and is given as README.md advises.
test "a launch on restarting floods as one did at the shut-in" with scenarios {
  study = StudyFile {
    ..at_shut_in,
    settle_min: 2160 + 47 * 60,
    launches: (jan(14, "00:00"), jan(14, "00:00"), 1440),
  }

  report = """
    Accepted 0 of 1 plan.

    Rejected 1:
    2027-01-14T00:00:00+01:00 at 130,000 Sm3/h floods the catcher by 9,557 L: slug 174,440 L > 150,000 L free + 14,883 L drained

    Segment holdups: 8 computed, 0 reused.
    """
  expect_report(study, 1, report)
}

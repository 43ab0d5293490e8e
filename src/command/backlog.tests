// The liquid that's waiting in the catcher at a launch.
import server/scenarios
import ../main { expect_report }
import ../study_file { StudyFile, fall_at_ten, history_example, jan, offshore_example }

test "what comes in while the pumps are out takes up room, at each plan's own rate" with scenarios {
  study = StudyFile {
    ..offshore_example,
    free_volume_l: 175_000,
    drain_changes: [(jan(12, "06:00"), 0)],
  }

  report = """
    Accepted 4 of 12 plans, best first. Volumes are in liters.
    Rank  Launch                       Sm3/h    Pig m/s   Trip     Oil   Water  Condensate     Slug  Drained   Spare
       1  2027-01-11T06:00:00+01:00  160,000  3.97-4.51  1h40m  13,956  37,215     116,296  167,467   13,648  21,181
       2  2027-01-11T06:00:00+01:00  130,000  3.23-3.59  2h04m  14,514  38,704     120,949  174,167   17,869  18,702
       3  2027-01-11T06:00:00+01:00  100,000  2.48-2.71  2h43m  15,210  40,559     126,747  182,516   24,764  17,248
       4  2027-01-12T06:00:00+01:00  130,000  3.81-4.31  1h45m  14,514  38,704     120,949  174,167        0     833

    Rejected 8:
    2027-01-11T06:00:00+01:00 at 70,000 Sm3/h not tried: pig too slow (1.73 < 2.00 m/s) in segment 1 (riser), with 78 bar at the launcher
    2027-01-12T06:00:00+01:00 at 70,000 Sm3/h floods the catcher by 19,276 L: slug 194,276 L > 175,000 L free + 0 L drained, draining at 0 L/min
    2027-01-13T06:00:00+01:00 at 70,000 Sm3/h floods the catcher by 59,920 L: slug 174,440 L + 60,480 L backlog > 175,000 L free + 0 L drained, draining at 0 L/min
    2027-01-12T06:00:00+01:00 at 100,000 Sm3/h floods the catcher by 7,516 L: slug 182,516 L > 175,000 L free + 0 L drained, draining at 0 L/min
    2027-01-13T06:00:00+01:00 at 100,000 Sm3/h floods the catcher by 75,192 L: slug 163,792 L + 86,400 L backlog > 175,000 L free + 0 L drained, draining at 0 L/min
    2027-01-13T06:00:00+01:00 at 130,000 Sm3/h floods the catcher by 93,247 L: slug 155,927 L + 112,320 L backlog > 175,000 L free + 0 L drained, draining at 0 L/min
    2027-01-12T06:00:00+01:00 at 160,000 Sm3/h not tried: pig too fast (5.15 > 5.00 m/s) in segment 3 (shelf), with 66 bar at the launcher
    2027-01-13T06:00:00+01:00 at 160,000 Sm3/h not tried: pig too fast (5.15 > 5.00 m/s) in segment 3 (shelf), with 66 bar at the launcher

    Segment holdups: 28 computed, 20 reused.
    """
  expect_report(study, 0, report)
}

test "a launch during an outage counts on no draining" with scenarios {
  study = StudyFile {
    ..history_example,
    drain_changes: [(jan(12, "12:00"), 0), (jan(13, "00:00"), 2500)],
  }

  report = """
    Accepted 4 of 10 plans, best first. Volumes are in liters.
    Rank  Launch                       Sm3/h    Pig m/s   Trip    Oil   Water  Condensate     Slug  Drained   Spare
       1  2027-01-11T15:00:00+01:00   70,000  2.05-2.23  3h18m  5,877  15,672      48,973   70,522   11,655  76,133
       2  2027-01-11T15:00:00+01:00  130,000  3.81-4.31  1h45m  5,877  15,672      48,973   70,522    6,017  70,495
       3  2027-01-12T03:00:00+01:00   70,000  2.05-2.23  3h18m  9,747  25,992      81,223  116,962   19,331  37,369
       4  2027-01-12T03:00:00+01:00  130,000  3.81-4.31  1h45m  9,747  25,992      81,223  116,962    9,979  28,017
    Latest accepted launch: 2027-01-12T03:00:00+01:00 at 70,000 Sm3/h, with 37,369 L spare.

    Rejected 6:
    2027-01-11T03:00:00+01:00 at 70,000 Sm3/h not tried: the last pig isn't cleared until 2027-01-11T04:30:00+01:00
    2027-01-12T15:00:00+01:00 at 70,000 Sm3/h floods the catcher by 35,962 L: slug 160,162 L + 10,800 L backlog > 135,000 L free + 0 L drained, draining at 0 L/min
    2027-01-13T03:00:00+01:00 at 70,000 Sm3/h floods the catcher by 1,721 L: slug 163,792 L > 135,000 L free + 27,071 L drained
    2027-01-11T03:00:00+01:00 at 130,000 Sm3/h not tried: the last pig isn't cleared until 2027-01-11T04:30:00+01:00
    2027-01-12T15:00:00+01:00 at 130,000 Sm3/h floods the catcher by 35,962 L: slug 160,162 L + 10,800 L backlog > 135,000 L free + 0 L drained, draining at 0 L/min
    2027-01-13T03:00:00+01:00 at 130,000 Sm3/h floods the catcher by 14,817 L: slug 163,792 L > 135,000 L free + 13,975 L drained

    Segment holdups: 12 computed, 68 reused.
    """
  expect_report(study, 0, report)
}

test "pumps that are back before the slug arrives drain it, but not its backlog" with scenarios {
  study = StudyFile {
    ..history_example,
    drain_changes: [(jan(12, "02:00"), 0), (jan(12, "04:50"), 2500)],
    launches: (jan(12, "03:00"), jan(12, "03:00"), 720),
  }

  report = """
    Accepted 2 of 2 plans, best first. Volumes are in liters.
    Rank  Launch                       Sm3/h    Pig m/s   Trip    Oil   Water  Condensate     Slug  Backlog  Drained   Spare
       1  2027-01-12T03:00:00+01:00   70,000  2.05-2.23  3h18m  9,747  25,992      81,223  116,962    3,600   19,331  33,769
       2  2027-01-12T03:00:00+01:00  130,000  3.81-4.31  1h45m  9,747  25,992      81,223  116,962    3,600        0  14,438
    Latest accepted launch: 2027-01-12T03:00:00+01:00 at 70,000 Sm3/h, with 33,769 L spare.

    Segment holdups: 12 computed, 12 reused.
    """
  expect_report(study, 0, report)
}

test "a backlog follows the running rates and the drain rates, and stops at 0" with scenarios {
  study = StudyFile {
    ..history_example,
    drain_changes: [
      (jan(11, "12:00"), 100),
      ("2027-01-11T16:00:07+01:00", 20),
      (jan(12, "02:55"), 2500),
    ],
    launches: (jan(12, "02:55"), jan(12, "03:05"), 5),
    gas_rates: (70_000, 70_000, 60_000),
  }

  report = """
    Accepted 3 of 3 plans, best first. Volumes are in liters.
    Rank  Launch                      Sm3/h    Pig m/s   Trip    Oil   Water  Condensate     Slug  Backlog  Drained   Spare
       1  2027-01-12T03:05:00+01:00  70,000  2.05-2.23  3h18m  9,772  26,058      81,431  117,261    3,954   19,380  33,165
       2  2027-01-12T03:00:00+01:00  70,000  2.05-2.23  3h18m  9,747  25,992      81,223  116,962   16,154   19,331  21,215
       3  2027-01-12T02:55:00+01:00  70,000  2.05-2.23  3h18m  9,722  25,925      81,014  116,661   28,354   19,281   9,266
    Latest accepted launch: 2027-01-12T03:05:00+01:00 at 70,000 Sm3/h, with 33,165 L spare.

    Segment holdups: 12 computed, 24 reused.
    """
  expect_report(study, 0, report)
}

test "a backlog above the free volume floods, however fast the slug would drain" with scenarios {
  study = StudyFile {
    free_volume_l: 4680,
    drain_changes: [(jan(13, "05:00"), 0), (jan(13, "06:30"), 100_000)],
    pressures: fall_at_ten,
    settle_min: 2160,
    launches: (jan(13, "06:00"), jan(13, "06:01"), 1),
  }

  report = """
    Accepted 1 of 2 plans, best first. Volumes are in liters.
    Rank  Launch                       Sm3/h    Pig m/s   Trip     Oil   Water  Condensate     Slug  Backlog  Drained  Spare
       1  2027-01-13T06:00:00+01:00  130,000  3.81-4.31  1h45m  12,994  34,651     108,282  155,927    4,680  155,927      0

    Rejected 1:
    2027-01-13T06:01:00+01:00 at 130,000 Sm3/h floods the catcher by 78 L: slug 155,927 L + 4,758 L backlog > 4,680 L free + 155,927 L drained, draining at 100,000 L/min

    Segment holdups: 4 computed, 4 reused.
    """
  expect_report(study, 0, report)
}

test "a drain change may come before the window, or be above the usual rate" with scenarios {
  study = StudyFile {
    ..history_example,
    drain_changes: [(jan(1, "00:00"), 0), (jan(13, "00:00"), 5000)],
    launches: (jan(12, "15:00"), jan(13, "03:00"), 720),
  }

  report = """
    Accepted 0 of 4 plans.

    Rejected 4:
    2027-01-12T15:00:00+01:00 at 70,000 Sm3/h floods the catcher by 1,308,202 L: slug 160,162 L + 1,283,040 L backlog > 135,000 L free + 0 L drained, draining at 0 L/min
    2027-01-13T03:00:00+01:00 at 70,000 Sm3/h floods the catcher by 400,890 L: slug 163,792 L + 426,240 L backlog > 135,000 L free + 54,142 L drained, draining at 5,000 L/min
    2027-01-12T15:00:00+01:00 at 130,000 Sm3/h floods the catcher by 1,308,202 L: slug 160,162 L + 1,283,040 L backlog > 135,000 L free + 0 L drained, draining at 0 L/min
    2027-01-13T03:00:00+01:00 at 130,000 Sm3/h floods the catcher by 427,082 L: slug 163,792 L + 426,240 L backlog > 135,000 L free + 27,950 L drained, draining at 5,000 L/min

    Segment holdups: 12 computed, 28 reused.
    """
  expect_report(study, 1, report)
}

test "a backlog that overflowed the catcher isn't mentioned once it's cleared" with scenarios {
  study = StudyFile {
    drain_changes: [(jan(11, "00:00"), 0), (jan(13, "00:00"), 2500)],
    launches: (jan(13, "00:00"), jan(13, "02:00"), 60),
  }

  report = """
    Accepted 1 of 3 plans, best first. Volumes are in liters.
    Rank  Launch                       Sm3/h    Pig m/s   Trip     Oil   Water  Condensate     Slug  Drained  Spare
       1  2027-01-13T02:00:00+01:00  130,000  3.81-4.31  1h45m  12,994  34,651     108,282  155,927   13,304  7,377

    Rejected 2:
    2027-01-13T00:00:00+01:00 at 130,000 Sm3/h floods the catcher by 217,263 L: slug 155,927 L + 224,640 L backlog > 150,000 L free + 13,304 L drained
    2027-01-13T01:00:00+01:00 at 130,000 Sm3/h floods the catcher by 71,943 L: slug 155,927 L + 79,320 L backlog > 150,000 L free + 13,304 L drained

    Segment holdups: 4 computed, 8 reused.
    """
  expect_report(study, 0, report)
}

// Which drain rate a plan is judged at.
import server/scenarios { CommandResult }
import ../main { expect_refusal, expect_report, run_on, with_tool }
import ../study_file { StudyFile, Time, fall_at_ten, history_example, jan, offshore_example }

test "two drain changes at the same moment are refused" with scenarios {
  study = StudyFile {
    ..history_example,
    drain_changes: [(jan(12, "12:00"), 0), ("2027-01-12T11:00:00Z", 2500)],
  }

  expect_refusal(study, "drain_changes")
}

test "a drain change below 0 is refused" with scenarios {
  study = StudyFile { ..history_example, drain_changes: [(jan(12, "12:00"), -1)] }

  expect_refusal(study, "drain_changes")
}

test "an empty list of drain changes leaves the usual rate" with scenarios {
  study = StudyFile {
    ..history_example,
    drain_changes: [],
    launches: (jan(12, "15:00"), jan(12, "15:00"), 720),
  }

  report = """
    Accepted 1 of 2 plans, best first. Volumes are in liters.
    Rank  Launch                      Sm3/h    Pig m/s   Trip     Oil   Water  Condensate     Slug  Drained  Spare
       1  2027-01-12T15:00:00+01:00  70,000  2.05-2.23  3h18m  13,347  35,592     111,223  160,162   26,471  1,309
    Latest accepted launch: 2027-01-12T15:00:00+01:00 at 70,000 Sm3/h, with 1,309 L spare.

    Rejected 1:
    2027-01-12T15:00:00+01:00 at 130,000 Sm3/h floods the catcher by 11,497 L: slug 160,162 L > 135,000 L free + 13,665 L drained

    Segment holdups: 12 computed, 12 reused.
    """
  expect_report(study, 0, report)
}

test "a drain change that begins just at a launch counts toward it" with scenarios {
  study = StudyFile {
    ..history_example,
    drain_changes: [("2027-01-12T14:00:00Z", 1250)],
    launches: (jan(12, "03:00"), jan(12, "15:00"), 720),
  }

  report = """
    Accepted 2 of 4 plans, best first. Volumes are in liters.
    Rank  Launch                       Sm3/h    Pig m/s   Trip    Oil   Water  Condensate     Slug  Drained   Spare
       1  2027-01-12T03:00:00+01:00   70,000  2.05-2.23  3h18m  9,747  25,992      81,223  116,962   19,331  37,369
       2  2027-01-12T03:00:00+01:00  130,000  3.81-4.31  1h45m  9,747  25,992      81,223  116,962    9,979  28,017
    Latest accepted launch: 2027-01-12T03:00:00+01:00 at 70,000 Sm3/h, with 37,369 L spare.

    Rejected 2:
    2027-01-12T15:00:00+01:00 at 70,000 Sm3/h floods the catcher by 11,927 L: slug 160,162 L > 135,000 L free + 13,235 L drained, draining at 1,250 L/min
    2027-01-12T15:00:00+01:00 at 130,000 Sm3/h floods the catcher by 18,330 L: slug 160,162 L > 135,000 L free + 6,832 L drained, draining at 1,250 L/min

    Segment holdups: 12 computed, 36 reused.
    """
  expect_report(study, 0, report)
}

test "drain changes count without a history too" with scenarios {
  study = StudyFile {
    drain_changes: [(jan(13, "00:00"), 1000)],
    pressures: fall_at_ten,
    settle_min: 2160,
    launches: (jan(13, "06:00"), jan(13, "06:00"), 60),
    gas_rates: (70_000, 130_000, 60_000),
  }

  report = """
    Accepted 0 of 2 plans.

    Rejected 2:
    2027-01-13T06:00:00+01:00 at 70,000 Sm3/h floods the catcher by 12,908 L: slug 174,440 L > 150,000 L free + 11,532 L drained, draining at 1,000 L/min
    2027-01-13T06:00:00+01:00 at 130,000 Sm3/h floods the catcher by 606 L: slug 155,927 L > 150,000 L free + 5,321 L drained, draining at 1,000 L/min

    Segment holdups: 8 computed, 0 reused.
    """
  expect_report(study, 1, report)
}

test "the largest drain takes the slug and no more, and a change may come after the window"
    with scenarios {
  study = StudyFile {
    ..history_example,
    drain_changes: [
      (jan(11, "12:00"), 1_000_000_000),
      (jan(12, "00:00"), 0),
      ("2027-02-01T00:00:00+01:00", 2500),
    ],
    launches: (jan(11, "15:00"), jan(12, "03:00"), 720),
  }

  report = """
    Accepted 4 of 4 plans, best first. Volumes are in liters.
    Rank  Launch                       Sm3/h    Pig m/s   Trip    Oil   Water  Condensate     Slug  Backlog  Drained    Spare
       1  2027-01-11T15:00:00+01:00   70,000  2.05-2.23  3h18m  5,877  15,672      48,973   70,522        0   70,522  135,000
       2  2027-01-11T15:00:00+01:00  130,000  3.81-4.31  1h45m  5,877  15,672      48,973   70,522        0   70,522  135,000
       3  2027-01-12T03:00:00+01:00   70,000  2.05-2.23  3h18m  9,747  25,992      81,223  116,962   10,800        0    7,238
       4  2027-01-12T03:00:00+01:00  130,000  3.81-4.31  1h45m  9,747  25,992      81,223  116,962   10,800        0    7,238
    Latest accepted launch: 2027-01-12T03:00:00+01:00 at 70,000 Sm3/h, with 7,238 L spare.

    Segment holdups: 12 computed, 28 reused.
    """
  expect_report(study, 0, report)
}

test "a drain that takes every slug leaves the free volume, and the smaller slug ranks first"
    with scenarios {
  study = StudyFile {
    free_volume_l: 1000,
    drain_l_per_min: 100_000,
    pressures: fall_at_ten,
    settle_min: 2160,
    launches: (jan(12, "06:00"), jan(13, "06:00"), 1440),
    gas_rates: (100_000, 130_000, 30_000),
  }

  report = """
    Accepted 4 of 4 plans, best first. Volumes are in liters.
    Rank  Launch                       Sm3/h    Pig m/s   Trip     Oil   Water  Condensate     Slug  Drained  Spare
       1  2027-01-13T06:00:00+01:00  130,000  3.81-4.31  1h45m  12,994  34,651     108,282  155,927  155,927  1,000
       2  2027-01-13T06:00:00+01:00  100,000  2.93-3.24  2h17m  13,650  36,398     113,744  163,792  163,792  1,000
       3  2027-01-12T06:00:00+01:00  130,000  3.81-4.31  1h45m  14,514  38,704     120,949  174,167  174,167  1,000
       4  2027-01-12T06:00:00+01:00  100,000  2.93-3.24  2h17m  15,210  40,559     126,747  182,516  182,516  1,000

    Segment holdups: 16 computed, 8 reused.
    """
  expect_report(study, 0, report)
}

test "an outage counts toward the slugs that arrive in it, and no others" with scenarios {
  study = StudyFile {
    ..history_example,
    drain_changes: [(jan(11, "17:00"), 0), (jan(12, "00:00"), 2500)],
  }

  report = """
    Accepted 5 of 10 plans, best first. Volumes are in liters.
    Rank  Launch                       Sm3/h    Pig m/s   Trip     Oil   Water  Condensate     Slug  Drained   Spare
       1  2027-01-11T15:00:00+01:00  130,000  3.81-4.31  1h45m   5,877  15,672      48,973   70,522    6,017  70,495
       2  2027-01-11T15:00:00+01:00   70,000  2.05-2.23  3h18m   5,877  15,672      48,973   70,522        0  64,478
       3  2027-01-12T03:00:00+01:00   70,000  2.05-2.23  3h18m   9,747  25,992      81,223  116,962   19,331  37,369
       4  2027-01-12T03:00:00+01:00  130,000  3.81-4.31  1h45m   9,747  25,992      81,223  116,962    9,979  28,017
       5  2027-01-12T15:00:00+01:00   70,000  2.05-2.23  3h18m  13,347  35,592     111,223  160,162   26,471   1,309
    Latest accepted launch: 2027-01-12T15:00:00+01:00 at 70,000 Sm3/h, with 1,309 L spare.

    Rejected 5:
    2027-01-11T03:00:00+01:00 at 70,000 Sm3/h not tried: the last pig isn't cleared until 2027-01-11T04:30:00+01:00
    2027-01-13T03:00:00+01:00 at 70,000 Sm3/h floods the catcher by 1,721 L: slug 163,792 L > 135,000 L free + 27,071 L drained
    2027-01-11T03:00:00+01:00 at 130,000 Sm3/h not tried: the last pig isn't cleared until 2027-01-11T04:30:00+01:00
    2027-01-12T15:00:00+01:00 at 130,000 Sm3/h floods the catcher by 11,497 L: slug 160,162 L > 135,000 L free + 13,665 L drained
    2027-01-13T03:00:00+01:00 at 130,000 Sm3/h floods the catcher by 14,817 L: slug 163,792 L > 135,000 L free + 13,975 L drained

    Segment holdups: 12 computed, 68 reused.
    """
  expect_report(study, 0, report)
}

test "a plan that fits without the pumps is ranked by the room that it then has" with scenarios {
  study = StudyFile {
    ..offshore_example,
    free_volume_l: 175_000,
    drain_changes: [(jan(13, "07:00"), 0)],
  }

  report = """
    Accepted 9 of 12 plans, best first. Volumes are in liters.
    Rank  Launch                       Sm3/h    Pig m/s   Trip     Oil   Water  Condensate     Slug  Drained   Spare
       1  2027-01-11T06:00:00+01:00  160,000  3.97-4.51  1h40m  13,956  37,215     116,296  167,467   13,648  21,181
       2  2027-01-13T06:00:00+01:00  130,000  3.81-4.31  1h45m  12,994  34,651     108,282  155,927        0  19,073
       3  2027-01-11T06:00:00+01:00  130,000  3.23-3.59  2h04m  14,514  38,704     120,949  174,167   17,869  18,702
       4  2027-01-11T06:00:00+01:00  100,000  2.48-2.71  2h43m  15,210  40,559     126,747  182,516   24,764  17,248
       5  2027-01-12T06:00:00+01:00  130,000  3.81-4.31  1h45m  14,514  38,704     120,949  174,167   14,860  15,693
       6  2027-01-12T06:00:00+01:00  100,000  2.93-3.24  2h17m  15,210  40,559     126,747  182,516   20,750  13,234
       7  2027-01-12T06:00:00+01:00   70,000  2.05-2.23  3h18m  16,190  43,173     134,913  194,276   32,109  12,833
       8  2027-01-13T06:00:00+01:00  100,000  2.93-3.24  2h17m  13,650  36,398     113,744  163,792        0  11,208
       9  2027-01-13T06:00:00+01:00   70,000  2.05-2.23  3h18m  14,537  38,765     121,138  174,440        0     560

    Rejected 3:
    2027-01-11T06:00:00+01:00 at 70,000 Sm3/h not tried: pig too slow (1.73 < 2.00 m/s) in segment 1 (riser), with 78 bar at the launcher
    2027-01-12T06:00:00+01:00 at 160,000 Sm3/h not tried: pig too fast (5.15 > 5.00 m/s) in segment 3 (shelf), with 66 bar at the launcher
    2027-01-13T06:00:00+01:00 at 160,000 Sm3/h not tried: pig too fast (5.15 > 5.00 m/s) in segment 3 (shelf), with 66 bar at the launcher

    Segment holdups: 28 computed, 20 reused.
    """
  expect_report(study, 0, report)
}

// At 70,000 Sm³/h, this launch's slug may be arriving from 18:03 until its pig is in, at 18:18. At
// 130,000, the pig is in at 16:45.
const afternoon = StudyFile {
  ..history_example,
  launches: (jan(12, "15:00"), jan(12, "15:00"), 720),
}

test "a launch isn't accepted if the pumps go out before its slug is in, and it floods"
    with scenarios {
  study = StudyFile { ..afternoon, drain_changes: [(jan(12, "17:00"), 0)] }

  report = """
    Accepted 0 of 2 plans.

    Rejected 2:
    2027-01-12T15:00:00+01:00 at 70,000 Sm3/h floods the catcher by 25,162 L: slug 160,162 L > 135,000 L free + 0 L drained, draining at 0 L/min
    2027-01-12T15:00:00+01:00 at 130,000 Sm3/h floods the catcher by 11,497 L: slug 160,162 L > 135,000 L free + 13,665 L drained

    Segment holdups: 12 computed, 12 reused.
    """
  expect_report(study, 1, report)
}

fn run_afternoon(take drain_changes: List<(Time, Int)>) -> CommandResult {
  run_on(StudyFile { ..afternoon, drain_changes })
}

test "a lower rate changes nothing if it misses the slug" with scenarios {
  with_tool(() => {
    usual = run_afternoon([])
    expect run_afternoon([(jan(12, "17:00"), 0), (jan(12, "18:03"), 2500)]) == usual
    expect run_afternoon([(jan(12, "18:18"), 0)]) == usual
    expect run_afternoon([(jan(12, "17:00"), 0), (jan(12, "18:04"), 2500)]).exit_code == 1
    expect run_afternoon([(jan(12, "18:17"), 0)]).exit_code == 1
  })
}

test "a lower rate that the slug meets takes from its room, and a hired pump adds to it"
    with scenarios {
  with_tool(() => {
    expect run_afternoon([(jan(12, "17:00"), 2400)]).stdout
      .contains("at 70,000 Sm3/h, with 250 L spare.")
    expect run_afternoon([(jan(12, "17:00"), 5000)]).stdout
      .contains("at 70,000 Sm3/h, with 27,780 L spare.")
  })
}

test "a flood at the usual rate names no rate, though a hired pump ran at the launch"
    with scenarios {
  with_tool(() => {
    expect run_afternoon([(jan(12, "12:00"), 9000), (jan(12, "16:00"), 2500)]).stdout
      .contains("by 11,497 L: slug 160,162 L > 135,000 L free + 13,665 L drained\n")
  })
}

// These tests run the real main on a simulated machine.
import server/scenarios { CommandResult, run_command, start_command }
import ./samples { history_json, offshore_json, offshore_with, with_part }
import ./study_file {
  LastPig, StudyFile, Time, fall_at_ten, history_example, jan, offshore_example,
}

const offshore_report: [u8] = embed "../examples/offshore.out"
const history_report: [u8] = embed "../examples/history.out"

fn with_tool(scene: fn()) {
  scenarios.run(
    main,
    autostart: false,
    files: [("offshore.json", offshore_json.utf8_lossy())],
    scene,
  )
}

fn run_on(study: StudyFile) -> CommandResult { run_command("", input: study.json()) }

fn expect_report(study: StudyFile, exit_code: u8, report: Str) {
  with_tool(() => {
    expect run_on(study) == CommandResult { exit_code, stdout: "{report}\n" }
  })
}

fn expect_refusal(study: StudyFile, name: Str) {
  with_tool(() => {
    result = run_on(study)
    expect result.exit_code == 2 and result.stdout == "" and result.stderr.contains(name)
  })
}

test "the example, from a file or standard input" with scenarios {
  with_tool(() => {
    expected = CommandResult { stdout: offshore_report.utf8_lossy() }
    expect run_command("offshore.json") == expected
    expect run_command("", input: offshore_json.utf8_lossy()) == expected
    expect run_command("-", input: offshore_json.utf8_lossy()) == expected
  })
}

test "the example with a history" with scenarios {
  with_tool(() => {
    expect run_command("", input: history_json.utf8_lossy())
      == CommandResult { stdout: history_report.utf8_lossy() }
  })
}

test "if no plan fits, it says why for each and exits with 1" with scenarios {
  with_tool(() => {
    result = run_on(StudyFile { ..offshore_example, free_volume_l: 0 })
    expect result.exit_code == 1
    expect result.stdout.starts_with("Accepted 0 of 12 plans.\n\nRejected 12:\n")
    expect result.stdout.count("floods the catcher") == 9
    expect result.stdout.count("not tried") == 3
  })
}

test "if every plan fits, none is listed as rejected" with scenarios {
  with_tool(() => {
    result =
      run_on(StudyFile { ..offshore_example, pig_speeds: (1.0, 9.0), free_volume_l: 900_000 })
    expect result.stdout.starts_with("Accepted 12 of 12 plans, best first.")
    expect not result.stdout.contains("Rejected")
  })
}

test "a line that can't carry the gas, with a name that would upset a terminal" with scenarios {
  with_tool(() => {
    narrow = offshore_with(`110, "diameter_mm": 390`, `110, "diameter_mm": 20`)
    input = with_part(narrow, "riser", `a\nb\u001b`)
    expect run_command("", input: input).stdout.lines()[3]
      == "2027-01-11T06:00:00+01:00 at 70,000 Sm3/h not tried: pressure falls below one atmosphere in segment 1 (a�b�), with 78 bar at the launcher"
  })
}

test "input that can't be used exits with 2" with scenarios {
  with_tool(() => {
    expect run_command("x")
      == CommandResult { exit_code: 2, stderr: "pigplan: \"x\": no such file or folder\n" }
    expect run_on(StudyFile { ..offshore_example, free_volume_l: -1 }) == CommandResult {
      exit_code: 2,
      stderr: "pigplan: \"catcher.free_volume_l\": must be 0 to 1000000000\n",
    }

    expect run_command("--nonsense").exit_code == 2
  })
}

test "a reader that goes away ends the tool with 141" with scenarios {
  with_tool(() => {
    process = start_command("offshore.json")
    process.close_output()
    expect process.wait_for_exit(1m) == 141
  })
}

test "a launch as the pressure falls floods like one a minute before" with scenarios {
  study = StudyFile {
    pressures: fall_at_ten,
    settle_min: 2160,
    launches: (jan(11, "09:59"), jan(11, "10:00"), 1),
  }

  report = """
    Accepted 0 of 2 plans.

    Rejected 2:
    2027-01-11T09:59:00+01:00 at 130,000 Sm3/h floods the catcher by 9,307 L: slug 174,167 L > 150,000 L free + 14,860 L drained
    2027-01-11T10:00:00+01:00 at 130,000 Sm3/h floods the catcher by 9,307 L: slug 174,167 L > 150,000 L free + 14,860 L drained

    Segment holdups: 8 computed, 8 reused.
    """
  expect_report(study, 1, report)
}

test "a pressure that ended exactly the settling time ago doesn't count" with scenarios {
  study = StudyFile {
    pressures: fall_at_ten,
    settle_min: 120,
    launches: (jan(11, "11:59"), jan(11, "12:00"), 1),
  }

  report = """
    Accepted 1 of 2 plans, best first. Volumes are in liters.
    Rank  Launch                       Sm3/h    Pig m/s   Trip     Oil   Water  Condensate     Slug  Drained  Spare
       1  2027-01-11T12:00:00+01:00  130,000  3.81-4.31  1h45m  12,994  34,651     108,282  155,927   13,304  7,377

    Rejected 1:
    2027-01-11T11:59:00+01:00 at 130,000 Sm3/h floods the catcher by 9,307 L: slug 174,167 L > 150,000 L free + 14,860 L drained

    Segment holdups: 8 computed, 4 reused.
    """
  expect_report(study, 0, report)
}

test "with no settling time, a pressure stops counting as it ends" with scenarios {
  study = StudyFile {
    pressures: fall_at_ten,
    settle_min: 0,
    launches: (jan(11, "09:59"), jan(11, "10:00"), 1),
  }

  report = """
    Accepted 1 of 2 plans, best first. Volumes are in liters.
    Rank  Launch                       Sm3/h    Pig m/s   Trip     Oil   Water  Condensate     Slug  Drained  Spare
       1  2027-01-11T10:00:00+01:00  130,000  3.81-4.31  1h45m  12,994  34,651     108,282  155,927   13,304  7,377

    Rejected 1:
    2027-01-11T09:59:00+01:00 at 130,000 Sm3/h floods the catcher by 9,307 L: slug 174,167 L > 150,000 L free + 14,860 L drained

    Segment holdups: 8 computed, 4 reused.
    """
  expect_report(study, 0, report)
}

test "an earlier pressure counts though a pig would have been too slow at it" with scenarios {
  study = StudyFile {
    free_volume_l: 175_000,
    pressures: fall_at_ten,
    settle_min: 600,
    launches: (jan(11, "12:00"), jan(11, "12:00"), 60),
    gas_rates: (70_000, 70_000, 1000),
  }

  report = """
    Accepted 1 of 1 plan, best first. Volumes are in liters.
    Rank  Launch                      Sm3/h    Pig m/s   Trip     Oil   Water  Condensate     Slug  Drained   Spare
       1  2027-01-11T12:00:00+01:00  70,000  2.05-2.23  3h18m  16,190  43,173     134,913  194,276   32,109  12,833

    Segment holdups: 8 computed, 0 reused.
    """
  expect_report(study, 0, report)
}

test "the slug is the largest of all the earlier pressures" with scenarios {
  study = StudyFile {
    free_volume_l: 170_000,
    pressures: [
      (jan(11, "00:00"), 60),
      (jan(11, "02:00"), 85),
      (jan(11, "03:00"), 58),
      (jan(11, "05:00"), 74),
      (jan(11, "07:00"), 66),
    ],
    settle_min: 360,
    launches: (jan(11, "08:00"), jan(11, "14:00"), 120),
  }

  report = """
    Accepted 4 of 4 plans, best first. Volumes are in liters.
    Rank  Launch                       Sm3/h    Pig m/s   Trip     Oil   Water  Condensate     Slug  Drained   Spare
       1  2027-01-11T14:00:00+01:00  130,000  3.81-4.31  1h45m  12,994  34,651     108,282  155,927   13,304  27,377
       2  2027-01-11T10:00:00+01:00  130,000  3.81-4.31  1h45m  14,027  37,405     116,889  168,321   14,361  16,040
       3  2027-01-11T12:00:00+01:00  130,000  3.81-4.31  1h45m  14,027  37,405     116,889  168,321   14,361  16,040
       4  2027-01-11T08:00:00+01:00  130,000  3.81-4.31  1h45m  15,350  40,933     127,915  184,198   15,716   1,518

    Segment holdups: 16 computed, 24 reused.
    """
  expect_report(study, 0, report)
}

test "an earlier pressure that gives out stops a plan, unless its pig's trip does first"
    with scenarios {
  study = StudyFile {
    pressures: [(jan(11, "00:00"), 66), (jan(11, "06:00"), 8), (jan(11, "08:00"), 66)],
    settle_min: 240,
    launches: (jan(11, "10:00"), jan(11, "14:00"), 240),
    gas_rates: (130_000, 160_000, 30_000),
  }

  report = """
    Accepted 1 of 4 plans, best first. Volumes are in liters.
    Rank  Launch                       Sm3/h    Pig m/s   Trip     Oil   Water  Condensate     Slug  Drained  Spare
       1  2027-01-11T14:00:00+01:00  130,000  3.81-4.31  1h45m  12,994  34,651     108,282  155,927   13,304  7,377

    Rejected 3:
    2027-01-11T10:00:00+01:00 at 130,000 Sm3/h not tried: pressure falls below one atmosphere in segment 2 (seabed), with 8 bar at the launcher
    2027-01-11T10:00:00+01:00 at 160,000 Sm3/h not tried: pig too fast (5.15 > 5.00 m/s) in segment 3 (shelf), with 66 bar at the launcher
    2027-01-11T14:00:00+01:00 at 160,000 Sm3/h not tried: pig too fast (5.15 > 5.00 m/s) in segment 3 (shelf), with 66 bar at the launcher

    Segment holdups: 4 computed, 0 reused.
    """
  expect_report(study, 0, report)
}

test "one pressure needs no settling time" with scenarios {
  study = StudyFile {
    pressures: [(jan(11, "00:00"), 66)],
    settle_min: none,
    launches: (jan(11, "12:00"), jan(11, "12:00"), 60),
  }

  report = """
    Accepted 1 of 1 plan, best first. Volumes are in liters.
    Rank  Launch                       Sm3/h    Pig m/s   Trip     Oil   Water  Condensate     Slug  Drained  Spare
       1  2027-01-11T12:00:00+01:00  130,000  3.81-4.31  1h45m  12,994  34,651     108,282  155,927   13,304  7,377

    Segment holdups: 4 computed, 0 reused.
    """
  expect_report(study, 0, report)
}

test "several pressures with no settling time are refused" with scenarios {
  study = StudyFile {
    pressures: fall_at_ten,
    settle_min: none,
    launches: (jan(11, "12:00"), jan(11, "12:00"), 60),
  }

  expect_refusal(study, "settle_min")
}

test "with no settling time, a morning's plans are judged by their own trips alone" with scenarios {
  study = StudyFile {
    pressures: fall_at_ten,
    settle_min: 0,
    launches: (jan(11, "06:00"), jan(11, "12:00"), 180),
    gas_rates: (70_000, 160_000, 30_000),
  }

  report = """
    Accepted 3 of 12 plans, best first. Volumes are in liters.
    Rank  Launch                       Sm3/h    Pig m/s   Trip     Oil   Water  Condensate     Slug  Drained  Spare
       1  2027-01-11T12:00:00+01:00  130,000  3.81-4.31  1h45m  12,994  34,651     108,282  155,927   13,304  7,377
       2  2027-01-11T12:00:00+01:00  100,000  2.93-3.24  2h17m  13,650  36,398     113,744  163,792   18,622  4,830
       3  2027-01-11T12:00:00+01:00   70,000  2.05-2.23  3h18m  14,537  38,765     121,138  174,440   28,831  4,391

    Rejected 9:
    2027-01-11T06:00:00+01:00 at 70,000 Sm3/h not tried: pig too slow (1.73 < 2.00 m/s) in segment 1 (riser), with 78 bar at the launcher
    2027-01-11T09:00:00+01:00 at 70,000 Sm3/h not tried: pig too slow (1.73 < 2.00 m/s) in segment 1 (riser), with 78 bar at the launcher
    2027-01-11T06:00:00+01:00 at 100,000 Sm3/h floods the catcher by 7,752 L: slug 182,516 L > 150,000 L free + 24,764 L drained
    2027-01-11T09:00:00+01:00 at 100,000 Sm3/h floods the catcher by 11,766 L: slug 182,516 L > 150,000 L free + 20,750 L drained
    2027-01-11T06:00:00+01:00 at 130,000 Sm3/h floods the catcher by 6,298 L: slug 174,167 L > 150,000 L free + 17,869 L drained
    2027-01-11T09:00:00+01:00 at 130,000 Sm3/h floods the catcher by 9,307 L: slug 174,167 L > 150,000 L free + 14,860 L drained
    2027-01-11T06:00:00+01:00 at 160,000 Sm3/h floods the catcher by 3,819 L: slug 167,467 L > 150,000 L free + 13,648 L drained
    2027-01-11T09:00:00+01:00 at 160,000 Sm3/h not tried: pig too fast (5.15 > 5.00 m/s) in segment 3 (shelf), with 66 bar at the launcher
    2027-01-11T12:00:00+01:00 at 160,000 Sm3/h not tried: pig too fast (5.15 > 5.00 m/s) in segment 3 (shelf), with 66 bar at the launcher

    Segment holdups: 24 computed, 16 reused.
    """
  expect_report(study, 0, report)
}

test "every plan sweeps up what the line gathered at its running rate" with scenarios {
  study = StudyFile {
    running_rates: [(jan(11, "00:00"), 70_000)],
    launches: (jan(13, "06:00"), jan(13, "06:00"), 60),
    gas_rates: (70_000, 160_000, 30_000),
  }

  report = """
    Accepted 1 of 4 plans, best first. Volumes are in liters.
    Rank  Launch                      Sm3/h    Pig m/s   Trip     Oil   Water  Condensate     Slug  Drained  Spare
       1  2027-01-13T06:00:00+01:00  70,000  2.05-2.23  3h18m  14,537  38,765     121,138  174,440   28,831  4,391

    Rejected 3:
    2027-01-13T06:00:00+01:00 at 100,000 Sm3/h floods the catcher by 4,608 L: slug 174,440 L > 150,000 L free + 19,832 L drained
    2027-01-13T06:00:00+01:00 at 130,000 Sm3/h floods the catcher by 9,557 L: slug 174,440 L > 150,000 L free + 14,883 L drained
    2027-01-13T06:00:00+01:00 at 160,000 Sm3/h not tried: pig too fast (5.15 > 5.00 m/s) in segment 3 (shelf), with 66 bar at the launcher

    Segment holdups: 4 computed, 8 reused.
    """
  expect_report(study, 0, report)
}

test "a running rate counts from when it begins until it has settled" with scenarios {
  study = StudyFile {
    settle_min: 2160,
    running_rates: [
      (jan(10, "00:00"), 40_000),
      (jan(11, "10:00"), 130_000),
      (jan(12, "22:01"), 100_000),
    ],
    launches: (jan(12, "21:59"), jan(12, "22:01"), 1),
    gas_rates: (70_000, 130_000, 60_000),
  }

  report = """
    Accepted 4 of 6 plans, best first. Volumes are in liters.
    Rank  Launch                       Sm3/h    Pig m/s   Trip     Oil   Water  Condensate     Slug  Drained   Spare
       1  2027-01-12T22:00:00+01:00   70,000  2.05-2.23  3h18m  12,994  34,651     108,282  155,927   25,771  19,844
       2  2027-01-12T22:01:00+01:00   70,000  2.05-2.23  3h18m  13,650  36,398     113,744  163,792   27,071  13,279
       3  2027-01-12T22:00:00+01:00  130,000  3.81-4.31  1h45m  12,994  34,651     108,282  155,927   13,304   7,377
       4  2027-01-12T22:01:00+01:00  130,000  3.81-4.31  1h45m  13,650  36,398     113,744  163,792   13,975     183

    Rejected 2:
    2027-01-12T21:59:00+01:00 at 70,000 Sm3/h floods the catcher by 10,507 L: slug 192,287 L > 150,000 L free + 31,780 L drained
    2027-01-12T21:59:00+01:00 at 130,000 Sm3/h floods the catcher by 25,881 L: slug 192,287 L > 150,000 L free + 16,406 L drained

    Segment holdups: 12 computed, 28 reused.
    """
  expect_report(study, 0, report)
}

test "a rate and a pressure count together only if they were in force together" with scenarios {
  study = StudyFile {
    pressures: fall_at_ten,
    settle_min: 2160,
    running_rates: [
      (jan(10, "00:00"), 150_000),
      (jan(10, "18:00"), 160_000),
      (jan(11, "10:00"), 70_000),
    ],
    launches: (jan(11, "09:00"), jan(11, "11:00"), 60),
    gas_rates: (100_000, 100_000, 1),
  }

  report = """
    Accepted 0 of 3 plans.

    Rejected 3:
    2027-01-11T09:00:00+01:00 at 100,000 Sm3/h floods the catcher by 345 L: slug 169,630 L > 150,000 L free + 19,285 L drained
    2027-01-11T10:00:00+01:00 at 100,000 Sm3/h floods the catcher by 4,608 L: slug 174,440 L > 150,000 L free + 19,832 L drained
    2027-01-11T11:00:00+01:00 at 100,000 Sm3/h floods the catcher by 4,608 L: slug 174,440 L > 150,000 L free + 19,832 L drained

    Segment holdups: 12 computed, 20 reused.
    """
  expect_report(study, 1, report)
}

test "a state that gives out stops a plan, unless its pig's trip does first" with scenarios {
  study = StudyFile {
    pressures: [(jan(11, "00:00"), 20), (jan(11, "02:00"), 25), (jan(11, "04:00"), 66)],
    settle_min: 180,
    running_rates: [(jan(11, "00:00"), 140_000)],
    launches: (jan(11, "04:00"), jan(11, "07:00"), 90),
    gas_rates: (130_000, 160_000, 30_000),
  }

  report = """
    Accepted 2 of 6 plans, best first. Volumes are in liters.
    Rank  Launch                       Sm3/h    Pig m/s   Trip     Oil   Water  Condensate     Slug  Drained  Spare
       1  2027-01-11T05:30:00+01:00  130,000  3.81-4.31  1h45m  12,803  34,142     106,691  153,636   13,108  9,472
       2  2027-01-11T07:00:00+01:00  130,000  3.81-4.31  1h45m  12,803  34,142     106,691  153,636   13,108  9,472

    Rejected 4:
    2027-01-11T04:00:00+01:00 at 130,000 Sm3/h not tried: pressure falls below one atmosphere in segment 3 (shelf), with 20 bar at the launcher, running at 140,000 Sm3/h
    2027-01-11T04:00:00+01:00 at 160,000 Sm3/h not tried: pig too fast (5.15 > 5.00 m/s) in segment 3 (shelf), with 66 bar at the launcher
    2027-01-11T05:30:00+01:00 at 160,000 Sm3/h not tried: pig too fast (5.15 > 5.00 m/s) in segment 3 (shelf), with 66 bar at the launcher
    2027-01-11T07:00:00+01:00 at 160,000 Sm3/h not tried: pig too fast (5.15 > 5.00 m/s) in segment 3 (shelf), with 66 bar at the launcher

    Segment holdups: 8 computed, 4 reused.
    """
  expect_report(study, 0, report)
}

test "several running rates with no settling time are refused" with scenarios {
  study = StudyFile {
    settle_min: none,
    running_rates: [(jan(11, "00:00"), 70_000), (jan(12, "00:00"), 130_000)],
    launches: (jan(13, "06:00"), jan(13, "06:00"), 60),
  }

  expect_refusal(study, "settle_min")
}

test "rates that start after the last pig are refused" with scenarios {
  study = StudyFile {
    running_rates: [(jan(12, "07:00"), 130_000)],
    last_pig: LastPig { launched: jan(12, "06:00"), cleared: jan(12, "09:00"), left_l: 0 },
    launches: (jan(13, "06:00"), jan(13, "06:00"), 60),
  }

  expect_refusal(study, "history")
}

test "a last pig that isn't cleared comes before any other reason, in the launches' offset"
    with scenarios {
  study = StudyFile {
    running_rates: [(jan(11, "00:00"), 900_000)],
    last_pig: LastPig { launched: jan(11, "01:00"), cleared: "2027-01-11T03:30:00Z", left_l: 0 },
    launches: (jan(11, "04:29"), jan(11, "04:30"), 1),
    gas_rates: (130_000, 160_000, 30_000),
  }

  report = """
    Accepted 0 of 4 plans.

    Rejected 4:
    2027-01-11T04:29:00+01:00 at 130,000 Sm3/h not tried: the last pig isn't cleared until 2027-01-11T04:30:00+01:00
    2027-01-11T04:30:00+01:00 at 130,000 Sm3/h not tried: pressure falls below one atmosphere in segment 2 (seabed), with 66 bar at the launcher, running at 900,000 Sm3/h
    2027-01-11T04:29:00+01:00 at 160,000 Sm3/h not tried: the last pig isn't cleared until 2027-01-11T04:30:00+01:00
    2027-01-11T04:30:00+01:00 at 160,000 Sm3/h not tried: pig too fast (5.15 > 5.00 m/s) in segment 3 (shelf), with 66 bar at the launcher

    Segment holdups: 0 computed, 0 reused.
    """
  expect_report(study, 1, report)
}

test "the slug grows from the last pig until the line is full" with scenarios {
  study = StudyFile {
    pressures: fall_at_ten,
    settle_min: 2160,
    running_rates: [(jan(10, "00:00"), 130_000), (jan(11, "18:00"), 100_000)],
    last_pig: LastPig { launched: jan(11, "01:00"), cleared: "2027-01-11T03:30:00Z", left_l: 5000 },
    launches: (jan(11, "03:00"), jan(13, "03:00"), 720),
    gas_rates: (70_000, 130_000, 30_000),
  }

  report = """
    Accepted 12 of 15 plans, best first. Volumes are in liters.
    Rank  Launch                       Sm3/h    Pig m/s   Trip     Oil   Water  Condensate     Slug  Drained   Spare
       1  2027-01-11T15:00:00+01:00   70,000  2.05-2.23  3h18m   5,877  15,672      48,973   70,522   11,655  91,133
       2  2027-01-11T15:00:00+01:00  100,000  2.93-3.24  2h17m   5,877  15,672      48,973   70,522    8,017  87,495
       3  2027-01-11T15:00:00+01:00  130,000  3.81-4.31  1h45m   5,877  15,672      48,973   70,522    6,017  85,495
       4  2027-01-12T03:00:00+01:00   70,000  2.05-2.23  3h18m   9,747  25,992      81,223  116,962   19,331  52,369
       5  2027-01-12T03:00:00+01:00  100,000  2.93-3.24  2h17m   9,747  25,992      81,223  116,962   13,297  46,335
       6  2027-01-12T03:00:00+01:00  130,000  3.81-4.31  1h45m   9,747  25,992      81,223  116,962    9,979  43,017
       7  2027-01-12T15:00:00+01:00   70,000  2.05-2.23  3h18m  13,347  35,592     111,223  160,162   26,471  16,309
       8  2027-01-13T03:00:00+01:00   70,000  2.05-2.23  3h18m  13,650  36,398     113,744  163,792   27,071  13,279
       9  2027-01-12T15:00:00+01:00  100,000  2.93-3.24  2h17m  13,347  35,592     111,223  160,162   18,209   8,047
      10  2027-01-13T03:00:00+01:00  100,000  2.93-3.24  2h17m  13,650  36,398     113,744  163,792   18,622   4,830
      11  2027-01-12T15:00:00+01:00  130,000  3.81-4.31  1h45m  13,347  35,592     111,223  160,162   13,665   3,503
      12  2027-01-13T03:00:00+01:00  130,000  3.81-4.31  1h45m  13,650  36,398     113,744  163,792   13,975     183
    Latest accepted launch: 2027-01-13T03:00:00+01:00 at 70,000 Sm3/h, with 13,279 L spare.

    Rejected 3:
    2027-01-11T03:00:00+01:00 at 70,000 Sm3/h not tried: the last pig isn't cleared until 2027-01-11T04:30:00+01:00
    2027-01-11T03:00:00+01:00 at 100,000 Sm3/h not tried: the last pig isn't cleared until 2027-01-11T04:30:00+01:00
    2027-01-11T03:00:00+01:00 at 130,000 Sm3/h not tried: the last pig isn't cleared until 2027-01-11T04:30:00+01:00

    Segment holdups: 12 computed, 108 reused.
    """
  expect_report(study, 0, report)
}

test "a pig may go as soon as the last is cleared, and sweeps what has entered since"
    with scenarios {
  study = StudyFile {
    running_rates: [(jan(11, "00:00"), 130_000)],
    last_pig: LastPig { launched: jan(11, "00:00"), cleared: jan(11, "10:00"), left_l: 0 },
    launches: (jan(11, "09:59"), jan(11, "10:01"), 1),
    gas_rates: (130_000, 160_000, 30_000),
  }

  report = """
    Accepted 2 of 6 plans, best first. Volumes are in liters.
    Rank  Launch                       Sm3/h    Pig m/s   Trip    Oil   Water  Condensate    Slug  Drained    Spare
       1  2027-01-11T10:00:00+01:00  130,000  3.81-4.31  1h45m  3,900  10,400      32,500  46,800    3,993  107,193
       2  2027-01-11T10:01:00+01:00  130,000  3.81-4.31  1h45m  3,907  10,418      32,555  46,880    4,000  107,120
    Latest accepted launch: 2027-01-11T10:01:00+01:00 at 130,000 Sm3/h, with 107,120 L spare.

    Rejected 4:
    2027-01-11T09:59:00+01:00 at 130,000 Sm3/h not tried: the last pig isn't cleared until 2027-01-11T10:00:00+01:00
    2027-01-11T09:59:00+01:00 at 160,000 Sm3/h not tried: the last pig isn't cleared until 2027-01-11T10:00:00+01:00
    2027-01-11T10:00:00+01:00 at 160,000 Sm3/h not tried: pig too fast (5.15 > 5.00 m/s) in segment 3 (shelf), with 66 bar at the launcher
    2027-01-11T10:01:00+01:00 at 160,000 Sm3/h not tried: pig too fast (5.15 > 5.00 m/s) in segment 3 (shelf), with 66 bar at the launcher

    Segment holdups: 4 computed, 4 reused.
    """
  expect_report(study, 0, report)
}

test "two drain changes at the same moment are refused" with scenarios {
  study = StudyFile {
    ..history_example,
    drain_changes: [(jan(12, "12:00"), 0), ("2027-01-12T11:00:00Z", 2500)],
  }

  expect_refusal(study, "drain_changes")
}

test "a drain change below 0 is refused" with scenarios {
  study = StudyFile { ..history_example, drain_changes: [(jan(12, "12:00"), -1)] }

  expect_refusal(study, "drain_changes")
}

test "a launch during an outage counts on no draining" with scenarios {
  study = StudyFile {
    ..history_example,
    drain_changes: [(jan(12, "12:00"), 0), (jan(13, "00:00"), 2500)],
  }

  report = """
    Accepted 4 of 10 plans, best first. Volumes are in liters.
    Rank  Launch                       Sm3/h    Pig m/s   Trip    Oil   Water  Condensate     Slug  Drained   Spare
       1  2027-01-11T15:00:00+01:00   70,000  2.05-2.23  3h18m  5,877  15,672      48,973   70,522   11,655  76,133
       2  2027-01-11T15:00:00+01:00  130,000  3.81-4.31  1h45m  5,877  15,672      48,973   70,522    6,017  70,495
       3  2027-01-12T03:00:00+01:00   70,000  2.05-2.23  3h18m  9,747  25,992      81,223  116,962   19,331  37,369
       4  2027-01-12T03:00:00+01:00  130,000  3.81-4.31  1h45m  9,747  25,992      81,223  116,962    9,979  28,017
    Latest accepted launch: 2027-01-12T03:00:00+01:00 at 70,000 Sm3/h, with 37,369 L spare.

    Rejected 6:
    2027-01-11T03:00:00+01:00 at 70,000 Sm3/h not tried: the last pig isn't cleared until 2027-01-11T04:30:00+01:00
    2027-01-12T15:00:00+01:00 at 70,000 Sm3/h floods the catcher by 35,962 L: slug 160,162 L + 10,800 L backlog > 135,000 L free + 0 L drained, draining at 0 L/min
    2027-01-13T03:00:00+01:00 at 70,000 Sm3/h floods the catcher by 1,721 L: slug 163,792 L > 135,000 L free + 27,071 L drained
    2027-01-11T03:00:00+01:00 at 130,000 Sm3/h not tried: the last pig isn't cleared until 2027-01-11T04:30:00+01:00
    2027-01-12T15:00:00+01:00 at 130,000 Sm3/h floods the catcher by 35,962 L: slug 160,162 L + 10,800 L backlog > 135,000 L free + 0 L drained, draining at 0 L/min
    2027-01-13T03:00:00+01:00 at 130,000 Sm3/h floods the catcher by 14,817 L: slug 163,792 L > 135,000 L free + 13,975 L drained

    Segment holdups: 12 computed, 68 reused.
    """
  expect_report(study, 0, report)
}

test "a drain change that begins just at a launch counts toward it" with scenarios {
  study = StudyFile {
    ..history_example,
    drain_changes: [("2027-01-12T14:00:00Z", 1250)],
    launches: (jan(12, "03:00"), jan(12, "15:00"), 720),
  }

  report = """
    Accepted 2 of 4 plans, best first. Volumes are in liters.
    Rank  Launch                       Sm3/h    Pig m/s   Trip    Oil   Water  Condensate     Slug  Drained   Spare
       1  2027-01-12T03:00:00+01:00   70,000  2.05-2.23  3h18m  9,747  25,992      81,223  116,962   19,331  37,369
       2  2027-01-12T03:00:00+01:00  130,000  3.81-4.31  1h45m  9,747  25,992      81,223  116,962    9,979  28,017
    Latest accepted launch: 2027-01-12T03:00:00+01:00 at 70,000 Sm3/h, with 37,369 L spare.

    Rejected 2:
    2027-01-12T15:00:00+01:00 at 70,000 Sm3/h floods the catcher by 11,927 L: slug 160,162 L > 135,000 L free + 13,235 L drained, draining at 1,250 L/min
    2027-01-12T15:00:00+01:00 at 130,000 Sm3/h floods the catcher by 18,330 L: slug 160,162 L > 135,000 L free + 6,832 L drained, draining at 1,250 L/min

    Segment holdups: 12 computed, 36 reused.
    """
  expect_report(study, 0, report)
}

test "a drain change may come before the window, or be above the usual rate" with scenarios {
  study = StudyFile {
    ..history_example,
    drain_changes: [(jan(1, "00:00"), 0), (jan(13, "00:00"), 5000)],
    launches: (jan(12, "15:00"), jan(13, "03:00"), 720),
  }

  report = """
    Accepted 0 of 4 plans.

    Rejected 4:
    2027-01-12T15:00:00+01:00 at 70,000 Sm3/h floods the catcher by 1,308,202 L: slug 160,162 L + 1,283,040 L backlog > 135,000 L free + 0 L drained, draining at 0 L/min
    2027-01-13T03:00:00+01:00 at 70,000 Sm3/h floods the catcher by 400,890 L: slug 163,792 L + 426,240 L backlog > 135,000 L free + 54,142 L drained, draining at 5,000 L/min
    2027-01-12T15:00:00+01:00 at 130,000 Sm3/h floods the catcher by 1,308,202 L: slug 160,162 L + 1,283,040 L backlog > 135,000 L free + 0 L drained, draining at 0 L/min
    2027-01-13T03:00:00+01:00 at 130,000 Sm3/h floods the catcher by 427,082 L: slug 163,792 L + 426,240 L backlog > 135,000 L free + 27,950 L drained, draining at 5,000 L/min

    Segment holdups: 12 computed, 28 reused.
    """
  expect_report(study, 1, report)
}

test "drain changes count without a history too" with scenarios {
  study = StudyFile {
    drain_changes: [(jan(13, "00:00"), 1000)],
    pressures: fall_at_ten,
    settle_min: 2160,
    launches: (jan(13, "06:00"), jan(13, "06:00"), 60),
    gas_rates: (70_000, 130_000, 60_000),
  }

  report = """
    Accepted 0 of 2 plans.

    Rejected 2:
    2027-01-13T06:00:00+01:00 at 70,000 Sm3/h floods the catcher by 12,908 L: slug 174,440 L > 150,000 L free + 11,532 L drained, draining at 1,000 L/min
    2027-01-13T06:00:00+01:00 at 130,000 Sm3/h floods the catcher by 606 L: slug 155,927 L > 150,000 L free + 5,321 L drained, draining at 1,000 L/min

    Segment holdups: 8 computed, 0 reused.
    """
  expect_report(study, 1, report)
}

test "the largest drain takes the slug and no more, and a change may come after the window"
    with scenarios {
  study = StudyFile {
    ..history_example,
    drain_changes: [
      (jan(11, "12:00"), 1_000_000_000),
      (jan(12, "00:00"), 0),
      ("2027-02-01T00:00:00+01:00", 2500),
    ],
    launches: (jan(11, "15:00"), jan(12, "03:00"), 720),
  }

  report = """
    Accepted 4 of 4 plans, best first. Volumes are in liters.
    Rank  Launch                       Sm3/h    Pig m/s   Trip    Oil   Water  Condensate     Slug  Backlog  Drained    Spare
       1  2027-01-11T15:00:00+01:00   70,000  2.05-2.23  3h18m  5,877  15,672      48,973   70,522        0   70,522  135,000
       2  2027-01-11T15:00:00+01:00  130,000  3.81-4.31  1h45m  5,877  15,672      48,973   70,522        0   70,522  135,000
       3  2027-01-12T03:00:00+01:00   70,000  2.05-2.23  3h18m  9,747  25,992      81,223  116,962   10,800        0    7,238
       4  2027-01-12T03:00:00+01:00  130,000  3.81-4.31  1h45m  9,747  25,992      81,223  116,962   10,800        0    7,238
    Latest accepted launch: 2027-01-12T03:00:00+01:00 at 70,000 Sm3/h, with 7,238 L spare.

    Segment holdups: 12 computed, 28 reused.
    """
  expect_report(study, 0, report)
}

test "an empty list of drain changes leaves the usual rate" with scenarios {
  study = StudyFile {
    ..history_example,
    drain_changes: [],
    launches: (jan(12, "15:00"), jan(12, "15:00"), 720),
  }

  report = """
    Accepted 1 of 2 plans, best first. Volumes are in liters.
    Rank  Launch                      Sm3/h    Pig m/s   Trip     Oil   Water  Condensate     Slug  Drained  Spare
       1  2027-01-12T15:00:00+01:00  70,000  2.05-2.23  3h18m  13,347  35,592     111,223  160,162   26,471  1,309
    Latest accepted launch: 2027-01-12T15:00:00+01:00 at 70,000 Sm3/h, with 1,309 L spare.

    Rejected 1:
    2027-01-12T15:00:00+01:00 at 130,000 Sm3/h floods the catcher by 11,497 L: slug 160,162 L > 135,000 L free + 13,665 L drained

    Segment holdups: 12 computed, 12 reused.
    """
  expect_report(study, 0, report)
}

// At 70,000 Sm³/h, this launch's slug may be arriving from 18:03 until its pig is in, at 18:18. At
// 130,000, the pig is in at 16:45.
const afternoon = StudyFile {
  ..history_example,
  launches: (jan(12, "15:00"), jan(12, "15:00"), 720),
}

test "a launch isn't accepted if the pumps go out before its slug is in, and it floods"
    with scenarios {
  study = StudyFile { ..afternoon, drain_changes: [(jan(12, "17:00"), 0)] }

  report = """
    Accepted 0 of 2 plans.

    Rejected 2:
    2027-01-12T15:00:00+01:00 at 70,000 Sm3/h floods the catcher by 25,162 L: slug 160,162 L > 135,000 L free + 0 L drained, draining at 0 L/min
    2027-01-12T15:00:00+01:00 at 130,000 Sm3/h floods the catcher by 11,497 L: slug 160,162 L > 135,000 L free + 13,665 L drained

    Segment holdups: 12 computed, 12 reused.
    """
  expect_report(study, 1, report)
}

fn run_afternoon(take drain_changes: List<(Time, Int)>) -> CommandResult {
  run_on(StudyFile { ..afternoon, drain_changes })
}

test "a lower rate changes nothing if it misses the slug" with scenarios {
  with_tool(() => {
    usual = run_afternoon([])
    expect run_afternoon([(jan(12, "17:00"), 0), (jan(12, "18:03"), 2500)]) == usual
    expect run_afternoon([(jan(12, "18:18"), 0)]) == usual
    expect run_afternoon([(jan(12, "17:00"), 0), (jan(12, "18:04"), 2500)]).exit_code == 1
    expect run_afternoon([(jan(12, "18:17"), 0)]).exit_code == 1
  })
}

test "a lower rate that the slug meets takes from its room, and a hired pump adds to it"
    with scenarios {
  with_tool(() => {
    expect run_afternoon([(jan(12, "17:00"), 2400)]).stdout
      .contains("at 70,000 Sm3/h, with 250 L spare.")
    expect run_afternoon([(jan(12, "17:00"), 5000)]).stdout
      .contains("at 70,000 Sm3/h, with 27,780 L spare.")
  })
}

test "a flood at the usual rate names no rate, though a hired pump ran at the launch"
    with scenarios {
  with_tool(() => {
    expect run_afternoon([(jan(12, "12:00"), 9000), (jan(12, "16:00"), 2500)]).stdout
      .contains("by 11,497 L: slug 160,162 L > 135,000 L free + 13,665 L drained\n")
  })
}

test "a plan that fits without the pumps is ranked by the room that it then has" with scenarios {
  study = StudyFile {
    ..offshore_example,
    free_volume_l: 175_000,
    drain_changes: [(jan(13, "07:00"), 0)],
  }

  report = """
    Accepted 9 of 12 plans, best first. Volumes are in liters.
    Rank  Launch                       Sm3/h    Pig m/s   Trip     Oil   Water  Condensate     Slug  Drained   Spare
       1  2027-01-11T06:00:00+01:00  160,000  3.97-4.51  1h40m  13,956  37,215     116,296  167,467   13,648  21,181
       2  2027-01-13T06:00:00+01:00  130,000  3.81-4.31  1h45m  12,994  34,651     108,282  155,927        0  19,073
       3  2027-01-11T06:00:00+01:00  130,000  3.23-3.59  2h04m  14,514  38,704     120,949  174,167   17,869  18,702
       4  2027-01-11T06:00:00+01:00  100,000  2.48-2.71  2h43m  15,210  40,559     126,747  182,516   24,764  17,248
       5  2027-01-12T06:00:00+01:00  130,000  3.81-4.31  1h45m  14,514  38,704     120,949  174,167   14,860  15,693
       6  2027-01-12T06:00:00+01:00  100,000  2.93-3.24  2h17m  15,210  40,559     126,747  182,516   20,750  13,234
       7  2027-01-12T06:00:00+01:00   70,000  2.05-2.23  3h18m  16,190  43,173     134,913  194,276   32,109  12,833
       8  2027-01-13T06:00:00+01:00  100,000  2.93-3.24  2h17m  13,650  36,398     113,744  163,792        0  11,208
       9  2027-01-13T06:00:00+01:00   70,000  2.05-2.23  3h18m  14,537  38,765     121,138  174,440        0     560

    Rejected 3:
    2027-01-11T06:00:00+01:00 at 70,000 Sm3/h not tried: pig too slow (1.73 < 2.00 m/s) in segment 1 (riser), with 78 bar at the launcher
    2027-01-12T06:00:00+01:00 at 160,000 Sm3/h not tried: pig too fast (5.15 > 5.00 m/s) in segment 3 (shelf), with 66 bar at the launcher
    2027-01-13T06:00:00+01:00 at 160,000 Sm3/h not tried: pig too fast (5.15 > 5.00 m/s) in segment 3 (shelf), with 66 bar at the launcher

    Segment holdups: 28 computed, 20 reused.
    """
  expect_report(study, 0, report)
}

test "an outage counts toward the slugs that arrive in it, and no others" with scenarios {
  study = StudyFile {
    ..history_example,
    drain_changes: [(jan(11, "17:00"), 0), (jan(12, "00:00"), 2500)],
  }

  report = """
    Accepted 5 of 10 plans, best first. Volumes are in liters.
    Rank  Launch                       Sm3/h    Pig m/s   Trip     Oil   Water  Condensate     Slug  Drained   Spare
       1  2027-01-11T15:00:00+01:00  130,000  3.81-4.31  1h45m   5,877  15,672      48,973   70,522    6,017  70,495
       2  2027-01-11T15:00:00+01:00   70,000  2.05-2.23  3h18m   5,877  15,672      48,973   70,522        0  64,478
       3  2027-01-12T03:00:00+01:00   70,000  2.05-2.23  3h18m   9,747  25,992      81,223  116,962   19,331  37,369
       4  2027-01-12T03:00:00+01:00  130,000  3.81-4.31  1h45m   9,747  25,992      81,223  116,962    9,979  28,017
       5  2027-01-12T15:00:00+01:00   70,000  2.05-2.23  3h18m  13,347  35,592     111,223  160,162   26,471   1,309
    Latest accepted launch: 2027-01-12T15:00:00+01:00 at 70,000 Sm3/h, with 1,309 L spare.

    Rejected 5:
    2027-01-11T03:00:00+01:00 at 70,000 Sm3/h not tried: the last pig isn't cleared until 2027-01-11T04:30:00+01:00
    2027-01-13T03:00:00+01:00 at 70,000 Sm3/h floods the catcher by 1,721 L: slug 163,792 L > 135,000 L free + 27,071 L drained
    2027-01-11T03:00:00+01:00 at 130,000 Sm3/h not tried: the last pig isn't cleared until 2027-01-11T04:30:00+01:00
    2027-01-12T15:00:00+01:00 at 130,000 Sm3/h floods the catcher by 11,497 L: slug 160,162 L > 135,000 L free + 13,665 L drained
    2027-01-13T03:00:00+01:00 at 130,000 Sm3/h floods the catcher by 14,817 L: slug 163,792 L > 135,000 L free + 13,975 L drained

    Segment holdups: 12 computed, 68 reused.
    """
  expect_report(study, 0, report)
}

test "what comes in while the pumps are out takes up room, at each plan's own rate" with scenarios {
  study = StudyFile {
    ..offshore_example,
    free_volume_l: 175_000,
    drain_changes: [(jan(12, "06:00"), 0)],
  }

  report = """
    Accepted 4 of 12 plans, best first. Volumes are in liters.
    Rank  Launch                       Sm3/h    Pig m/s   Trip     Oil   Water  Condensate     Slug  Drained   Spare
       1  2027-01-11T06:00:00+01:00  160,000  3.97-4.51  1h40m  13,956  37,215     116,296  167,467   13,648  21,181
       2  2027-01-11T06:00:00+01:00  130,000  3.23-3.59  2h04m  14,514  38,704     120,949  174,167   17,869  18,702
       3  2027-01-11T06:00:00+01:00  100,000  2.48-2.71  2h43m  15,210  40,559     126,747  182,516   24,764  17,248
       4  2027-01-12T06:00:00+01:00  130,000  3.81-4.31  1h45m  14,514  38,704     120,949  174,167        0     833

    Rejected 8:
    2027-01-11T06:00:00+01:00 at 70,000 Sm3/h not tried: pig too slow (1.73 < 2.00 m/s) in segment 1 (riser), with 78 bar at the launcher
    2027-01-12T06:00:00+01:00 at 70,000 Sm3/h floods the catcher by 19,276 L: slug 194,276 L > 175,000 L free + 0 L drained, draining at 0 L/min
    2027-01-13T06:00:00+01:00 at 70,000 Sm3/h floods the catcher by 59,920 L: slug 174,440 L + 60,480 L backlog > 175,000 L free + 0 L drained, draining at 0 L/min
    2027-01-12T06:00:00+01:00 at 100,000 Sm3/h floods the catcher by 7,516 L: slug 182,516 L > 175,000 L free + 0 L drained, draining at 0 L/min
    2027-01-13T06:00:00+01:00 at 100,000 Sm3/h floods the catcher by 75,192 L: slug 163,792 L + 86,400 L backlog > 175,000 L free + 0 L drained, draining at 0 L/min
    2027-01-13T06:00:00+01:00 at 130,000 Sm3/h floods the catcher by 93,247 L: slug 155,927 L + 112,320 L backlog > 175,000 L free + 0 L drained, draining at 0 L/min
    2027-01-12T06:00:00+01:00 at 160,000 Sm3/h not tried: pig too fast (5.15 > 5.00 m/s) in segment 3 (shelf), with 66 bar at the launcher
    2027-01-13T06:00:00+01:00 at 160,000 Sm3/h not tried: pig too fast (5.15 > 5.00 m/s) in segment 3 (shelf), with 66 bar at the launcher

    Segment holdups: 28 computed, 20 reused.
    """
  expect_report(study, 0, report)
}

test "pumps that are back before the slug arrives drain it, but not its backlog" with scenarios {
  study = StudyFile {
    ..history_example,
    drain_changes: [(jan(12, "02:00"), 0), (jan(12, "04:50"), 2500)],
    launches: (jan(12, "03:00"), jan(12, "03:00"), 720),
  }

  report = """
    Accepted 2 of 2 plans, best first. Volumes are in liters.
    Rank  Launch                       Sm3/h    Pig m/s   Trip    Oil   Water  Condensate     Slug  Backlog  Drained   Spare
       1  2027-01-12T03:00:00+01:00   70,000  2.05-2.23  3h18m  9,747  25,992      81,223  116,962    3,600   19,331  33,769
       2  2027-01-12T03:00:00+01:00  130,000  3.81-4.31  1h45m  9,747  25,992      81,223  116,962    3,600        0  14,438
    Latest accepted launch: 2027-01-12T03:00:00+01:00 at 70,000 Sm3/h, with 33,769 L spare.

    Segment holdups: 12 computed, 12 reused.
    """
  expect_report(study, 0, report)
}

test "a backlog follows the running rates and the drain rates, and stops at 0" with scenarios {
  study = StudyFile {
    ..history_example,
    drain_changes: [
      (jan(11, "12:00"), 100),
      ("2027-01-11T16:00:07+01:00", 20),
      (jan(12, "02:55"), 2500),
    ],
    launches: (jan(12, "02:55"), jan(12, "03:05"), 5),
    gas_rates: (70_000, 70_000, 60_000),
  }

  report = """
    Accepted 3 of 3 plans, best first. Volumes are in liters.
    Rank  Launch                      Sm3/h    Pig m/s   Trip    Oil   Water  Condensate     Slug  Backlog  Drained   Spare
       1  2027-01-12T03:05:00+01:00  70,000  2.05-2.23  3h18m  9,772  26,058      81,431  117,261    3,954   19,380  33,165
       2  2027-01-12T03:00:00+01:00  70,000  2.05-2.23  3h18m  9,747  25,992      81,223  116,962   16,154   19,331  21,215
       3  2027-01-12T02:55:00+01:00  70,000  2.05-2.23  3h18m  9,722  25,925      81,014  116,661   28,354   19,281   9,266
    Latest accepted launch: 2027-01-12T03:05:00+01:00 at 70,000 Sm3/h, with 33,165 L spare.

    Segment holdups: 12 computed, 24 reused.
    """
  expect_report(study, 0, report)
}

test "a backlog above the free volume floods, however fast the slug would drain" with scenarios {
  study = StudyFile {
    free_volume_l: 4680,
    drain_changes: [(jan(13, "05:00"), 0), (jan(13, "06:30"), 100_000)],
    pressures: fall_at_ten,
    settle_min: 2160,
    launches: (jan(13, "06:00"), jan(13, "06:01"), 1),
  }

  report = """
    Accepted 1 of 2 plans, best first. Volumes are in liters.
    Rank  Launch                       Sm3/h    Pig m/s   Trip     Oil   Water  Condensate     Slug  Backlog  Drained  Spare
       1  2027-01-13T06:00:00+01:00  130,000  3.81-4.31  1h45m  12,994  34,651     108,282  155,927    4,680  155,927      0

    Rejected 1:
    2027-01-13T06:01:00+01:00 at 130,000 Sm3/h floods the catcher by 78 L: slug 155,927 L + 4,758 L backlog > 4,680 L free + 155,927 L drained, draining at 100,000 L/min

    Segment holdups: 4 computed, 4 reused.
    """
  expect_report(study, 0, report)
}

// The line runs at 70,000 Sm³/h, and at 130,000 for an hour before it's shut in at 01:00 on the
// 12th.
const at_shut_in = StudyFile {
  settle_min: 2160,
  running_rates: [(jan(11, "00:00"), 70_000), (jan(12, "00:00"), 130_000)],
  launches: (jan(12, "01:00"), jan(12, "01:00"), 1440),
}

// The shut-in lasts 47 hours, and is given as README.md advises.
test "a launch on restarting floods as one did at the shut-in" with scenarios {
  study = StudyFile {
    ..at_shut_in,
    settle_min: 2160 + 47 * 60,
    launches: (jan(14, "00:00"), jan(14, "00:00"), 1440),
  }

  report = """
    Accepted 0 of 1 plan.

    Rejected 1:
    2027-01-14T00:00:00+01:00 at 130,000 Sm3/h floods the catcher by 9,557 L: slug 174,440 L > 150,000 L free + 14,883 L drained

    Segment holdups: 8 computed, 0 reused.
    """
  expect_report(study, 1, report)
}

test "a launch just as the line is shut in floods" with scenarios {
  with_tool(() => {
    expect run_on(at_shut_in).stdout.contains("floods the catcher by 9,557 L")
  })
}

test "each entry of a by-the-minute forecast counts, though most repeat a pressure" with scenarios {
  // They begin at 05:45.
  pressures = List.filled_by(30, index => {
    minute = 345 + index
    (jan(13, "0{minute / 60}:{(minute % 60).zero_pad(2)}"), if index % 3 == 2 { 67 } else { 66 })
  })

  study = StudyFile {
    pressures,
    settle_min: 10,
    launches: (jan(13, "06:00"), jan(13, "06:00"), 1440),
    gas_rates: (70_000, 160_000, 30_000),
  }

  report = """
    Accepted 3 of 4 plans, best first. Volumes are in liters.
    Rank  Launch                       Sm3/h    Pig m/s   Trip     Oil   Water  Condensate     Slug  Drained  Spare
       1  2027-01-13T06:00:00+01:00  130,000  3.76-4.31  1h46m  13,122  34,992     109,348  157,462   13,435  5,973
       2  2027-01-13T06:00:00+01:00  100,000  2.89-3.24  2h20m  13,783  36,754     114,854  165,391   18,803  3,412
       3  2027-01-13T06:00:00+01:00   70,000  2.02-2.23  3h21m  14,679  39,142     122,318  176,139   29,111  2,972

    Rejected 1:
    2027-01-13T06:00:00+01:00 at 160,000 Sm3/h not tried: pig too fast (5.15 > 5.00 m/s) in segment 3 (shelf), with 66 bar at the launcher

    Segment holdups: 24 computed, 276 reused.
    """
  expect_report(study, 0, report)
}

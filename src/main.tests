// These tests run the real main on a simulated machine.
import server/scenarios { CommandResult, run_command, start_command }
import ./samples {
  in_january, last_pig_json, offshore_json, offshore_with, with_drain_changes, with_history,
}

const offshore_report: [u8] = embed "../examples/offshore.out"
const history_json: [u8] = embed "../examples/history.json"
const history_report: [u8] = embed "../examples/history.out"

fn with_tool(scene: fn()) {
  scenarios.run(
    main,
    autostart: false,
    files: [("offshore.json", offshore_json.utf8_lossy())],
    scene,
  )
}

test "the example, from a file or standard input" with scenarios {
  with_tool(() => {
    expected = CommandResult { stdout: offshore_report.utf8_lossy() }
    expect run_command("offshore.json") == expected
    expect run_command("", input: offshore_json.utf8_lossy()) == expected
    expect run_command("-", input: offshore_json.utf8_lossy()) == expected
  })
}

test "the example with a history" with scenarios {
  with_tool(() => {
    expect run_command("", input: history_json.utf8_lossy())
      == CommandResult { stdout: history_report.utf8_lossy() }
  })
}

test "if no plan fits, it says why for each and exits with 1" with scenarios {
  with_tool(() => {
    result = run_command("", input: offshore_with("150000", "0"))
    expect result.exit_code == 1
    expect result.stdout.starts_with("Accepted 0 of 12 plans.\n\nRejected 12:\n")
    expect result.stdout.count("floods the catcher") == 9
    expect result.stdout.count("not tried") == 3
  })
}

test "if every plan fits, none is listed as rejected" with scenarios {
  with_tool(() => {
    input = offshore_with("150000", "900000")
      .replace(`_m_s": 2`, `_m_s": 1`)
      .replace(`_m_s": 5`, `_m_s": 9`)
    result = run_command("", input: input)
    expect result.stdout.starts_with("Accepted 12 of 12 plans, best first.")
    expect not result.stdout.contains("Rejected")
  })
}

test "a line that can't carry the gas, with a name that would upset a terminal" with scenarios {
  with_tool(() => {
    input = offshore_with(`110, "diameter_mm": 390`, `110, "diameter_mm": 20`)
      .replace("riser", `a\nb\u001b`)
    expect run_command("", input: input).stdout.lines()[3]
      == "2027-01-11T06:00:00+01:00 at 70,000 Sm3/h not tried: pressure falls below one atmosphere in segment 1 (a�b�), with 78 bar at the launcher"
  })
}

test "input that can't be used exits with 2" with scenarios {
  with_tool(() => {
    expect run_command("x")
      == CommandResult { exit_code: 2, stderr: "pigplan: \"x\": no such file or folder\n" }
    expect run_command("", input: offshore_with("150000", "-1")) == CommandResult {
      exit_code: 2,
      stderr: "pigplan: \"catcher.free_volume_l\": must be 0 to 1000000000\n",
    }

    expect run_command("--nonsense").exit_code == 2
  })
}

test "a reader that goes away ends the tool with 141" with scenarios {
  with_tool(() => {
    process = start_command("offshore.json")
    process.close_output()
    expect process.wait_for_exit(1m) == 141
  })
}

// The example's line and fluids. Each pressure is a time in January and the bar from then, and
// `launches` and `rates` are each a first, a last and a step.
fn january_study(
  pressures: [(Text, Int)],
  settle_min: Int?,
  launches: (Str, Str, Int),
  rates: (Int, Int, Int),
  free_volume_l: Int = 150_000,
) -> Text {
  example = offshore_json.utf8_lossy()
  (line_and_fluids, _) = example.cut_text(`"catcher"`)
  periods = pressures.map(((from, bar)) => "\{\"from\": \"{in_january(from)}\", \"bar\": {bar}}")
  settling = if settle_min is some(minutes) { ", \"settle_min\": {minutes}" } else { "" }
  (first, last) = (in_january(launches.0), in_january(launches.1))
  """
    {line_and_fluids}
    "catcher": \{"free_volume_l": {free_volume_l}, "drain_l_per_min": 2500},
    "inlet_pressure": \{"step_bar": 0.5, "forecast": [{periods.join(", ")}]{settling}},
    "window": \{
      "launch": \{"first": "{first}", "last": "{last}", "step_min": {launches.2}},
      "gas_rate_sm3_h": \{"min": {rates.0}, "max": {rates.1}, "step": {rates.2}}}}
    """
}

// The same, with each time a time of day on the 11th.
fn day_study(
  pressures: [(Str, Int)],
  settle_min: Int?,
  launches: (Str, Str, Int),
  rates: (Int, Int, Int) = (130_000, 130_000, 1000),
  free_volume_l: Int = 150_000,
) -> Text {
  dated = pressures.map(((from, bar)) => ("11T{from}", bar))
  (first, last) = ("11T{launches.0}", "11T{launches.1}")
  january_study(dated, settle_min, (first, last, launches.2), rates, free_volume_l)
}

const fall_at_ten: [(Str, Int)] = [("00:00", 78), ("10:00", 66)]

fn expect_report(input: Str, exit_code: u8, report: Str) {
  with_tool(() => {
    expect run_command("", input: input) == CommandResult { exit_code, stdout: "{report}\n" }
  })
}

fn expect_refusal(input: Str, name: Str) {
  with_tool(() => {
    result = run_command("", input: input)
    expect result.exit_code == 2 and result.stdout == "" and result.stderr.contains(name)
  })
}

test "a launch as the pressure falls floods like one a minute before" with scenarios {
  report = """
    Accepted 0 of 2 plans.

    Rejected 2:
    2027-01-11T09:59:00+01:00 at 130,000 Sm3/h floods the catcher by 9,307 L: slug 174,167 L > 150,000 L free + 14,860 L drained
    2027-01-11T10:00:00+01:00 at 130,000 Sm3/h floods the catcher by 9,307 L: slug 174,167 L > 150,000 L free + 14,860 L drained

    Segment holdups: 8 computed, 8 reused.
    """
  input = day_study(fall_at_ten, 2160, ("09:59", "10:00", 1))
  expect_report(input, 1, report)
}

test "a pressure that ended exactly the settling time ago doesn't count" with scenarios {
  report = """
    Accepted 1 of 2 plans, best first. Volumes are in liters.
    Rank  Launch                       Sm3/h    Pig m/s   Trip     Oil   Water  Condensate     Slug  Drained  Spare
       1  2027-01-11T12:00:00+01:00  130,000  3.81-4.31  1h45m  12,994  34,651     108,282  155,927   13,304  7,377

    Rejected 1:
    2027-01-11T11:59:00+01:00 at 130,000 Sm3/h floods the catcher by 9,307 L: slug 174,167 L > 150,000 L free + 14,860 L drained

    Segment holdups: 8 computed, 4 reused.
    """
  input = day_study(fall_at_ten, 120, ("11:59", "12:00", 1))
  expect_report(input, 0, report)
}

test "with no settling time, a pressure stops counting as it ends" with scenarios {
  report = """
    Accepted 1 of 2 plans, best first. Volumes are in liters.
    Rank  Launch                       Sm3/h    Pig m/s   Trip     Oil   Water  Condensate     Slug  Drained  Spare
       1  2027-01-11T10:00:00+01:00  130,000  3.81-4.31  1h45m  12,994  34,651     108,282  155,927   13,304  7,377

    Rejected 1:
    2027-01-11T09:59:00+01:00 at 130,000 Sm3/h floods the catcher by 9,307 L: slug 174,167 L > 150,000 L free + 14,860 L drained

    Segment holdups: 8 computed, 4 reused.
    """
  input = day_study(fall_at_ten, 0, ("09:59", "10:00", 1))
  expect_report(input, 0, report)
}

test "an earlier pressure counts though a pig would have been too slow at it" with scenarios {
  report = """
    Accepted 1 of 1 plan, best first. Volumes are in liters.
    Rank  Launch                      Sm3/h    Pig m/s   Trip     Oil   Water  Condensate     Slug  Drained   Spare
       1  2027-01-11T12:00:00+01:00  70,000  2.05-2.23  3h18m  16,190  43,173     134,913  194,276   32,109  12,833

    Segment holdups: 8 computed, 0 reused.
    """
  input = day_study(fall_at_ten, 600, ("12:00", "12:00", 60), (70_000, 70_000, 1000), 175_000)
  expect_report(input, 0, report)
}

test "the slug is the largest of all the earlier pressures" with scenarios {
  report = """
    Accepted 4 of 4 plans, best first. Volumes are in liters.
    Rank  Launch                       Sm3/h    Pig m/s   Trip     Oil   Water  Condensate     Slug  Drained   Spare
       1  2027-01-11T14:00:00+01:00  130,000  3.81-4.31  1h45m  12,994  34,651     108,282  155,927   13,304  27,377
       2  2027-01-11T10:00:00+01:00  130,000  3.81-4.31  1h45m  14,027  37,405     116,889  168,321   14,361  16,040
       3  2027-01-11T12:00:00+01:00  130,000  3.81-4.31  1h45m  14,027  37,405     116,889  168,321   14,361  16,040
       4  2027-01-11T08:00:00+01:00  130,000  3.81-4.31  1h45m  15,350  40,933     127,915  184,198   15,716   1,518

    Segment holdups: 16 computed, 24 reused.
    """
  input = day_study(
    [("00:00", 60), ("02:00", 85), ("03:00", 58), ("05:00", 74), ("07:00", 66)],
    360,
    ("08:00", "14:00", 120),
    free_volume_l: 170_000,
  )
  expect_report(input, 0, report)
}

test "an earlier pressure that gives out stops a plan, unless its pig's trip does first"
    with scenarios {
  report = """
    Accepted 1 of 4 plans, best first. Volumes are in liters.
    Rank  Launch                       Sm3/h    Pig m/s   Trip     Oil   Water  Condensate     Slug  Drained  Spare
       1  2027-01-11T14:00:00+01:00  130,000  3.81-4.31  1h45m  12,994  34,651     108,282  155,927   13,304  7,377

    Rejected 3:
    2027-01-11T10:00:00+01:00 at 130,000 Sm3/h not tried: pressure falls below one atmosphere in segment 2 (seabed), with 8 bar at the launcher
    2027-01-11T10:00:00+01:00 at 160,000 Sm3/h not tried: pig too fast (5.15 > 5.00 m/s) in segment 3 (shelf), with 66 bar at the launcher
    2027-01-11T14:00:00+01:00 at 160,000 Sm3/h not tried: pig too fast (5.15 > 5.00 m/s) in segment 3 (shelf), with 66 bar at the launcher

    Segment holdups: 4 computed, 0 reused.
    """
  input = day_study(
    [("00:00", 66), ("06:00", 8), ("08:00", 66)],
    240,
    ("10:00", "14:00", 240),
    (130_000, 160_000, 30_000),
  )
  expect_report(input, 0, report)
}

test "one pressure needs no settling time" with scenarios {
  report = """
    Accepted 1 of 1 plan, best first. Volumes are in liters.
    Rank  Launch                       Sm3/h    Pig m/s   Trip     Oil   Water  Condensate     Slug  Drained  Spare
       1  2027-01-11T12:00:00+01:00  130,000  3.81-4.31  1h45m  12,994  34,651     108,282  155,927   13,304  7,377

    Segment holdups: 4 computed, 0 reused.
    """
  input = day_study([("00:00", 66)], none, ("12:00", "12:00", 60))
  expect_report(input, 0, report)
}

test "several pressures with no settling time are refused" with scenarios {
  expect_refusal(day_study(fall_at_ten, none, ("12:00", "12:00", 60)), "settle_min")
}

test "with no settling time, a morning's plans are judged by their own trips alone" with scenarios {
  report = """
    Accepted 3 of 12 plans, best first. Volumes are in liters.
    Rank  Launch                       Sm3/h    Pig m/s   Trip     Oil   Water  Condensate     Slug  Drained  Spare
       1  2027-01-11T12:00:00+01:00  130,000  3.81-4.31  1h45m  12,994  34,651     108,282  155,927   13,304  7,377
       2  2027-01-11T12:00:00+01:00  100,000  2.93-3.24  2h17m  13,650  36,398     113,744  163,792   18,622  4,830
       3  2027-01-11T12:00:00+01:00   70,000  2.05-2.23  3h18m  14,537  38,765     121,138  174,440   28,831  4,391

    Rejected 9:
    2027-01-11T06:00:00+01:00 at 70,000 Sm3/h not tried: pig too slow (1.73 < 2.00 m/s) in segment 1 (riser), with 78 bar at the launcher
    2027-01-11T09:00:00+01:00 at 70,000 Sm3/h not tried: pig too slow (1.73 < 2.00 m/s) in segment 1 (riser), with 78 bar at the launcher
    2027-01-11T06:00:00+01:00 at 100,000 Sm3/h floods the catcher by 7,752 L: slug 182,516 L > 150,000 L free + 24,764 L drained
    2027-01-11T09:00:00+01:00 at 100,000 Sm3/h floods the catcher by 11,766 L: slug 182,516 L > 150,000 L free + 20,750 L drained
    2027-01-11T06:00:00+01:00 at 130,000 Sm3/h floods the catcher by 6,298 L: slug 174,167 L > 150,000 L free + 17,869 L drained
    2027-01-11T09:00:00+01:00 at 130,000 Sm3/h floods the catcher by 9,307 L: slug 174,167 L > 150,000 L free + 14,860 L drained
    2027-01-11T06:00:00+01:00 at 160,000 Sm3/h floods the catcher by 3,819 L: slug 167,467 L > 150,000 L free + 13,648 L drained
    2027-01-11T09:00:00+01:00 at 160,000 Sm3/h not tried: pig too fast (5.15 > 5.00 m/s) in segment 3 (shelf), with 66 bar at the launcher
    2027-01-11T12:00:00+01:00 at 160,000 Sm3/h not tried: pig too fast (5.15 > 5.00 m/s) in segment 3 (shelf), with 66 bar at the launcher

    Segment holdups: 24 computed, 16 reused.
    """
  input = day_study(fall_at_ten, 0, ("06:00", "12:00", 180), (70_000, 160_000, 30_000))
  expect_report(input, 0, report)
}

test "every plan sweeps up what the line gathered at its running rate" with scenarios {
  report = """
    Accepted 1 of 4 plans, best first. Volumes are in liters.
    Rank  Launch                      Sm3/h    Pig m/s   Trip     Oil   Water  Condensate     Slug  Drained  Spare
       1  2027-01-13T06:00:00+01:00  70,000  2.05-2.23  3h18m  14,537  38,765     121,138  174,440   28,831  4,391

    Rejected 3:
    2027-01-13T06:00:00+01:00 at 100,000 Sm3/h floods the catcher by 4,608 L: slug 174,440 L > 150,000 L free + 19,832 L drained
    2027-01-13T06:00:00+01:00 at 130,000 Sm3/h floods the catcher by 9,557 L: slug 174,440 L > 150,000 L free + 14,883 L drained
    2027-01-13T06:00:00+01:00 at 160,000 Sm3/h not tried: pig too fast (5.15 > 5.00 m/s) in segment 3 (shelf), with 66 bar at the launcher

    Segment holdups: 4 computed, 8 reused.
    """
  planned =
    january_study([("11T00:00", 66)], none, ("13T06:00", "13T06:00", 60), (70_000, 160_000, 30_000))
  input = with_history(planned, [("11T00:00", 70_000)])
  expect_report(input, 0, report)
}

test "a running rate counts from when it begins until it has settled" with scenarios {
  report = """
    Accepted 4 of 6 plans, best first. Volumes are in liters.
    Rank  Launch                       Sm3/h    Pig m/s   Trip     Oil   Water  Condensate     Slug  Drained   Spare
       1  2027-01-12T22:00:00+01:00   70,000  2.05-2.23  3h18m  12,994  34,651     108,282  155,927   25,771  19,844
       2  2027-01-12T22:01:00+01:00   70,000  2.05-2.23  3h18m  13,650  36,398     113,744  163,792   27,071  13,279
       3  2027-01-12T22:00:00+01:00  130,000  3.81-4.31  1h45m  12,994  34,651     108,282  155,927   13,304   7,377
       4  2027-01-12T22:01:00+01:00  130,000  3.81-4.31  1h45m  13,650  36,398     113,744  163,792   13,975     183

    Rejected 2:
    2027-01-12T21:59:00+01:00 at 70,000 Sm3/h floods the catcher by 10,507 L: slug 192,287 L > 150,000 L free + 31,780 L drained
    2027-01-12T21:59:00+01:00 at 130,000 Sm3/h floods the catcher by 25,881 L: slug 192,287 L > 150,000 L free + 16,406 L drained

    Segment holdups: 12 computed, 28 reused.
    """
  planned =
    january_study([("11T00:00", 66)], 2160, ("12T21:59", "12T22:01", 1), (70_000, 130_000, 60_000))
  input =
    with_history(planned, [("10T00:00", 40_000), ("11T10:00", 130_000), ("12T22:01", 100_000)])
  expect_report(input, 0, report)
}

test "a rate and a pressure count together only if they were in force together" with scenarios {
  report = """
    Accepted 0 of 3 plans.

    Rejected 3:
    2027-01-11T09:00:00+01:00 at 100,000 Sm3/h floods the catcher by 345 L: slug 169,630 L > 150,000 L free + 19,285 L drained
    2027-01-11T10:00:00+01:00 at 100,000 Sm3/h floods the catcher by 4,608 L: slug 174,440 L > 150,000 L free + 19,832 L drained
    2027-01-11T11:00:00+01:00 at 100,000 Sm3/h floods the catcher by 4,608 L: slug 174,440 L > 150,000 L free + 19,832 L drained

    Segment holdups: 12 computed, 20 reused.
    """
  planned = january_study(
    [("11T00:00", 78), ("11T10:00", 66)],
    2160,
    ("11T09:00", "11T11:00", 60),
    (100_000, 100_000, 1),
  )
  input =
    with_history(planned, [("10T00:00", 150_000), ("10T18:00", 160_000), ("11T10:00", 70_000)])
  expect_report(input, 1, report)
}

test "a state that gives out stops a plan, unless its pig's trip does first" with scenarios {
  report = """
    Accepted 2 of 6 plans, best first. Volumes are in liters.
    Rank  Launch                       Sm3/h    Pig m/s   Trip     Oil   Water  Condensate     Slug  Drained  Spare
       1  2027-01-11T05:30:00+01:00  130,000  3.81-4.31  1h45m  12,803  34,142     106,691  153,636   13,108  9,472
       2  2027-01-11T07:00:00+01:00  130,000  3.81-4.31  1h45m  12,803  34,142     106,691  153,636   13,108  9,472

    Rejected 4:
    2027-01-11T04:00:00+01:00 at 130,000 Sm3/h not tried: pressure falls below one atmosphere in segment 3 (shelf), with 20 bar at the launcher, running at 140,000 Sm3/h
    2027-01-11T04:00:00+01:00 at 160,000 Sm3/h not tried: pig too fast (5.15 > 5.00 m/s) in segment 3 (shelf), with 66 bar at the launcher
    2027-01-11T05:30:00+01:00 at 160,000 Sm3/h not tried: pig too fast (5.15 > 5.00 m/s) in segment 3 (shelf), with 66 bar at the launcher
    2027-01-11T07:00:00+01:00 at 160,000 Sm3/h not tried: pig too fast (5.15 > 5.00 m/s) in segment 3 (shelf), with 66 bar at the launcher

    Segment holdups: 8 computed, 4 reused.
    """
  planned = january_study(
    [("11T00:00", 20), ("11T02:00", 25), ("11T04:00", 66)],
    180,
    ("11T04:00", "11T07:00", 90),
    (130_000, 160_000, 30_000),
  )
  input = with_history(planned, [("11T00:00", 140_000)])
  expect_report(input, 0, report)
}

test "several running rates with no settling time are refused" with scenarios {
  planned =
    january_study([("11T00:00", 66)], none, ("13T06:00", "13T06:00", 60), (130_000, 130_000, 1))
  input = with_history(planned, [("11T00:00", 70_000), ("12T00:00", 130_000)])
  expect_refusal(input, "settle_min")
}

test "rates that start after the last pig are refused" with scenarios {
  planned =
    january_study([("11T00:00", 66)], none, ("13T06:00", "13T06:00", 60), (130_000, 130_000, 1))
  last_pig = last_pig_json(in_january("12T06:00"), in_january("12T09:00"), 0)
  input = with_history(planned, [("12T07:00", 130_000)], last_pig)
  expect_refusal(input, "history")
}

test "a last pig that isn't cleared comes before any other reason, in the launches' offset"
    with scenarios {
  report = """
    Accepted 0 of 4 plans.

    Rejected 4:
    2027-01-11T04:29:00+01:00 at 130,000 Sm3/h not tried: the last pig isn't cleared until 2027-01-11T04:30:00+01:00
    2027-01-11T04:30:00+01:00 at 130,000 Sm3/h not tried: pressure falls below one atmosphere in segment 2 (seabed), with 66 bar at the launcher, running at 900,000 Sm3/h
    2027-01-11T04:29:00+01:00 at 160,000 Sm3/h not tried: the last pig isn't cleared until 2027-01-11T04:30:00+01:00
    2027-01-11T04:30:00+01:00 at 160,000 Sm3/h not tried: pig too fast (5.15 > 5.00 m/s) in segment 3 (shelf), with 66 bar at the launcher

    Segment holdups: 0 computed, 0 reused.
    """
  planned = day_study([("00:00", 66)], none, ("04:29", "04:30", 1), (130_000, 160_000, 30_000))
  last_pig = last_pig_json(in_january("11T01:00"), "2027-01-11T03:30:00Z", 0)
  expect_report(with_history(planned, [("11T00:00", 900_000)], last_pig), 1, report)
}

test "the slug grows from the last pig until the line is full" with scenarios {
  report = """
    Accepted 12 of 15 plans, best first. Volumes are in liters.
    Rank  Launch                       Sm3/h    Pig m/s   Trip     Oil   Water  Condensate     Slug  Drained   Spare
       1  2027-01-11T15:00:00+01:00   70,000  2.05-2.23  3h18m   5,877  15,672      48,973   70,522   11,655  91,133
       2  2027-01-11T15:00:00+01:00  100,000  2.93-3.24  2h17m   5,877  15,672      48,973   70,522    8,017  87,495
       3  2027-01-11T15:00:00+01:00  130,000  3.81-4.31  1h45m   5,877  15,672      48,973   70,522    6,017  85,495
       4  2027-01-12T03:00:00+01:00   70,000  2.05-2.23  3h18m   9,747  25,992      81,223  116,962   19,331  52,369
       5  2027-01-12T03:00:00+01:00  100,000  2.93-3.24  2h17m   9,747  25,992      81,223  116,962   13,297  46,335
       6  2027-01-12T03:00:00+01:00  130,000  3.81-4.31  1h45m   9,747  25,992      81,223  116,962    9,979  43,017
       7  2027-01-12T15:00:00+01:00   70,000  2.05-2.23  3h18m  13,347  35,592     111,223  160,162   26,471  16,309
       8  2027-01-13T03:00:00+01:00   70,000  2.05-2.23  3h18m  13,650  36,398     113,744  163,792   27,071  13,279
       9  2027-01-12T15:00:00+01:00  100,000  2.93-3.24  2h17m  13,347  35,592     111,223  160,162   18,209   8,047
      10  2027-01-13T03:00:00+01:00  100,000  2.93-3.24  2h17m  13,650  36,398     113,744  163,792   18,622   4,830
      11  2027-01-12T15:00:00+01:00  130,000  3.81-4.31  1h45m  13,347  35,592     111,223  160,162   13,665   3,503
      12  2027-01-13T03:00:00+01:00  130,000  3.81-4.31  1h45m  13,650  36,398     113,744  163,792   13,975     183
    Latest accepted launch: 2027-01-13T03:00:00+01:00 at 70,000 Sm3/h, with 13,279 L spare.

    Rejected 3:
    2027-01-11T03:00:00+01:00 at 70,000 Sm3/h not tried: the last pig isn't cleared until 2027-01-11T04:30:00+01:00
    2027-01-11T03:00:00+01:00 at 100,000 Sm3/h not tried: the last pig isn't cleared until 2027-01-11T04:30:00+01:00
    2027-01-11T03:00:00+01:00 at 130,000 Sm3/h not tried: the last pig isn't cleared until 2027-01-11T04:30:00+01:00

    Segment holdups: 12 computed, 108 reused.
    """
  planned = january_study(
    [("11T00:00", 78), ("11T10:00", 66)],
    2160,
    ("11T03:00", "13T03:00", 720),
    (70_000, 130_000, 30_000),
  )
  last_pig = last_pig_json(in_january("11T01:00"), "2027-01-11T03:30:00Z", 5000)
  input = with_history(planned, [("10T00:00", 130_000), ("11T18:00", 100_000)], last_pig)
  expect_report(input, 0, report)
}

test "a pig may go as soon as the last is cleared, and sweeps what has entered since"
    with scenarios {
  report = """
    Accepted 2 of 6 plans, best first. Volumes are in liters.
    Rank  Launch                       Sm3/h    Pig m/s   Trip    Oil   Water  Condensate    Slug  Drained    Spare
       1  2027-01-11T10:00:00+01:00  130,000  3.81-4.31  1h45m  3,900  10,400      32,500  46,800    3,993  107,193
       2  2027-01-11T10:01:00+01:00  130,000  3.81-4.31  1h45m  3,907  10,418      32,555  46,880    4,000  107,120
    Latest accepted launch: 2027-01-11T10:01:00+01:00 at 130,000 Sm3/h, with 107,120 L spare.

    Rejected 4:
    2027-01-11T09:59:00+01:00 at 130,000 Sm3/h not tried: the last pig isn't cleared until 2027-01-11T10:00:00+01:00
    2027-01-11T09:59:00+01:00 at 160,000 Sm3/h not tried: the last pig isn't cleared until 2027-01-11T10:00:00+01:00
    2027-01-11T10:00:00+01:00 at 160,000 Sm3/h not tried: pig too fast (5.15 > 5.00 m/s) in segment 3 (shelf), with 66 bar at the launcher
    2027-01-11T10:01:00+01:00 at 160,000 Sm3/h not tried: pig too fast (5.15 > 5.00 m/s) in segment 3 (shelf), with 66 bar at the launcher

    Segment holdups: 4 computed, 4 reused.
    """
  planned =
    january_study([("11T00:00", 66)], none, ("11T09:59", "11T10:01", 1), (130_000, 160_000, 30_000))
  last_pig = last_pig_json(in_january("11T00:00"), in_january("11T10:00"), 0)
  input = with_history(planned, [("11T00:00", 130_000)], last_pig)
  expect_report(input, 0, report)
}

// The history example with drain changes. `launches` is a first and a last time in January.
fn drain_study(changes: [(Text, Int)], launches: (Str, Str) = ("11T03:00", "13T03:00")) -> Text {
  with_drain_changes(history_json.utf8_lossy(), changes)
    .replace(`"first": "2027-01-11T03:00`, "\"first\": \"2027-01-{launches.0}")
    .replace(`"last": "2027-01-13T03:00`, "\"last\": \"2027-01-{launches.1}")
}

test "two drain changes at the same moment are refused" with scenarios {
  input = drain_study([(in_january("12T12:00"), 0), ("2027-01-12T11:00:00Z", 2500)])
  expect_refusal(input, "drain_changes")
}

test "a drain change below 0 is refused" with scenarios {
  expect_refusal(drain_study([(in_january("12T12:00"), -1)]), "drain_changes")
}

test "a launch during an outage counts on no draining" with scenarios {
  report = """
    Accepted 4 of 10 plans, best first. Volumes are in liters.
    Rank  Launch                       Sm3/h    Pig m/s   Trip    Oil   Water  Condensate     Slug  Drained   Spare
       1  2027-01-11T15:00:00+01:00   70,000  2.05-2.23  3h18m  5,877  15,672      48,973   70,522   11,655  76,133
       2  2027-01-11T15:00:00+01:00  130,000  3.81-4.31  1h45m  5,877  15,672      48,973   70,522    6,017  70,495
       3  2027-01-12T03:00:00+01:00   70,000  2.05-2.23  3h18m  9,747  25,992      81,223  116,962   19,331  37,369
       4  2027-01-12T03:00:00+01:00  130,000  3.81-4.31  1h45m  9,747  25,992      81,223  116,962    9,979  28,017
    Latest accepted launch: 2027-01-12T03:00:00+01:00 at 70,000 Sm3/h, with 37,369 L spare.

    Rejected 6:
    2027-01-11T03:00:00+01:00 at 70,000 Sm3/h not tried: the last pig isn't cleared until 2027-01-11T04:30:00+01:00
    2027-01-12T15:00:00+01:00 at 70,000 Sm3/h floods the catcher by 35,962 L: slug 160,162 L + 10,800 L backlog > 135,000 L free + 0 L drained, draining at 0 L/min
    2027-01-13T03:00:00+01:00 at 70,000 Sm3/h floods the catcher by 1,721 L: slug 163,792 L > 135,000 L free + 27,071 L drained
    2027-01-11T03:00:00+01:00 at 130,000 Sm3/h not tried: the last pig isn't cleared until 2027-01-11T04:30:00+01:00
    2027-01-12T15:00:00+01:00 at 130,000 Sm3/h floods the catcher by 35,962 L: slug 160,162 L + 10,800 L backlog > 135,000 L free + 0 L drained, draining at 0 L/min
    2027-01-13T03:00:00+01:00 at 130,000 Sm3/h floods the catcher by 14,817 L: slug 163,792 L > 135,000 L free + 13,975 L drained

    Segment holdups: 12 computed, 68 reused.
    """
  input = drain_study([(in_january("12T12:00"), 0), (in_january("13T00:00"), 2500)])
  expect_report(input, 0, report)
}

test "a drain change that begins just at a launch counts toward it" with scenarios {
  report = """
    Accepted 2 of 4 plans, best first. Volumes are in liters.
    Rank  Launch                       Sm3/h    Pig m/s   Trip    Oil   Water  Condensate     Slug  Drained   Spare
       1  2027-01-12T03:00:00+01:00   70,000  2.05-2.23  3h18m  9,747  25,992      81,223  116,962   19,331  37,369
       2  2027-01-12T03:00:00+01:00  130,000  3.81-4.31  1h45m  9,747  25,992      81,223  116,962    9,979  28,017
    Latest accepted launch: 2027-01-12T03:00:00+01:00 at 70,000 Sm3/h, with 37,369 L spare.

    Rejected 2:
    2027-01-12T15:00:00+01:00 at 70,000 Sm3/h floods the catcher by 11,927 L: slug 160,162 L > 135,000 L free + 13,235 L drained, draining at 1,250 L/min
    2027-01-12T15:00:00+01:00 at 130,000 Sm3/h floods the catcher by 18,330 L: slug 160,162 L > 135,000 L free + 6,832 L drained, draining at 1,250 L/min

    Segment holdups: 12 computed, 36 reused.
    """
  input = drain_study([("2027-01-12T14:00:00Z", 1250)], ("12T03:00", "12T15:00"))
  expect_report(input, 0, report)
}

test "a drain change may come before the window, or be above the usual rate" with scenarios {
  report = """
    Accepted 0 of 4 plans.

    Rejected 4:
    2027-01-12T15:00:00+01:00 at 70,000 Sm3/h floods the catcher by 1,308,202 L: slug 160,162 L + 1,283,040 L backlog > 135,000 L free + 0 L drained, draining at 0 L/min
    2027-01-13T03:00:00+01:00 at 70,000 Sm3/h floods the catcher by 400,890 L: slug 163,792 L + 426,240 L backlog > 135,000 L free + 54,142 L drained, draining at 5,000 L/min
    2027-01-12T15:00:00+01:00 at 130,000 Sm3/h floods the catcher by 1,308,202 L: slug 160,162 L + 1,283,040 L backlog > 135,000 L free + 0 L drained, draining at 0 L/min
    2027-01-13T03:00:00+01:00 at 130,000 Sm3/h floods the catcher by 427,082 L: slug 163,792 L + 426,240 L backlog > 135,000 L free + 27,950 L drained, draining at 5,000 L/min

    Segment holdups: 12 computed, 28 reused.
    """
  changes = [(in_january("01T00:00"), 0), (in_january("13T00:00"), 5000)]
  input = drain_study(changes, ("12T15:00", "13T03:00"))
  expect_report(input, 1, report)
}

test "drain changes count without a history too" with scenarios {
  report = """
    Accepted 0 of 2 plans.

    Rejected 2:
    2027-01-13T06:00:00+01:00 at 70,000 Sm3/h floods the catcher by 12,908 L: slug 174,440 L > 150,000 L free + 11,532 L drained, draining at 1,000 L/min
    2027-01-13T06:00:00+01:00 at 130,000 Sm3/h floods the catcher by 606 L: slug 155,927 L > 150,000 L free + 5,321 L drained, draining at 1,000 L/min

    Segment holdups: 8 computed, 0 reused.
    """
  planned = january_study(
    [("11T00:00", 78), ("11T10:00", 66)],
    2160,
    ("13T06:00", "13T06:00", 60),
    (70_000, 130_000, 60_000),
  )
  input = with_drain_changes(planned, [(in_january("13T00:00"), 1000)])
  expect_report(input, 1, report)
}

test "the largest drain takes the slug and no more, and a change may come after the window"
    with scenarios {
  report = """
    Accepted 4 of 4 plans, best first. Volumes are in liters.
    Rank  Launch                       Sm3/h    Pig m/s   Trip    Oil   Water  Condensate     Slug  Backlog  Drained    Spare
       1  2027-01-11T15:00:00+01:00   70,000  2.05-2.23  3h18m  5,877  15,672      48,973   70,522        0   70,522  135,000
       2  2027-01-11T15:00:00+01:00  130,000  3.81-4.31  1h45m  5,877  15,672      48,973   70,522        0   70,522  135,000
       3  2027-01-12T03:00:00+01:00   70,000  2.05-2.23  3h18m  9,747  25,992      81,223  116,962   10,800        0    7,238
       4  2027-01-12T03:00:00+01:00  130,000  3.81-4.31  1h45m  9,747  25,992      81,223  116,962   10,800        0    7,238
    Latest accepted launch: 2027-01-12T03:00:00+01:00 at 70,000 Sm3/h, with 7,238 L spare.

    Segment holdups: 12 computed, 28 reused.
    """
  changes = [
    (in_january("11T12:00"), 1_000_000_000),
    (in_january("12T00:00"), 0),
    ("2027-02-01T00:00:00+01:00", 2500),
  ]
  input = drain_study(changes, ("11T15:00", "12T03:00"))
  expect_report(input, 0, report)
}

test "an empty list of drain changes leaves the usual rate" with scenarios {
  report = """
    Accepted 1 of 2 plans, best first. Volumes are in liters.
    Rank  Launch                      Sm3/h    Pig m/s   Trip     Oil   Water  Condensate     Slug  Drained  Spare
       1  2027-01-12T15:00:00+01:00  70,000  2.05-2.23  3h18m  13,347  35,592     111,223  160,162   26,471  1,309
    Latest accepted launch: 2027-01-12T15:00:00+01:00 at 70,000 Sm3/h, with 1,309 L spare.

    Rejected 1:
    2027-01-12T15:00:00+01:00 at 130,000 Sm3/h floods the catcher by 11,497 L: slug 160,162 L > 135,000 L free + 13,665 L drained

    Segment holdups: 12 computed, 12 reused.
    """
  input = drain_study([], ("12T15:00", "12T15:00"))
  expect_report(input, 0, report)
}

// At 70,000 Sm³/h, this launch's slug may be arriving from 18:03 until its pig is in, at 18:18. At
// 130,000, the pig is in at 16:45.
fn last_launch_with(changes: [(Str, Int)]) -> Text {
  dated = changes.map(((from, rate)) => (in_january("12T{from}"), rate))
  drain_study(dated, ("12T15:00", "12T15:00"))
}

test "a launch isn't accepted if the pumps go out before its slug is in, and it floods"
    with scenarios {
  report = """
    Accepted 0 of 2 plans.

    Rejected 2:
    2027-01-12T15:00:00+01:00 at 70,000 Sm3/h floods the catcher by 25,162 L: slug 160,162 L > 135,000 L free + 0 L drained, draining at 0 L/min
    2027-01-12T15:00:00+01:00 at 130,000 Sm3/h floods the catcher by 11,497 L: slug 160,162 L > 135,000 L free + 13,665 L drained

    Segment holdups: 12 computed, 12 reused.
    """
  expect_report(last_launch_with([("17:00", 0)]), 1, report)
}

test "a lower rate changes nothing if it misses the slug" with scenarios {
  with_tool(() => {
    usual = run_command("", input: last_launch_with([]))
    expect run_command("", input: last_launch_with([("17:00", 0), ("18:03", 2500)])) == usual
    expect run_command("", input: last_launch_with([("18:18", 0)])) == usual
    expect run_command("", input: last_launch_with([("17:00", 0), ("18:04", 2500)])).exit_code == 1
    expect run_command("", input: last_launch_with([("18:17", 0)])).exit_code == 1
  })
}

test "a lower rate that the slug meets takes from its room, and a hired pump adds to it"
    with scenarios {
  with_tool(() => {
    expect run_command("", input: last_launch_with([("17:00", 2400)])).stdout
      .contains("at 70,000 Sm3/h, with 250 L spare.")
    expect run_command("", input: last_launch_with([("17:00", 5000)])).stdout
      .contains("at 70,000 Sm3/h, with 27,780 L spare.")
  })
}

test "a flood at the usual rate names no rate, though a hired pump ran at the launch"
    with scenarios {
  with_tool(() => {
    expect run_command("", input: last_launch_with([("12:00", 9000), ("16:00", 2500)])).stdout
      .contains("by 11,497 L: slug 160,162 L > 135,000 L free + 13,665 L drained\n")
  })
}

// The offshore example with 175,000 L free, and no pumps from a time in January.
fn offshore_without_pumps(from: Str) -> Text {
  with_drain_changes(offshore_with("150000", "175000"), [(in_january(from), 0)])
}

test "a plan that fits without the pumps is ranked by the room that it then has" with scenarios {
  report = """
    Accepted 9 of 12 plans, best first. Volumes are in liters.
    Rank  Launch                       Sm3/h    Pig m/s   Trip     Oil   Water  Condensate     Slug  Drained   Spare
       1  2027-01-11T06:00:00+01:00  160,000  3.97-4.51  1h40m  13,956  37,215     116,296  167,467   13,648  21,181
       2  2027-01-13T06:00:00+01:00  130,000  3.81-4.31  1h45m  12,994  34,651     108,282  155,927        0  19,073
       3  2027-01-11T06:00:00+01:00  130,000  3.23-3.59  2h04m  14,514  38,704     120,949  174,167   17,869  18,702
       4  2027-01-11T06:00:00+01:00  100,000  2.48-2.71  2h43m  15,210  40,559     126,747  182,516   24,764  17,248
       5  2027-01-12T06:00:00+01:00  130,000  3.81-4.31  1h45m  14,514  38,704     120,949  174,167   14,860  15,693
       6  2027-01-12T06:00:00+01:00  100,000  2.93-3.24  2h17m  15,210  40,559     126,747  182,516   20,750  13,234
       7  2027-01-12T06:00:00+01:00   70,000  2.05-2.23  3h18m  16,190  43,173     134,913  194,276   32,109  12,833
       8  2027-01-13T06:00:00+01:00  100,000  2.93-3.24  2h17m  13,650  36,398     113,744  163,792        0  11,208
       9  2027-01-13T06:00:00+01:00   70,000  2.05-2.23  3h18m  14,537  38,765     121,138  174,440        0     560

    Rejected 3:
    2027-01-11T06:00:00+01:00 at 70,000 Sm3/h not tried: pig too slow (1.73 < 2.00 m/s) in segment 1 (riser), with 78 bar at the launcher
    2027-01-12T06:00:00+01:00 at 160,000 Sm3/h not tried: pig too fast (5.15 > 5.00 m/s) in segment 3 (shelf), with 66 bar at the launcher
    2027-01-13T06:00:00+01:00 at 160,000 Sm3/h not tried: pig too fast (5.15 > 5.00 m/s) in segment 3 (shelf), with 66 bar at the launcher

    Segment holdups: 28 computed, 20 reused.
    """
  input = offshore_without_pumps("13T07:00")
  expect_report(input, 0, report)
}

test "an outage counts toward the slugs that arrive in it, and no others" with scenarios {
  report = """
    Accepted 5 of 10 plans, best first. Volumes are in liters.
    Rank  Launch                       Sm3/h    Pig m/s   Trip     Oil   Water  Condensate     Slug  Drained   Spare
       1  2027-01-11T15:00:00+01:00  130,000  3.81-4.31  1h45m   5,877  15,672      48,973   70,522    6,017  70,495
       2  2027-01-11T15:00:00+01:00   70,000  2.05-2.23  3h18m   5,877  15,672      48,973   70,522        0  64,478
       3  2027-01-12T03:00:00+01:00   70,000  2.05-2.23  3h18m   9,747  25,992      81,223  116,962   19,331  37,369
       4  2027-01-12T03:00:00+01:00  130,000  3.81-4.31  1h45m   9,747  25,992      81,223  116,962    9,979  28,017
       5  2027-01-12T15:00:00+01:00   70,000  2.05-2.23  3h18m  13,347  35,592     111,223  160,162   26,471   1,309
    Latest accepted launch: 2027-01-12T15:00:00+01:00 at 70,000 Sm3/h, with 1,309 L spare.

    Rejected 5:
    2027-01-11T03:00:00+01:00 at 70,000 Sm3/h not tried: the last pig isn't cleared until 2027-01-11T04:30:00+01:00
    2027-01-13T03:00:00+01:00 at 70,000 Sm3/h floods the catcher by 1,721 L: slug 163,792 L > 135,000 L free + 27,071 L drained
    2027-01-11T03:00:00+01:00 at 130,000 Sm3/h not tried: the last pig isn't cleared until 2027-01-11T04:30:00+01:00
    2027-01-12T15:00:00+01:00 at 130,000 Sm3/h floods the catcher by 11,497 L: slug 160,162 L > 135,000 L free + 13,665 L drained
    2027-01-13T03:00:00+01:00 at 130,000 Sm3/h floods the catcher by 14,817 L: slug 163,792 L > 135,000 L free + 13,975 L drained

    Segment holdups: 12 computed, 68 reused.
    """
  input = drain_study([(in_january("11T17:00"), 0), (in_january("12T00:00"), 2500)])
  expect_report(input, 0, report)
}

test "what comes in while the pumps are out takes up room, at each plan's own rate" with scenarios {
  report = """
    Accepted 4 of 12 plans, best first. Volumes are in liters.
    Rank  Launch                       Sm3/h    Pig m/s   Trip     Oil   Water  Condensate     Slug  Drained   Spare
       1  2027-01-11T06:00:00+01:00  160,000  3.97-4.51  1h40m  13,956  37,215     116,296  167,467   13,648  21,181
       2  2027-01-11T06:00:00+01:00  130,000  3.23-3.59  2h04m  14,514  38,704     120,949  174,167   17,869  18,702
       3  2027-01-11T06:00:00+01:00  100,000  2.48-2.71  2h43m  15,210  40,559     126,747  182,516   24,764  17,248
       4  2027-01-12T06:00:00+01:00  130,000  3.81-4.31  1h45m  14,514  38,704     120,949  174,167        0     833

    Rejected 8:
    2027-01-11T06:00:00+01:00 at 70,000 Sm3/h not tried: pig too slow (1.73 < 2.00 m/s) in segment 1 (riser), with 78 bar at the launcher
    2027-01-12T06:00:00+01:00 at 70,000 Sm3/h floods the catcher by 19,276 L: slug 194,276 L > 175,000 L free + 0 L drained, draining at 0 L/min
    2027-01-13T06:00:00+01:00 at 70,000 Sm3/h floods the catcher by 59,920 L: slug 174,440 L + 60,480 L backlog > 175,000 L free + 0 L drained, draining at 0 L/min
    2027-01-12T06:00:00+01:00 at 100,000 Sm3/h floods the catcher by 7,516 L: slug 182,516 L > 175,000 L free + 0 L drained, draining at 0 L/min
    2027-01-13T06:00:00+01:00 at 100,000 Sm3/h floods the catcher by 75,192 L: slug 163,792 L + 86,400 L backlog > 175,000 L free + 0 L drained, draining at 0 L/min
    2027-01-13T06:00:00+01:00 at 130,000 Sm3/h floods the catcher by 93,247 L: slug 155,927 L + 112,320 L backlog > 175,000 L free + 0 L drained, draining at 0 L/min
    2027-01-12T06:00:00+01:00 at 160,000 Sm3/h not tried: pig too fast (5.15 > 5.00 m/s) in segment 3 (shelf), with 66 bar at the launcher
    2027-01-13T06:00:00+01:00 at 160,000 Sm3/h not tried: pig too fast (5.15 > 5.00 m/s) in segment 3 (shelf), with 66 bar at the launcher

    Segment holdups: 28 computed, 20 reused.
    """
  input = offshore_without_pumps("12T06:00")
  expect_report(input, 0, report)
}

test "pumps that are back before the slug arrives drain it, but not its backlog" with scenarios {
  report = """
    Accepted 2 of 2 plans, best first. Volumes are in liters.
    Rank  Launch                       Sm3/h    Pig m/s   Trip    Oil   Water  Condensate     Slug  Backlog  Drained   Spare
       1  2027-01-12T03:00:00+01:00   70,000  2.05-2.23  3h18m  9,747  25,992      81,223  116,962    3,600   19,331  33,769
       2  2027-01-12T03:00:00+01:00  130,000  3.81-4.31  1h45m  9,747  25,992      81,223  116,962    3,600        0  14,438
    Latest accepted launch: 2027-01-12T03:00:00+01:00 at 70,000 Sm3/h, with 33,769 L spare.

    Segment holdups: 12 computed, 12 reused.
    """
  changes = [(in_january("12T02:00"), 0), (in_january("12T04:50"), 2500)]
  input = drain_study(changes, ("12T03:00", "12T03:00"))
  expect_report(input, 0, report)
}

test "a backlog follows the running rates and the drain rates, and stops at 0" with scenarios {
  report = """
    Accepted 3 of 3 plans, best first. Volumes are in liters.
    Rank  Launch                      Sm3/h    Pig m/s   Trip    Oil   Water  Condensate     Slug  Backlog  Drained   Spare
       1  2027-01-12T03:05:00+01:00  70,000  2.05-2.23  3h18m  9,772  26,058      81,431  117,261    3,954   19,380  33,165
       2  2027-01-12T03:00:00+01:00  70,000  2.05-2.23  3h18m  9,747  25,992      81,223  116,962   16,154   19,331  21,215
       3  2027-01-12T02:55:00+01:00  70,000  2.05-2.23  3h18m  9,722  25,925      81,014  116,661   28,354   19,281   9,266
    Latest accepted launch: 2027-01-12T03:05:00+01:00 at 70,000 Sm3/h, with 33,165 L spare.

    Segment holdups: 12 computed, 24 reused.
    """
  changes = [
    (in_january("11T12:00"), 100),
    ("2027-01-11T16:00:07+01:00", 20),
    (in_january("12T02:55"), 2500),
  ]
  input = drain_study(changes, ("12T02:55", "12T03:05"))
    .replace(`"step_min": 720`, `"step_min": 5`)
    .replace(`"max": 130000`, `"max": 70000`)
  expect_report(input, 0, report)
}

test "a backlog above the free volume floods, however fast the slug would drain" with scenarios {
  report = """
    Accepted 1 of 2 plans, best first. Volumes are in liters.
    Rank  Launch                       Sm3/h    Pig m/s   Trip     Oil   Water  Condensate     Slug  Backlog  Drained  Spare
       1  2027-01-13T06:00:00+01:00  130,000  3.81-4.31  1h45m  12,994  34,651     108,282  155,927    4,680  155,927      0

    Rejected 1:
    2027-01-13T06:01:00+01:00 at 130,000 Sm3/h floods the catcher by 78 L: slug 155,927 L + 4,758 L backlog > 4,680 L free + 155,927 L drained, draining at 100,000 L/min

    Segment holdups: 4 computed, 4 reused.
    """
  planned = january_study(
    [("11T00:00", 78), ("11T10:00", 66)],
    2160,
    ("13T06:00", "13T06:01", 1),
    (130_000, 130_000, 30_000),
    free_volume_l: 4680,
  )
  changes = [(in_january("13T05:00"), 0), (in_january("13T06:30"), 100_000)]
  input = with_drain_changes(planned, changes)
  expect_report(input, 0, report)
}

// The line runs at 70,000 Sm³/h, and at 130,000 for an hour before it's shut in at 01:00 on the
// 12th. The shut-in is given as README.md advises, and the launch is on restarting.
fn launch_after_shut_in(restart: Str, shut_in_min: Int) -> Text {
  planned = january_study(
    [("11T00:00", 66)],
    2160 + shut_in_min,
    (restart, restart, 1440),
    (130_000, 130_000, 30_000),
  )
  with_history(planned, [("11T00:00", 70_000), ("12T00:00", 130_000)])
}

test "a launch on restarting floods as one did at the shut-in" with scenarios {
  report = """
    Accepted 0 of 1 plan.

    Rejected 1:
    2027-01-14T00:00:00+01:00 at 130,000 Sm3/h floods the catcher by 9,557 L: slug 174,440 L > 150,000 L free + 14,883 L drained

    Segment holdups: 8 computed, 0 reused.
    """
  input = launch_after_shut_in("14T00:00", 47 * 60)
  expect_report(input, 1, report)
}

test "a launch just as the line is shut in floods" with scenarios {
  with_tool(() => {
    expect run_command("", input: launch_after_shut_in("12T01:00", 0)).stdout
      .contains("floods the catcher by 9,557 L")
  })
}

test "each entry of a by-the-minute forecast counts, though most repeat a pressure" with scenarios {
  report = """
    Accepted 3 of 4 plans, best first. Volumes are in liters.
    Rank  Launch                       Sm3/h    Pig m/s   Trip     Oil   Water  Condensate     Slug  Drained  Spare
       1  2027-01-13T06:00:00+01:00  130,000  3.76-4.31  1h46m  13,122  34,992     109,348  157,462   13,435  5,973
       2  2027-01-13T06:00:00+01:00  100,000  2.89-3.24  2h20m  13,783  36,754     114,854  165,391   18,803  3,412
       3  2027-01-13T06:00:00+01:00   70,000  2.02-2.23  3h21m  14,679  39,142     122,318  176,139   29,111  2,972

    Rejected 1:
    2027-01-13T06:00:00+01:00 at 160,000 Sm3/h not tried: pig too fast (5.15 > 5.00 m/s) in segment 3 (shelf), with 66 bar at the launcher

    Segment holdups: 24 computed, 276 reused.
    """
  pressures = List.filled_by(30, index => {
    minute = 345 + index
    ("13T0{minute / 60}:{(minute % 60).zero_pad(2)}", if index % 3 == 2 { 67 } else { 66 })
  })

  input = january_study(pressures, 10, ("13T06:00", "13T06:00", 1440), (70_000, 160_000, 30_000))
  expect_report(input, 0, report)
}

// These tests run the real main on a simulated machine.
import server/scenarios { CommandResult, run_command, start_command }
import ./samples { offshore_json, offshore_with }

const offshore_report: [u8] = embed "../examples/offshore.out"

fn with_tool(scene: fn()) {
  scenarios.run(
    main,
    autostart: false,
    files: [("offshore.json", offshore_json.utf8_lossy())],
    scene,
  )
}

test "the example, from a file or standard input" with scenarios {
  with_tool(() => {
    expected = CommandResult { stdout: offshore_report.utf8_lossy() }
    expect run_command("offshore.json") == expected
    expect run_command("", input: offshore_json.utf8_lossy()) == expected
    expect run_command("-", input: offshore_json.utf8_lossy()) == expected
  })
}

test "if no plan fits, it says why for each and exits with 1" with scenarios {
  with_tool(() => {
    result = run_command("", input: offshore_with("150000", "0"))
    expect result.exit_code == 1
    expect result.stdout.starts_with("Accepted 0 of 12 plans.\n\nRejected 12:\n")
    expect result.stdout.count("floods the catcher") == 8
    expect result.stdout.count("not tried") == 4
  })
}

test "if every plan fits, none is listed as rejected" with scenarios {
  with_tool(() => {
    input = offshore_with("150000", "900000")
      .replace(`_m_s": 2`, `_m_s": 1`)
      .replace(`_m_s": 5`, `_m_s": 9`)
    result = run_command("", input: input)
    expect result.stdout.starts_with("Accepted 12 of 12 plans, best first.")
    expect not result.stdout.contains("Rejected")
  })
}

test "a line that can't carry the gas, with a name that would upset a terminal" with scenarios {
  with_tool(() => {
    input = offshore_with(`110, "diameter_mm": 390`, `110, "diameter_mm": 20`)
      .replace("riser", `a\nb\u001b`)
    expect run_command("", input: input).stdout.lines()[3]
      == "2027-01-11T06:00:00+01:00 at 70,000 Sm3/h not tried: pressure falls below one atmosphere in segment 1 (a�b�), with 78 bar at the launcher"
  })
}

test "input that can't be used exits with 2" with scenarios {
  with_tool(() => {
    expect run_command("x")
      == CommandResult { exit_code: 2, stderr: "pigplan: \"x\": no such file or folder\n" }
    expect run_command("", input: offshore_with("150000", "-1")) == CommandResult {
      exit_code: 2,
      stderr: "pigplan: \"catcher.free_volume_l\": must be 0 to 1000000000\n",
    }

    expect run_command("--nonsense").exit_code == 2
  })
}

test "a reader that goes away ends the tool with 141" with scenarios {
  with_tool(() => {
    process = start_command("offshore.json")
    process.close_output()
    expect process.wait_for_exit(1m) == 141
  })
}

// The example's line and fluids, on 11 January. Each pressure is a time of day and the bar from
// then, and `launches` and `rates` are each a first, a last and a step.
fn day_study(
  pressures: [(Str, Int)],
  settle_min: Int?,
  launches: (Str, Str, Int),
  rates: (Int, Int, Int) = (130_000, 130_000, 1000),
  free_volume_l: Int = 150_000,
) -> Text {
  example = offshore_json.utf8_lossy()
  (line_and_fluids, _) = example.cut_text(`"catcher"`)
  periods = pressures.map(((from, bar)) => "\{\"from\": \"{on_the_day(from)}\", \"bar\": {bar}}")
  settling = if settle_min is some(minutes) { ", \"settle_min\": {minutes}" } else { "" }
  (first, last) = (on_the_day(launches.0), on_the_day(launches.1))
  """
    {line_and_fluids}
    "catcher": \{"free_volume_l": {free_volume_l}, "drain_l_per_min": 2500},
    "inlet_pressure": \{"step_bar": 0.5, "forecast": [{periods.join(", ")}]{settling}},
    "window": \{
      "launch": \{"first": "{first}", "last": "{last}", "step_min": {launches.2}},
      "gas_rate_sm3_h": \{"min": {rates.0}, "max": {rates.1}, "step": {rates.2}}}}
    """
}

fn on_the_day(time_of_day: Str) -> Text { "2027-01-11T{time_of_day}:00+01:00" }

const fall_at_ten: [(Str, Int)] = [("00:00", 78), ("10:00", 66)]

fn expect_report(input: Str, exit_code: u8, report: Str) {
  with_tool(() => {
    expect run_command("", input: input) == CommandResult { exit_code, stdout: "{report}\n" }
  })
}

test "a launch as the pressure falls floods like one a minute before" with scenarios {
  report = """
    Accepted 0 of 2 plans.

    Rejected 2:
    2027-01-11T09:59:00+01:00 at 130,000 Sm3/h floods the catcher by 9,307 L: slug 174,167 L > 150,000 L free + 14,860 L drained
    2027-01-11T10:00:00+01:00 at 130,000 Sm3/h floods the catcher by 9,307 L: slug 174,167 L > 150,000 L free + 14,860 L drained

    Segment holdups: 8 computed, 8 reused.
    """
  input = day_study(fall_at_ten, 2160, ("09:59", "10:00", 1))
  expect_report(input, 1, report)
}

// These tests run the real main on a simulated machine.
import server/scenarios { CommandResult, run_command, start_command }
import ./samples { offshore_json, offshore_with }

const offshore_report: [u8] = embed "../examples/offshore.out"

fn with_tool(scene: fn()) {
  scenarios.run(
    main,
    autostart: false,
    files: [("offshore.json", offshore_json.utf8_lossy())],
    scene,
  )
}

test "the example, from a file or standard input" with scenarios {
  with_tool(() => {
    expected = CommandResult { stdout: offshore_report.utf8_lossy() }
    expect run_command("offshore.json") == expected
    expect run_command("", input: offshore_json.utf8_lossy()) == expected
    expect run_command("-", input: offshore_json.utf8_lossy()) == expected
  })
}

test "if no plan fits, it says why for each and exits with 1" with scenarios {
  with_tool(() => {
    result = run_command("", input: offshore_with("150000", "0"))
    expect result.exit_code == 1
    expect result.stdout.starts_with("Accepted 0 of 12 plans.\n\nRejected 12:\n")
    expect result.stdout.count("floods the catcher") == 8
    expect result.stdout.count("not tried") == 4
  })
}

test "if every plan fits, none is listed as rejected" with scenarios {
  with_tool(() => {
    input = offshore_with("150000", "900000")
      .replace(`_m_s": 2`, `_m_s": 1`)
      .replace(`_m_s": 5`, `_m_s": 9`)
    result = run_command("", input: input)
    expect result.stdout.starts_with("Accepted 12 of 12 plans, best first.")
    expect not result.stdout.contains("Rejected")
  })
}

test "a line that can't carry the gas, with a name that would upset a terminal" with scenarios {
  with_tool(() => {
    input = offshore_with(`110, "diameter_mm": 390`, `110, "diameter_mm": 20`)
      .replace("riser", `a\nb\u001b`)
    expect run_command("", input: input).stdout.lines()[3]
      == "2027-01-11T06:00:00+01:00 at 70,000 Sm3/h not tried: pressure falls below one atmosphere in segment 1 (a�b�), with 78 bar at the launcher"
  })
}

test "input that can't be used exits with 2" with scenarios {
  with_tool(() => {
    expect run_command("x")
      == CommandResult { exit_code: 2, stderr: "pigplan: \"x\": no such file or folder\n" }
    expect run_command("", input: offshore_with("150000", "-1")) == CommandResult {
      exit_code: 2,
      stderr: "pigplan: \"catcher.free_volume_l\": must be 0 to 1000000000\n",
    }

    expect run_command("--nonsense").exit_code == 2
  })
}

test "a reader that goes away ends the tool with 141" with scenarios {
  with_tool(() => {
    process = start_command("offshore.json")
    process.close_output()
    expect process.wait_for_exit(1m) == 141
  })
}

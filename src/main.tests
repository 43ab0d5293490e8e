// These tests run the real main on a simulated machine. The command's input, output and exit codes
// are tested here, and each rule for judging a plan has its own file in command/.
import server/scenarios { CommandResult, run_command, start_command }
import ./samples { history_json, offshore_json, offshore_with, with_part }
import ./study_file { StudyFile, offshore_example }

const offshore_report: [u8] = embed "../examples/offshore.out"
const history_report: [u8] = embed "../examples/history.out"

pub fn with_tool(scene: fn()) {
  scenarios.run(
    main,
    autostart: false,
    files: [("offshore.json", offshore_json.utf8_lossy())],
    scene,
  )
}

pub fn run_on(study: StudyFile) -> CommandResult { run_command("", input: study.json()) }

pub fn expect_report(study: StudyFile, exit_code: u8, report: Str) {
  with_tool(() => {
    expect run_on(study) == CommandResult { exit_code, stdout: "{report}\n" }
  })
}

pub fn expect_refusal(study: StudyFile, name: Str) {
  with_tool(() => {
    result = run_on(study)
    expect result.exit_code == 2 and result.stdout == "" and result.stderr.contains(name)
  })
}

test "the example, from a file or standard input" with scenarios {
  with_tool(() => {
    expected = CommandResult { stdout: offshore_report.utf8_lossy() }
    expect run_command("offshore.json") == expected
    expect run_command("", input: offshore_json.utf8_lossy()) == expected
    expect run_command("-", input: offshore_json.utf8_lossy()) == expected
  })
}

test "the example with a history" with scenarios {
  with_tool(() => {
    expect run_command("", input: history_json.utf8_lossy())
      == CommandResult { stdout: history_report.utf8_lossy() }
  })
}

test "if no plan fits, it says why for each and exits with 1" with scenarios {
  with_tool(() => {
    result = run_on(StudyFile { ..offshore_example, free_volume_l: 0 })
    expect result.exit_code == 1
    expect result.stdout.starts_with("Accepted 0 of 12 plans.\n\nRejected 12:\n")
    expect result.stdout.count("floods the catcher") == 9
    expect result.stdout.count("not tried") == 3
  })
}

test "if every plan fits, none is listed as rejected" with scenarios {
  with_tool(() => {
    result =
      run_on(StudyFile { ..offshore_example, pig_speeds: (1.0, 9.0), free_volume_l: 900_000 })
    expect result.stdout.starts_with("Accepted 12 of 12 plans, best first.")
    expect not result.stdout.contains("Rejected")
  })
}

test "a line that can't carry the gas, with a name that would upset a terminal" with scenarios {
  with_tool(() => {
    narrow = offshore_with(`110, "diameter_mm": 390`, `110, "diameter_mm": 20`)
    input = with_part(narrow, "riser", `a\nb\u001b`)
    expect run_command("", input: input).stdout.lines()[3]
      == "2027-01-11T06:00:00+01:00 at 70,000 Sm3/h not tried: pressure falls below one atmosphere in segment 1 (a�b�), with 78 bar at the launcher"
  })
}

test "input that can't be used exits with 2" with scenarios {
  with_tool(() => {
    expect run_command("x")
      == CommandResult { exit_code: 2, stderr: "pigplan: \"x\": no such file or folder\n" }
    expect run_on(StudyFile { ..offshore_example, free_volume_l: -1 }) == CommandResult {
      exit_code: 2,
      stderr: "pigplan: \"catcher.free_volume_l\": must be 0 to 1000000000\n",
    }

    expect run_command("--nonsense").exit_code == 2
  })
}

test "a gap between segments or a misspelled liquid is refused by name" with scenarios {
  with_tool(() => {
    (input, name) = each(
      (offshore_with(`"start_elevation_m": -20`, `"start_elevation_m": -21`), "start_elevation_m"),
      (offshore_with(`"water"`, `"watr"`), "watr"),
    )
    result = run_command("", input: input)
    expect result.exit_code == 2 and result.stdout == "" and result.stderr.contains(name)
  })
}

test "a reader that goes away ends the tool with 141" with scenarios {
  with_tool(() => {
    process = start_command("offshore.json")
    process.close_output()
    expect process.wait_for_exit(1m) == 141
  })
}

// pigplan [FILE]
//
// Reads a study from the named file, or from standard input if there's none, and prints its plans.
import cli
import io
import system
import ./planner
import ./report
import ./study

// Ranks the launch times and gas rates at which a pig won't flood the slug catcher.
data Options {
  file: cli.FileOrDash?,  // the study, in JSON (default: standard input)
}

Options is cli.Cli { file as "FILE" }

const plan_found = 0
const no_plan_found = 1
const bad_input = 2
const output_lost = 3

fn report_error(exit_code: u8, message: Str) -> u8 {
  io.report(exit_code, "pigplan: {system.unquoted_line(message)}")
}

fn main() -> u8 {
  options = cli.read<Options>("pigplan") catch e { return cli.report(e) }
  source = io.reader_or_stdin(options.file?.path()).read_all() catch e {
    return report_error(bad_input, "{e}")
  }

  given = study.read(source) catch e { return report_error(bad_input, e.message) }
  outcome = planner.search(given)
  io.with_stdout(add => add(report.text(given, outcome))) catch e {
    return report_error(output_lost, "the output is incomplete: {e}")
  }

  if outcome.ranked.is_empty() { no_plan_found } else { plan_found }
}

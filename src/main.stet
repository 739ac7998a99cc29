// The command, which reads a problem as JSON and prints its plan.
import cli
import io
import json
import system
import ../molds { Problem, make_plan }
import ./report

// Shares sole molds among shoe orders. It reads the problem from FILE, or from standard input.
data Options {
  file: cli.File?,
  json: Bool,  // print the plan as JSON
}

Options is cli.Cli { file as "FILE" }

fn read_input(file: cli.File?) -> List<u8> {
  reader = io.reader_or_stdin(file?.path())
  reader.read_all()
}

fn report_error(exit_code: u8, message: Str) -> u8 {
  io.report(exit_code, "molds: {system.unquoted_line(message)}")
}

fn main() -> u8 {
  options = cli.read<Options>("molds") catch e { return cli.report(e) }
  input = read_input(options.file) catch e { return report_error(2, "{e}") }
  problem = json.decode_strict<Problem>(input) catch e { return report_error(1, "{e}") }
  plan = make_plan(problem) catch mistake { return report_error(1, "{mistake}") }

  output = if options.json { report.as_json(plan) } else { report.as_tables(plan) }
  io.with_stdout(add => add(output)) catch e {
    return report_error(3, "the output is incomplete: {e}")
  }

  0
}

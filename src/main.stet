// The command, which reads a problem as JSON and prints its plan, or the problem at a later date.
import cli
import io
import json
import system
import time { Date }
import ../molds { Problem, advance, make_plan }
import ./report

// Shares sole molds among shoe orders. It reads the problem from FILE, or from standard input.
data Options {
  file: cli.File?,
  json: Bool,       // print the plan as JSON
  advance: Date?,   // print the problem as it stands on the morning of DATE
  plan: cli.File?,  // the plan that was followed until then, as --json prints it
} where (advance is none) == (plan is none), "--advance and --plan go together"

Options is cli.Cli {
  file as "FILE", advance as "--advance DATE", plan as "--plan PLAN"
}

fn read_input(file: cli.File?) -> List<u8> {
  reader = io.reader_or_stdin(file?.path())
  reader.read_all()
}

fn report_error(exit_code: u8, message: Str) -> u8 {
  io.report(exit_code, "molds: {system.unquoted_line(message)}")
}

fn print(output: Str) -> u8 {
  io.with_stdout(add => add(output)) catch e {
    return report_error(3, "the output is incomplete: {e}")
  }

  0
}

fn print_plan(input: [u8], as_json: Bool) -> u8 {
  problem = json.decode_strict<Problem>(input) catch e { return report_error(1, "{e}") }
  plan = make_plan(problem) catch mistake { return report_error(1, "{mistake}") }
  print(if as_json { report.as_json(plan) } else { report.as_tables(plan) })
}

fn print_advanced(input: [u8], plan_file: cli.File, date: Date) -> u8 {
  plan_input = read_input(plan_file) catch e { return report_error(2, "{e}") }
  problem = json.decode_strict<Problem>(input) catch e { return report_error(1, "{e}") }
  plan = report.from_json(plan_input) catch e { return report_error(1, "in the plan: {e}") }
  advanced = advance(problem, plan, date) catch refusal { return report_error(1, "{refusal}") }
  print(json.pretty(json.encode(advanced)) + "\n")
}

fn main() -> u8 {
  options = cli.read<Options>("molds") catch e { return cli.report(e) }
  input = read_input(options.file) catch e { return report_error(2, "{e}") }
  if options.advance is some(date) and options.plan is some(plan_file) {
    print_advanced(input, plan_file, date)
  } else {
    print_plan(input, options.json)
  }
}

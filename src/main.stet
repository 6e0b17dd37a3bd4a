// render-shares [--json | --next] [FILE]
//
// Reads a night as JSON, from the file or from standard input, and prints its plan, or the night
// that it leaves for tomorrow.
import cli
import io
import json
import render_shares { InvalidNight, Night, Plan, Report, allocate }
import system

// Shares one night of rendering among shots, and lists the frames and quality that each is granted.
data Options {
  file: cli.File?,
  as_json: Bool,  // print the plan as JSON
  next: Bool,     // print the night as it will stand once the plan has run
}

Options is cli.Cli { file as "FILE", as_json as "--json" }

// Returns what goes on standard output. With --next that's only the night, so the plan's warnings
// go to standard error.
fn answer(input: [u8], options: Options) -> Text {
  if options.next {
    plan = read_and_plan(input)
    print_warnings(plan)
    return json.pretty(json.encode(plan.next_night())) + "\n"
  }

  report = Report(read_and_plan(input))
  if options.as_json { json.pretty(json.encode(report)) + "\n" } else { report.tables() }
}

fn read_and_plan(input: [u8]) -> Plan { allocate(json.decode_strict<Night>(input)) }

// They're already safe to print, and a failure to write them has nowhere to be reported.
fn print_warnings(plan: Plan) { _ = Stderr.write(Report.warnings_of(plan)) }

// Prints the message on standard error, with any control characters escaped, and returns the code.
fn report_error(exit_code: u8, message: Str) -> u8 {
  io.report(exit_code, "render-shares: {system.unquoted_line(message)}")
}

// Returns the exit code.
fn print(output: Str) -> u8 {
  io.with_stdout(printer => printer(output)) catch e {
    return report_error(3, "the output is incomplete: {e}")
  }

  0
}

fn main() -> u8 {
  options = cli.read<Options>("render-shares", prints_help: false) catch e {
    if e.reason is :help { return print(e.help.map(line => "{line}\n").join("")) }
    return cli.report(e)
  }

  if options.next and options.as_json {
    return cli.report(cli.invalid("render-shares", "--next can't be used with --json"))
  }

  input = io.reader_or_stdin(options.file?.path()).read_all() catch e {
    return report_error(2, "{e}")
  }

  output = answer(input, options) catch e {
    return match e {
      json.Error(error) => report_error(1, error.public_message())
      InvalidNight(invalid) => report_error(1, "{invalid}")
    }
  }

  print(output)
}

// promise [FILE] [--on DATE] [--json]
//
// Reads a graduate's record, and prints the statement that the library gives for it.
import cli
import io
import json
import promise { Graduate }
import system
import time { Date }
import zone
import ./report

// Says what teaching service a graduate still owes, and the price of settling now.
data Options {
  file: cli.File?,  // the graduate's record, in JSON (default: standard input)
  on: Date?,        // the date of the statement (default: today)
  as_json: Bool,    // print the statement as JSON
}

Options is cli.Cli { file as "FILE", on as "--on DATE", as_json as "--json" }

const bad_record = 1
const cannot_start = 2
const output_lost = 3

// New Zealand is half a day ahead of UTC, so the date has to be the local one.
fn local_date() -> Date { zone.local(system.time_zone()).to_local(Clock.now()).date }

fn read_input(file: cli.File?) -> List<u8> { io.reader_or_stdin(file?.path()).read_all() }

fn report_error(exit_code: u8, message: Str) -> u8 {
  io.report(exit_code, "promise: {system.unquoted_line(message)}")
}

fn main() -> u8 {
  options = cli.read<Options>("promise") catch e { return cli.report(e) }
  today = options.on else (local_date() catch e { return report_error(cannot_start, "{e}") })
  input = read_input(options.file) catch e { return report_error(cannot_start, "{e}") }
  graduate = Graduate.from_json(input) catch e { return report_error(bad_record, "{e}") }
  statement = promise.assess(graduate, today) catch e { return report_error(bad_record, "{e}") }
  output = if options.as_json {
    json.pretty(json.encode(statement)) + "\n"
  } else {
    report.text(statement)
  }

  io.with_stdout(add => add(output)) catch e {
    return report_error(output_lost, "the output is incomplete: {e}")
  }

  0
}

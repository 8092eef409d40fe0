// promise [FILE] [--on DATE] [--jobs] [--json]
//
// Reads a graduate's record, and prints the statement that the library gives for it.
import cli
import format { Flat }
import io
import json { Json }
import promise { Earnings, Graduate, Statement }
import system
import time { Date }
import zone
import ./report

// Says what teaching service a graduate still owes, and the price of settling now.
data Options {
  file: cli.File?,  // the graduate's record, in JSON (default: standard input)
  on: Date?,        // the date of the statement (default: today)
  with_jobs: Bool,  // also show the credit that each job has earned
  as_json: Bool,    // print the statement as JSON
}

Options is cli.Cli {
  file as "FILE", on as "--on DATE", with_jobs as "--jobs", as_json as "--json"
}

// In JSON this is one object, with the statement's members and then those of the earnings.
data StatementWithJobs is Json { statement: Flat<Statement>, earnings: Flat<Earnings> }

const bad_record = 1
const cannot_start = 2
const output_lost = 3

// New Zealand is half a day ahead of UTC, so the date has to be the local one.
fn local_date() -> Date { zone.local(system.time_zone()).to_local(Clock.now()).date }

fn read_input(file: cli.File?) -> List<u8> { io.reader_or_stdin(file?.path()).read_all() }

fn report_error(exit_code: u8, message: Str) -> u8 {
  io.report(exit_code, "promise: {system.unquoted_line(message)}")
}

fn text_for(statement: Statement, earnings: Earnings?) -> Text {
  earned = earnings else return report.text(statement)
  report.text(statement) + "\n" + report.jobs_text(earned)
}

fn json_for(statement: Statement, earnings: Earnings?) -> Text {
  encoded = match earnings {
    some(earned) =>
      json.encode(StatementWithJobs { statement: Flat(statement), earnings: Flat(earned) })
    none => json.encode(statement)
  }

  json.pretty(encoded) + "\n"
}

// It's `internal` so that the tests in other files can run it.
internal fn main() -> u8 {
  options = cli.read<Options>("promise") catch e { return cli.report(e) }
  today = options.on else (local_date() catch e { return report_error(cannot_start, "{e}") })
  input = read_input(options.file) catch e { return report_error(cannot_start, "{e}") }
  graduate = Graduate.from_json(input) catch e { return report_error(bad_record, "{e}") }
  statement = promise.assess(graduate, today) catch e { return report_error(bad_record, "{e}") }
  earnings = if options.with_jobs { promise.credit_earned(graduate, today) } else { none }
  output = if options.as_json {
    json_for(statement, earnings)
  } else {
    text_for(statement, earnings)
  }

  io.with_stdout(add => add(output)) catch e {
    return report_error(output_lost, "the output is incomplete: {e}")
  }

  0
}

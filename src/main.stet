// fence-shares [FILE] [--owner NAME] [--json] [--assignments]
//
// Reads a village as JSON, settles it, and prints the settlement.
import cli
import io
import json
import system
import ./next_year
import ./problems { Problem }
import ./report
import ./settlement { Settlement }
import ./village { Village }

// Divides a village's shared fences and its repair grant among the owners.
data Options {
  file: cli.File?,    // the village, as JSON (standard input if it's left out)
  owner: Text?,       // print only this owner's statement
  as_json: Bool,      // print JSON
  assignments: Bool,  // print the stretches as assignments, for next year's village
}

Options is cli.Cli { file as "FILE", owner as "--owner NAME", as_json as "--json" }

// The ways that a run can fail. Each one holds the message for the user.
type Failure = refused(Text) | read_failed(Text) | write_failed(Text)

fn read_input(file: cli.File?) -> List<u8> {
  reader = io.reader_or_stdin(file?.path())
  reader.read_all()
}

fn render(settled: Settlement, options: Options) -> Text {
  name = options.owner else {
    return if options.as_json {
      json.encode(settled) + "\n"
    } else {
      report.village_report(settled)
    }
  }

  statements = settled.statements()
  statement = statements.first_where(statement => statement.owner == name)
    else fail Failure.refused("{Problem.unknown_owner(name)}")
  if options.as_json { json.encode(statement) + "\n" } else { report.owner_report(statement) }
}

fn render_assignments(records: Village, owner: Text?) -> Text {
  var list = next_year.assignments(records) catch problem { fail Failure.refused("{problem}") }
  if owner is some(name) {
    if not records.owners.any(known => known.name == name) {
      fail Failure.refused("{Problem.unknown_owner(name)}")
    }

    list.retain(assignment => assignment.owner == name)
  }

  json.encode(list) + "\n"
}

fn run(options: Options) {
  input = read_input(options.file) catch e { fail Failure.read_failed("{e}") }

  // It's strict, so that a misspelled rule isn't left at its default.
  records = json.decode_strict<Village>(input) catch e { fail Failure.refused("{e}") }
  settled = settlement.settle(records) catch problem { fail Failure.refused("{problem}") }
  output = if options.assignments {
    render_assignments(records, options.owner)
  } else {
    render(settled, options)
  }

  for warning in report.warning_lines(settled.warnings()) {
    Log.line("fence-shares: warning: {system.unquoted_line(warning)}")
  }

  io.with_stdout(printer => printer(output)) catch e {
    fail Failure.write_failed("the output is incomplete: {e.text()}")
  }
}

// Prints the message on standard error, with any control characters escaped, and returns the code.
fn report_error(exit_code: u8, message: Str) -> u8 {
  io.report(exit_code, "fence-shares: {system.unquoted_line(message)}")
}

fn main() -> u8 {
  options = cli.read<Options>("fence-shares") catch e { return cli.report(e) }
  run(options) catch failure {
    return match failure {
      :refused(message) => report_error(1, message)
      :read_failed(message) => report_error(2, message)
      :write_failed(message) => report_error(3, message)
    }
  }

  0
}

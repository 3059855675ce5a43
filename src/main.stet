// fence-shares [FILE] [--owner NAME] [--json] [--assignments]
//
// Reads a village as JSON, settles it, and prints the settlement.
import cli
import io
import json
import system
import ./inspection
import ./next_year
import ./problems { Problem }
import ./report
import ./settlement
import ./village { Village }
import ./warnings { Warnings }

// Divides a village's shared fences and its repair grant among the owners.
data Options {
  file: cli.File?,    // the village, as JSON (standard input if it's left out)
  owner: Text?,       // print only this owner's statement
  as_json: Bool,      // print JSON
  assignments: Bool,  // print the stretches as assignments, for next year's village
}

Options is cli.Cli { file as "FILE", owner as "--owner NAME", as_json as "--json" }

// The ways that a run can fail. Each one holds the message for the user.
type Failure = refused(Text) | read_failed(Text) | write_failed(Text)

fn read_input(file: cli.File?) -> List<u8> {
  reader = io.reader_or_stdin(file?.path())
  reader.read_all()
}

// Whether this owner's statement or assignments are to be printed.
fn Options.includes(self, owner: Str) -> Bool { @owner is none or @owner == owner }

// What goes to standard output, and what's warned of.
data Answer { output: Text, to_check: Warnings }

fn answer(records: Village, options: Options) -> Answer fails Problem {
  asked_for = if options.assignments {
    as_assignments(records, options)
  } else {
    as_statements(records, options)
  }

  // This comes last, so that a mistake in the village is reported first.
  if options.owner is some(name) and not records.owners.any(owner => owner.name == name) {
    fail Problem.unknown_owner(name)
  }

  asked_for
}

fn as_statements(records: Village, options: Options) -> Answer {
  settled = settlement.settle(records)
  output = if options.owner is none {
    if options.as_json { json_line(settled) } else { report.village_report(settled) }
  } else {
    settled.statements()
      .filter(statement => options.includes(statement.owner))
      .map(one => if options.as_json { json_line(one) } else { report.owner_report(one) })
      .join("")
  }

  Answer { output, to_check: settled.warnings() }
}

fn as_assignments(records: Village, options: Options) -> Answer {
  found = inspection.inspect(records)
  var list = next_year.assignments_along(found.fences)
  list.retain(assignment => options.includes(assignment.owner))
  Answer { output: json_line(list), to_check: found.warnings }
}

fn json_line<T: json.Json>(value: T) -> Text { json.encode(value) + "\n" }

fn run(options: Options) {
  input = read_input(options.file) catch e { fail Failure.read_failed("{e}") }

  // It's strict, so that a misspelled rule isn't left at its default.
  records = json.decode_strict<Village>(input) catch e { fail Failure.refused("{e}") }
  Answer { output, to_check } = answer(records, options) catch problem {
    fail Failure.refused("{problem}")
  }

  for warning in report.warning_lines(to_check) {
    Log.line("fence-shares: warning: {system.unquoted_line(warning)}")
  }

  io.with_stdout(printer => printer(output)) catch e {
    fail Failure.write_failed("the output is incomplete: {e.text()}")
  }
}

// Prints the message on standard error, with any control characters escaped, and returns the code.
fn report_error(exit_code: u8, message: Str) -> u8 {
  io.report(exit_code, "fence-shares: {system.unquoted_line(message)}")
}

fn main() -> u8 {
  options = cli.read<Options>("fence-shares") catch e { return cli.report(e) }
  run(options) catch failure {
    return match failure {
      :refused(message) => report_error(1, message)
      :read_failed(message) => report_error(2, message)
      :write_failed(message) => report_error(3, message)
    }
  }

  0
}

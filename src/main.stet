// The filing-check command, which reads a device's records and prints what each market requires.

import cli
import io
import json
import system
import ./dossier { BadRecords, Dossier, UnknownVersion }
import ./json_report
import ./report

const bad_input: u8 = 1
const unreadable_input: u8 = 2
const lost_output: u8 = 3

// Decides which markets must approve or be told about a version of a device.
data Options {
  records: cli.FileOrDash,  // the records in JSON, or - for standard input
  version: Text,            // the proposed version
  as_json: Bool,            // print JSON in place of text
}

Options is cli.Cli {
  records as "RECORDS", version as "VERSION", as_json as "--json"
}

fn check_filings(input: [u8], options: Options) -> Text {
  assessments = Dossier.from_json(input).assess(options.version)
  if options.as_json { return json_report.text(assessments, options.version) }
  report.text(assessments, options.version)
}

// The error's own text is meant for logs, and hides the names of versions, parts and markets.
fn json_message(error: json.Error) -> Text {
  if error.path.is_empty() { "{error.reason}" } else { "{error.path}: {error.reason}" }
}

fn complain(exit_code: u8, message: Str) -> u8 {
  io.report(exit_code, "filing-check: {system.unquoted_line(message)}")
}

// Returns the exit code.
fn print_report(output: Str) -> u8 {
  claim if result == 0 { io.printed() == output.bytes } else { result == 3 }

  // Other ways to print exit with a code of their own if the reader closes its end.
  io.write_stdout(output) catch e {
    return complain(lost_output, "the report is incomplete: {e}")
  }

  0
}

fn main() -> u8 {
  claim if succeeds and result == 0 { print_report returned 0 or cli.report returned 0 }
  claim before print_report(printed) { check_filings returned printed }

  options = cli.read<Options>("filing-check") catch e { return cli.report(e) }
  input = io.reader_or_stdin(options.records.path()).read_all() catch e {
    return complain(unreadable_input, "{e}")
  }

  output = check_filings(input, options) catch e {
    messages: List<Text> = match e {
      json.Error(error) => [json_message(error)]
      BadRecords(bad) => bad.mistakes.map(mistake => "{mistake.path}: {mistake.message}")
      UnknownVersion(unknown) => ["there is no version named {json.quote(unknown.version)}"]
    }

    for message in messages { _ = complain(bad_input, message) }
    return bad_input
  }

  print_report(output)
}

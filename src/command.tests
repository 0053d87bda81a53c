// Runs the real command on a simulated machine, and reads its answers. `input` is the records.

import json
import server/scenarios { CommandResult, run_command }
import ./helpers { sample }
import ./main

// The machine has the sample, as meter.json.
pub fn with_tool(scene: fn()) {
  scenarios.run(main.main, autostart: false, files: [("meter.json", sample)], scene)
}

// Returns the report, and expects there to be one.
pub fn printed(input: Str, arguments: Str) -> Text {
  ended = run_command("- {arguments}", input: input)
  expect ended is CommandResult { exit_code: 0, stderr: "", .. }
  ended.stdout
}

// Returns the JSON report's entry for a market, which is the EU unless another position is given.
pub fn check(input: Str, version: Str, position: Int = 0) -> json.Tree {
  json.parse(printed(input, "{version} --json")).at("markets").item(position).tree()
}

// Returns one field of each item, in one of the EU's lists.
pub fn listed(input: Str, version: Str, list: Str, field: Str) -> List<Text> {
  check(input, version).at(list).items().map(item => item.at(field).text())
}

// Returns the EU's decision and its "at least".
pub fn decided(input: Str, version: Str) -> (Text, Text) {
  entry = check(input, version)
  (entry.at("decision").text(), entry.at("at_least").text())
}

// Returns a market's decision and what's due.
pub fn decision_and_due(input: Str, version: Str, position: Int = 0) -> (Text, Text) {
  entry = check(input, version, position)
  (entry.at("decision").text(), entry.at("due").text())
}

// How the command ends when the records have just these mistakes.
pub fn refusal(messages: [Str]) -> CommandResult {
  CommandResult {
    exit_code: 1,
    stderr: messages.map(message => "filing-check: {message}\n").join(""),
  }
}

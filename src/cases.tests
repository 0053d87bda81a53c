// The owner's worked cases for notifications and rulings, run through the command.

import json
import server/scenarios { CommandResult, run_command }
import ./main

// Version A, with the differences given.
fn meter(
  supplier: Str = "S1",
  mah: Int = 220,
  colour: Str = "white",
  wall_mm: Str = "1",
  affects: Str = `["measure"]`,
) -> Text {
  """
    \{"parts": \{
      "battery": \{"kind": "hardware", "affects": {affects},
        "attributes": \{"supplier": "{supplier}", "mah": {mah}}},
      "case": \{"kind": "hardware", "affects": [],
        "attributes": \{"colour": "{colour}", "wall_mm": {wall_mm}}}
    }}
    """
}

const four_rows = `
  {"attribute": "supplier", "outcome": "notify"},
  {"attribute": "colour", "outcome": "document"},
  {"attribute": "wall_mm", "size": {"unit": "percent", "up_to": 5}, "outcome": "document"},
  {"attribute": "wall_mm", "size": {"unit": "percent", "over": 5}, "outcome": "seek_approval"}
  `

fn market(entries: [Text], approved: Str = "A", fifth_row: Str = "", total: Str = "") -> Text {
  rows: Text = if fifth_row.is_empty() { four_rows } else { "{four_rows}, {fifth_row}" }
  """
    \{"approved": "{approved}", {entries.map(entry => entry + ",").join(" ")}
      "tables": [\{"name": "Changes", "rows": [{rows}], "totals": [{total}]}]}
    """
}

fn ruling(subject: Str, outcome: Str, version: Str = "B", reference: Str = "SR-1") -> Text {
  """
    \{"from": "A", "version": "{version}", "reference": "{reference}", "outcome": "{outcome}",
      {subject}}
    """
}

fn ruled(given: [Text]) -> Text { "\"rulings\": [{given.join(", ")}]" }

fn notified(version: Str, from: Str = "A") -> Text {
  "\"notified\": \{\"from\": \"{from}\", \"version\": \"{version}\"}"
}

const on_mah = `"part": "battery", "attribute": "mah"`
const on_changes = `"table": "Changes"`

// `later` are versions B, C and so on, and `markets` are the EU and perhaps the US.
fn device(later: [Text], markets: [Text]) -> Text {
  """
    \{"kinds": ["hardware"], "attributes": ["supplier", "mah", "colour", "wall_mm"],
      "functions": ["measure", "display"],
      "designs": \{"A": {meter()}, {members(["B", "C", "D", "E"], later)}},
      "markets": \{{members(["EU", "US"], markets)}}}
    """
}

fn members(names: [Str], values: [Text]) -> Text {
  List.filled_by(values.size, at => "\"{names[at]}\": {values[at]}").join(", ")
}

fn with_tool(scene: fn()) { scenarios.run(main.main, autostart: false, scene) }

// Returns the JSON report's entry for a market, which is the EU unless another position is given.
fn check(input: Str, version: Str, position: Int = 0) -> json.Tree {
  ended = run_command("- {version} --json", input: input)
  expect ended is CommandResult { exit_code: 0, stderr: "", .. }
  json.parse(ended.stdout).at("markets").item(position).tree()
}

// Returns the decision and what's due.
fn answer(input: Str, version: Str, position: Int = 0) -> (Text, Text) {
  entry = check(input, version, position)
  (entry.at("decision").text(), entry.at("due").text())
}

test "case 3: a ruling settles only the very change that it was about" with scenarios {
  input = device(
    [
      meter(mah: 225),
      meter(mah: 225, colour: "grey"),
      meter(mah: 230),
      meter(mah: 225, affects: `["measure", "display"]`),
    ],
    [
      market(
        [ruled([ruling(on_mah, "document")])],
        fifth_row: `{"attribute": "affects", "outcome": "document"}`,
      ),
      market([]),
    ],
  )
  with_tool(() => {
    expect answer(input, "B") == ("document", "document")
    expect answer(input, "C") == ("document", "document")
    expect answer(input, "D") == ("specialist", "specialist")
    expect answer(input, "E") == ("specialist", "specialist")
    expect answer(input, "B", position: 1) == ("specialist", "specialist")
  })
}

test "case 4: neither a ruling nor a notification avoids an approval" with scenarios {
  entries = [ruled([ruling(`"part": "case", "attribute": "wall_mm"`, "document")]), notified("B")]
  input = device(
    [meter(wall_mm: "1.08")],
    [market(entries, fifth_row: `{"attribute": "wall_mm", "outcome": "specialist"}`)],
  )
  with_tool(() => {
    expect answer(input, "B") == ("seek_approval", "seek_approval")
  })
}

test "case 5: a ruling on a table settles its total while it covers every change" with scenarios {
  input = device(
    [meter(colour: "grey", wall_mm: "1.02"), meter(colour: "grey", wall_mm: "1.04")],
    [
      market(
        [ruled([ruling(on_changes, "document")])],
        total: `{"at_least": 2, "outcome": "specialist"}`,
      ),
    ],
  )
  with_tool(() => {
    expect answer(input, "B") == ("document", "document")
    expect answer(input, "C") == ("specialist", "specialist")
    expect run_command("- B", input: input).stdout.ends_with(
      "  Changes, total of 2 or more (2 changes): ask a specialist\n"
        + "    ruling SR-1: document internally\n"
    )
  })
}

test "case 7: a ruling with a mistake is refused, even if it has no effect" with scenarios {
  not_one = ": must name either a part and an attribute, or a table"
  (wrong, message) = each(
    (
      ruling(`"part": "case", "attribute": "colour"`, "document"),
      `: "colour" of "case" is the same in both versions`,
    ),
    (
      ruling(`"part": "lid", "attribute": "mah"`, "document"),
      `: "mah" of "lid" is the same in both versions`,
    ),
    (ruling(`"table": "Labels"`, "document"), `: there is no table named "Labels"`),
    (ruling("{on_changes}, {on_mah}", "document"), not_one),
    (ruling(on_changes + `, "part": "battery"`, "document"), not_one),
    (ruling(on_changes + `, "attribute": "mah"`, "document"), not_one),
    (ruling(`"part": "battery"`, "document"), not_one),
    (ruling(`"attribute": "mah"`, "document"), not_one),
    (ruling(`"table": null`, "document"), not_one),
    (ruling(on_mah, "specialist"), `.outcome: must be document, notify or seek_approval`),
    (ruling(on_mah, "nothing"), `.outcome: must be document, notify or seek_approval`),
    (ruling(on_mah, "document", reference: ""), ".reference: can't be blank"),
    (ruling(on_mah, "document", reference: " "), ".reference: can't be blank"),
    (ruling(on_mah, "document", version: "Z"), `: there is no version named "Z"`),
    (ruling(on_changes, "document").replace(`"A"`, `"Z"`), `: there is no version named "Z"`),
  )
  entries = [ruled([ruling(on_mah, "document"), wrong])]
  input = device([meter(mah: 225)], [market(entries, approved: each("A", "B"))])
  with_tool(() => {
    expect run_command("- B", input: input)
      == CommandResult { exit_code: 1, stderr: "filing-check: markets.EU.rulings[1]{message}\n" }
  })
}

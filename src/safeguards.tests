// The owner's worked cases for answers that could ask for too little, run through the command.

import json
import server/scenarios { CommandResult, run_command }
import ./main

// Version A, with the differences given.
fn meter(
  supplier: Str = "S1",
  mah: Int = 220,
  version: Str = "2.1",
  colour: Str = "white",
  wall_mm: Str = "1",
) -> Text {
  """
    \{"parts": \{
      "battery": \{"kind": "hardware", "affects": ["measure"],
        "attributes": \{"supplier": "{supplier}", "mah": {mah}}},
      "lcd": \{"kind": "hardware", "affects": ["display"], "attributes": \{"version": {version}}},
      "case": \{"kind": "hardware", "affects": [],
        "attributes": \{"colour": "{colour}", "wall_mm": {wall_mm}}}
    }}
    """
}

fn with_part(design: Str, name: Str, kind: Str, affects: Str = "[]") -> Text {
  design.replace(
    `"case":`,
    "\"{name}\": \{\"kind\": \"{kind}\", \"affects\": {affects}}, \"case\":",
  )
}

fn eu(
  approved: Str = "A",
  row: Str = `{"outcome": "document"}`,
  totals: Str = "",
  rulings: [Text] = [],
  notified: Str? = none,
) -> Text {
  told = notified.map(version => "\{\"from\": \"A\", \"version\": \"{version}\"}") else "null"
  """
    \{"approved": "{approved}", "notified": {told}, "rulings": [{rulings.join(", ")}],
      "tables": [\{"name": "Changes", "rows": [{row}], "totals": [{totals}]}]}
    """
}

fn total(at_least: Int, outcome: Str) -> Text {
  "\{\"at_least\": {at_least}, \"outcome\": \"{outcome}\"}"
}

fn ruling(
  subject: Str,
  version: Str = "B",
  outcome: Str = "seek_approval",
  reference: Str = "SR-1",
) -> Text {
  """
    \{"from": "A", "version": "{version}", "reference": "{reference}", "outcome": "{outcome}",
      {subject}}
    """
}

const on_mah = `"part": "battery", "attribute": "mah"`
const on_changes = `"table": "Changes"`

// `designs` are versions A, B and so on.
fn device(designs: [Text], market: Str = eu(), tests: Str = "") -> Text {
  versions = List.filled_by(designs.size, at => "\"{["A", "B", "C", "D"][at]}\": {designs[at]}")
  """
    \{"kinds": ["hardware", "label"], "functions": ["measure", "display"],
      "attributes": ["supplier", "mah", "version", "colour", "wall_mm"],
      "designs": \{{versions.join(", ")}}, "tests": [{tests}], "markets": \{"EU": {market}}}
    """
}

fn with_tool(scene: fn()) { scenarios.run(main.main, autostart: false, scene) }

fn printed(input: Str, arguments: Str) -> Text {
  ended = run_command("- {arguments}", input: input)
  expect ended is CommandResult { exit_code: 0, stderr: "", .. }
  ended.stdout
}

// Returns the EU's entry in the JSON report.
fn check(input: Str, version: Str) -> json.Tree {
  json.parse(printed(input, "{version} --json")).at("markets").item(0).tree()
}

fn listed(input: Str, version: Str, list: Str, field: Str) -> List<Text> {
  check(input, version).at(list).items().map(item => item.at(field).text())
}

// Returns the decision and its "at least".
fn decided(input: Str, version: Str) -> (Text, Text) {
  entry = check(input, version)
  (entry.at("decision").text(), entry.at("at_least").text())
}

// Returns the references that have lapsed on each change, and then on each total.
fn lapsed(input: Str, version: Str) -> List<Text> {
  entry = check(input, version)
  ["changes", "totals"].flat_map(
    list => entry.at(list)
      .items()
      .map(item => item.at("lapsed_rulings").items().map(reference => reference.text()).join(" "))
  )
}

const case_1_report = `
  EU (A -> C): ask a specialist, and at least document internally
    battery, mah: 220 -> 226
      affects measure
      Changes, row 1: document internally
      ruling SR-1 (seek approval) has lapsed: ask a specialist
  `

test "case 1: a strict ruling lapses when the value moves again" with scenarios {
  designs = [meter(), meter(mah: 225), meter(mah: 226)]
  input = device(designs, eu(rulings: [ruling(on_mah)]))
  again = device(designs, eu(rulings: [ruling(on_mah), ruling(on_mah, "C", "document", "SR-2")]))
  strict_row = device(designs, eu(row: `{"outcome": "seek_approval"}`, rulings: [ruling(on_mah)]))
  with_tool(() => {
    expect printed(input, "C") == "{case_1_report}\n"
    expect check(input, "C").at("changes").item(0).at("rulings").json() == "[]"
    expect lapsed(input, "C") == ["SR-1"]
    expect decided(input, "B") == ("seek_approval", "seek_approval") and lapsed(input, "B") == [""]
    expect decided(again, "C") == ("document", "document") and lapsed(again, "C") == [""]
    expect decided(strict_row, "C") == ("seek_approval", "seek_approval")
    expect lapsed(strict_row, "C") == [""]
  })
}

test "case 2: a strict ruling outlasts an approval that leaves its attribute alone" with scenarios {
  designs = [
    meter(),
    meter(colour: "grey"),
    meter(mah: 225, colour: "grey"),
    meter(mah: 230, colour: "grey"),
  ]
  unrelated = device(designs, eu("B", rulings: [ruling(on_mah, "C")]))
  granted = device(designs, eu("C", rulings: [ruling(on_mah, "C")]))
  with_tool(() => {
    for version in ["C", "D"] {
      expect decided(unrelated, version) == ("specialist", "document")
      expect lapsed(unrelated, version) == ["SR-1"]
    }

    expect decided(granted, "D") == ("document", "document") and lapsed(granted, "D") == [""]
  })
}

fn through_board(mah: Int, affects: Str = `["measure"]`) -> Text {
  with_part(meter(mah: mah).replace(`["measure"]`, `["board"]`), "board", "hardware", affects)
}

test "case 3: a strict ruling lapses when its change affects one more function" with scenarios {
  designs = [through_board(220), through_board(225), through_board(225, `["measure", "display"]`)]
  input = device(designs, eu(rulings: [ruling(on_mah)]))
  with_tool(() => {
    expect decided(input, "C") == ("specialist", "document")
    expect listed(input, "C", "changes", "part") == ["battery", "board"]
    expect listed(input, "C", "changes", "decision") == ["specialist", "document"]
    expect lapsed(input, "C") == ["SR-1", ""]
  })
}

test "case 4: a strict ruling lapses when its total gains a change" with scenarios {
  designs = [
    meter(),
    meter(supplier: "S2", mah: 225),
    meter(supplier: "S2", mah: 225, colour: "grey"),
    meter(colour: "grey", wall_mm: "1.02"),
  ]
  input = device(designs, eu(totals: total(2, "notify"), rulings: [ruling(on_changes)]))
  told =
    device(designs, eu(totals: total(2, "notify"), rulings: [ruling(on_changes)], notified: "C"))
  with_tool(() => {
    expect decided(input, "B") == ("seek_approval", "seek_approval")
    expect decided(input, "C") == ("specialist", "notify")
    expect listed(input, "C", "changes", "decision") == ["document", "document", "document"]
    expect lapsed(input, "C") == ["", "", "", "SR-1"]
    expect check(told, "C").at("due").text() == "specialist"
    expect decided(input, "D") == ("notify", "notify") and lapsed(input, "D") == ["", "", ""]
  })
}

test "each total is weighed by itself, and lapsed rulings keep the records' order" with scenarios {
  rulings = [
    ruling(on_changes, outcome: "notify", reference: "SR-3"),
    ruling(on_changes, outcome: "document", reference: "SR-2"),
    ruling(on_changes),
  ]
  totals = ["specialist", "notify", "seek_approval"].map(outcome => total(1, outcome)).join(", ")
  input = device([meter(), meter(mah: 225), meter(mah: 226)], eu(totals: totals, rulings: rulings))
  with_tool(() => {
    expect lapsed(input, "C") == ["", "SR-3 SR-1", "SR-1", ""]
    expect listed(input, "C", "totals", "decision") == ["specialist", "specialist", "seek_approval"]
  })
}

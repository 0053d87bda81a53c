// Writes a small meter's records, for the tests that run the command. They're JSON text, so that a
// test can choose how a number is written, or make a mistake that the library's types rule out.

import json
import ./evidence { CompletedTest }

// Version A, with the differences given. `affects` is the battery's.
pub fn meter(
  supplier: Str = "S1",
  mah: Int = 220,
  affects: Str = `["measure"]`,
  version: Str = "2.1",
  colour: Str = "white",
  wall_mm: Str = "1",
) -> Text {
  """
    \{"parts": \{
      "battery": \{"kind": "hardware", "affects": {affects},
        "attributes": \{"supplier": "{supplier}", "mah": {mah}}},
      "lcd": \{"kind": "hardware", "affects": ["display"], "attributes": \{"version": {version}}},
      "case": \{"kind": "hardware", "affects": [],
        "attributes": \{"colour": "{colour}", "wall_mm": {wall_mm}}}
    }}
    """
}

pub fn with_part(design: Str, name: Str, kind: Str, affects: Str = "[]") -> Text {
  design.replace(
    `"case":`,
    "\"{name}\": \{\"kind\": \"{kind}\", \"affects\": {affects}}, \"case\":",
  )
}

pub fn with_battery_renamed(design: Str) -> Text { design.replace(`"battery"`, `"cell"`) }

pub const document_all = `{"outcome": "document"}`

// No row here fits a change to `mah`.
pub const four_rows = `
  {"attribute": "supplier", "outcome": "notify"},
  {"attribute": "colour", "outcome": "document"},
  {"attribute": "wall_mm", "size": {"unit": "percent", "up_to": 5}, "outcome": "document"},
  {"attribute": "wall_mm", "size": {"unit": "percent", "over": 5}, "outcome": "seek_approval"}
  `

pub fn total(at_least: Int, outcome: Str) -> Text {
  "\{\"at_least\": {at_least}, \"outcome\": \"{outcome}\"}"
}

pub fn notice(version: Str, from: Str = "A") -> Text {
  "\{\"from\": \"{from}\", \"version\": \"{version}\"}"
}

// What a ruling may be about.
pub const on_mah = `"part": "battery", "attribute": "mah"`
pub const on_changes = `"table": "Changes"`

// A ruling from A.
pub fn ruling(subject: Str, outcome: Str, version: Str = "B", reference: Str = "SR-1") -> Text {
  """
    \{"from": "A", "version": "{version}", "reference": "{reference}", "outcome": "{outcome}",
      {subject}}
    """
}

// A market with one table, named Changes. Its rows, and its totals, are separated by commas.
pub fn market(
  approved: Str = "A",
  rows: Str = document_all,
  totals: Str = "",
  rulings: [Text] = [],
  notified: Str = "null",
) -> Text {
  """
    \{"approved": "{approved}", "notified": {notified}, "rulings": [{rulings.join(", ")}],
      "tables": [\{"name": "Changes", "rows": [{rows}], "totals": [{totals}]}]}
    """
}

// `designs` are versions A, B and so on, and `markets` are the EU and perhaps the US.
pub fn device(designs: [Text], markets: [Text] = [market()], tests: [CompletedTest] = []) -> Text {
  """
    \{"kinds": ["hardware", "label"], "functions": ["measure", "display"],
      "attributes": ["supplier", "mah", "version", "colour", "wall_mm"],
      "designs": \{{members(["A", "B", "C", "D", "E"], designs)}},
      "tests": [{tests.map(run => json.encode(run)).join(", ")}],
      "markets": \{{members(["EU", "US"], markets)}}}
    """
}

fn members(names: [Str], values: [Text]) -> Text {
  List.filled_by(values.size, at => "\"{names[at]}\": {values[at]}").join(", ")
}

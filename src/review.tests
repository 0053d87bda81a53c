import server/scenarios
import ./command { decided, listed, printed, with_tool }
import ./design { Number }
import ./helpers { design_of, part, review_without_rulings }
import ./meters
import ./size { SizeRange }
import ./tables { Row }

fn meter(wall: Number, colour: Str = "grey", font: Str = "serif") -> Design {
  design_of([
    (
      "housing",
      part("hardware", ["measure"], [("wall_mm", :number(wall)), ("colour", :text(colour))]),
    ),
    ("carton", part("label", [], [("font", :text(font))])),
  ])
}

fn hardware() -> Table {
  Table {
    name: "Hardware",
    rows: [
      Row {
        attribute: "wall_mm",
        size: SizeRange { unit: :percent, up_to: 5 },
        outcome: :document,
      },
      Row {
        attribute: "wall_mm",
        size: SizeRange { unit: :percent, over: 5 },
        outcome: :seek_approval,
      },
      Row { attribute: "colour", outcome: :notify },
    ],
  }
}

fn decision_on(approved: Design, proposed: Design) -> Decision {
  review_without_rulings([hardware()], approved, proposed, ["measure"]).decision
}

test "an unchanged design needs nothing" {
  expect review_without_rulings([], meter(100), meter(100), [])
    == Review { decision: :settled(:nothing), due: :settled(:nothing), findings: [], totals: [] }
}

test "steps that are each small add up from the approved design" {
  expect decision_on(meter(100), meter(104)) == :settled(:document)
  expect decision_on(meter(104), meter(108)) == :settled(:document)
  expect decision_on(meter(100), meter(108)) == :settled(:seek_approval)
}

test "the market needs the strictest filing of any change" {
  found = review_without_rulings([hardware()], meter(100), meter(101, "blue"), ["measure"])
  expect found.findings.map(finding => finding.decision)
    == [Decision.settled(:notify), Decision.settled(:document)]
  expect found.decision == :settled(:notify)
}

test "an unclassified change goes to a specialist, even beside one that needs approval" {
  expect decision_on(meter(100), meter(100, font: "sans")) == :specialist(:nothing)
  expect decision_on(meter(100), meter(200, font: "sans")) == :specialist(:seek_approval)
}

test "a row about a function doesn't settle a change that never reaches it" {
  market_tables = [Table { name: "T", rows: [Row { function: "measure", outcome: :document }] }]
  expect review_without_rulings(market_tables, meter(100), meter(101), ["measure"]).decision
    == :settled(:document)
  expect review_without_rulings(market_tables, meter(100), meter(100, font: "sans"), [
    "measure",
  ]).decision == :specialist(:nothing)
}

// The chip affects `measure` in neither design.
test "a chain with a link from each design brings in its function's rows, and settles nothing" {
  outcome = each(Outcome.document, Outcome.seek_approval)
  rows: List<Row> = [Row { function: "measure", outcome }]
  approved = design_of([("chip", part("hardware", ["board"])), ("board", part("hardware", []))])
  proposed = design_of([("chip", part("hardware", [])), ("board", part("hardware", ["measure"]))])
  expect review_without_rulings([Table { name: "T", rows }], approved, proposed, [
    "measure",
  ]).decision == :specialist(outcome.filing)
}

test "a row about a part's old kind and its new function doesn't settle the old kind" {
  rows: List<Row> = [
    Row { kind: "software", function: "display", outcome: :document },
    Row { kind: "label", function: "display", outcome: :document },
  ]
  approved = design_of([("guide", part("software", []))])
  proposed = design_of([("guide", part("label", ["display"]))])
  expect review_without_rulings([Table { name: "T", rows }], approved, proposed, [
    "display",
  ]).decision == :specialist(:document)
}

test "a row about a function settles a part that affects it in just one of the designs" {
  rows: List<Row> = [Row { function: "display", outcome: :document }]
  unlinked = design_of([("guide", part("label", []))])
  linked = design_of([("guide", part("label", ["display"]))])
  (approved, proposed) = each((unlinked, linked), (linked, unlinked), (design_of([]), linked))
  expect review_without_rulings([Table { name: "T", rows }], approved, proposed, [
    "display",
  ]).decision == :settled(:document)
}

test "many small changes to different attributes can require a filing together" {
  total = Total { at_least: 2, outcome: :notify }
  market_tables = [
    Table {
      name: "Hardware",
      rows: [Row { kind: "hardware", outcome: :document }],
      totals: [total],
    },
    Table { name: "Labels", rows: [Row { kind: "label", outcome: :document }] },
  ]

  // The label isn't under the table that has the total.
  one = review_without_rulings(market_tables, meter(100), meter(101, font: "sans"), [])
  expect one.decision == :settled(:document)
  expect one.totals.is_empty()

  two = review_without_rulings(market_tables, meter(100), meter(101, "blue"), [])
  expect two.decision == :settled(:notify)
  expect two.totals == [
    ReachedTotal {
      table: "Hardware",
      changes: 2,
      total,
      rulings: [],
      decision: :settled(:notify),
      due: :settled(:notify),
    },
  ]
}

test "a change that fits two rows of a table counts once toward its total" {
  rows: List<Row> = [Row { outcome: :document }, Row { kind: "hardware", outcome: :document }]
  counted = Table { name: "All", rows, totals: [Total { at_least: 2, outcome: :notify }] }
  expect review_without_rulings([counted], meter(100), meter(101), []).decision
    == :settled(:document)
}

test "a new part's kind, links and attributes each count toward a total" with scenarios {
  with_sticker = meters.meter().replace(
    `"case":`,
    `"sticker": {"kind": "hardware", "affects": [], "attributes": {"colour": "red"}}, "case":`,
  )
  eu = meters.market(totals: meters.total(3, "notify"))
  input = meters.device([meters.meter(), with_sticker], [eu])
  with_tool(() => {
    expect listed(input, "B", "changes", "attribute") == ["affects", "colour", "kind"]
    expect listed(input, "B", "changes", "decision") == ["document", "document", "document"]
    expect printed(input, "B").ends_with("  Changes, total of 3 or more (3 changes): notify\n")
    expect decided(input, "B") == ("notify", "notify")
  })
}

import ./decision { Decision }
import ./design { Place, Value }

fn wall_change(before: Value?, after: Value?) -> Impact {
  Impact {
    change: Change { place: Place { part: "housing", attribute: "wall_mm" }, before, after },
    kinds: ["hardware"],
    functions: ["measure"],
    idle_kinds: [],
  }
}

fn thicker_wall() -> Impact { wall_change(:number(1), :number(2)) }

fn reasons_for(rows: List<Row>, impact: Impact) -> List<Reason> {
  classify([Table { name: "T", rows }], impact)
}

fn decide(rows: List<Row>, impact: Impact) -> Decision {
  decision.strictest(reasons_for(rows, impact).map(reason => reason.outcome()))
}

test "a row applies only if all of its conditions hold" {
  row = Row {
    kind: "hardware",
    attribute: "wall_mm",
    function: "measure",
    action: :modified,
    outcome: :notify,
  }

  expect row.applies_to(thicker_wall())
  expect not Row { ..row, kind: "label" }.applies_to(thicker_wall())
  expect not Row { ..row, attribute: "material" }.applies_to(thicker_wall())
  expect not Row { ..row, function: "display" }.applies_to(thicker_wall())
  expect not row.applies_to(wall_change(none, :number(1)))
  expect Row { ..row, action: :added }.applies_to(wall_change(none, :number(1)))
  expect Row { ..row, action: :removed }.applies_to(wall_change(:number(1), none))
}

test "every row that applies is cited, from every table" {
  tables = [
    Table {
      name: "A",
      rows: [Row { kind: "label", outcome: :notify }, Row { outcome: :document }],
    },
    Table { name: "B", rows: [Row { function: "measure", outcome: :seek_approval }] },
  ]
  expect classify(tables, thicker_wall()) == [
    Reason.row(Citation { table: "A", row: 2 }, :document),
    Reason.row(Citation { table: "B", row: 1 }, :seek_approval),
  ]
}

test "a change that no row fits goes to a specialist" {
  expect decide([], thicker_wall()) == :specialist(:nothing)
  expect decide([], Impact { ..thicker_wall(), functions: [] }) == :specialist(:nothing)
  expect decide([Row { kind: "label", outcome: :document }], thicker_wall())
    == :specialist(:nothing)
}

test "a row about one function doesn't settle another" {
  rows: List<Row> = [Row { function: "display", outcome: :document }]
  impact = Impact { ..thicker_wall(), functions: ["display", "measure"] }
  expect decide(rows, impact) == :specialist(:document)
  expect reasons_for(rows, impact)[1]
    == :no_row(Situation { kind: "hardware", function: "measure" })
}

test "a row about a part's new kind doesn't settle its old one" {
  impact = Impact { ..thicker_wall(), kinds: ["hardware", "label"] }
  expect decide([Row { kind: "label", outcome: :document }], impact) == :specialist(:document)
}

test "a size picks the row, and a gap between sizes goes to a specialist" {
  rows: List<Row> = [
    Row { size: SizeRange { unit: :percent, up_to: 5 }, outcome: :document },
    Row { size: SizeRange { unit: :percent, over: 10 }, outcome: :seek_approval },
  ]
  expect decide(rows, wall_change(:number(100), :number(105))) == :settled(:document)
  expect decide(rows, wall_change(:number(100), :number(107))) == :specialist(:nothing)
  expect decide(rows, wall_change(:number(100), :number(111))) == :settled(:seek_approval)
}

test "writing a number as text doesn't slip past a size limit" {
  rows: List<Row> = [
    Row { outcome: :document },
    Row { size: SizeRange { unit: :percent, over: 10 }, outcome: :seek_approval },
  ]
  expect decide(rows, wall_change(:number(1), :text("2"))) == :specialist(:document)
}

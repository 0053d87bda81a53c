// The owner's worked cases for reruns, and those that the ticket leaves open.

import json
import server/scenarios { CommandResult, run_command }
import ./dossier { Dossier }
import ./helpers { design_of, part }
import ./main
import ./records { Market }
import ./tables { Row, Table }

fn meter(mah: design.Number, supplier: Str = "S1", battery: Name = "battery") -> Design {
  design_of([
    (battery, part("hardware", ["measure"], [("mah", :number(mah))])),
    ("lcd", part("hardware", ["display"], [("supplier", :text(supplier))])),
  ])
}

// Versions A to D are the ticket's, and E is B with its battery renamed.
fn device(tests: List<CompletedTest>) -> Records {
  changes = Table { name: "Changes", rows: [Row { outcome: :document }] }
  market = Market { approved: "A", tables: [changes] }
  Records {
    kinds: Set.of(["hardware"]),
    attributes: Set.of(["mah", "supplier"]),
    functions: Set.of(["measure", "display"]),
    designs: Map.of_pairs([
      ("A", meter(220)),
      ("B", meter(225)),
      ("C", meter(230)),
      ("D", meter(225, supplier: "S2")),
      ("E", meter(225, battery: "cell")),
    ]),
    tests,
    markets: Map.of_pairs([("EU", market), ("US", market)]),
  }
}

fn accuracy(
  version: Name,
  covers: evidence.Names = ["measure"],
  markets: evidence.Names? = none,
) -> CompletedTest {
  CompletedTest { name: "Accuracy", version, covers, markets }
}

fn legibility(version: Name) -> CompletedTest {
  CompletedTest { name: "Legibility", version, covers: ["display"] }
}

fn with_tool(scene: fn()) { scenarios.run(main.main, autostart: false, scene) }

fn report(tests: List<CompletedTest>, arguments: Str) -> Text {
  ended = run_command("- {arguments}", input: json.encode(device(tests)))
  expect ended is CommandResult { exit_code: 0, stderr: "", .. }
  ended.stdout
}

// Expects both reports to list just these tests, and otherwise to be as if there were no tests.
fn expect_listed(tests: List<CompletedTest>, version: Str, lines: List<Text>) {
  var ending = if lines.is_empty() { "" } else { "  Tests that no longer apply:\n" }
  for line in lines { ending += "    {line}\n" }
  (eu, us) = report([], version).cut_text("\nUS")
  expect report(tests, version) == "{eu}{ending}\nUS{us else ""}{ending}"

  answer = json.parse(report(tests, "{version} --json"))
  for market in answer.at("markets").items() {
    expect lines == market.at("stale_tests").items().map(stale => {
      parts = stale.at("changed_parts").items().map(name => name.text()).join(", ")
      "{stale.at("name").text()}, run on {stale.at("version").text()} (changed since: {parts})"
    })
  }
}

test "case 1: a run that has been rerun isn't listed" with scenarios {
  tests = [accuracy("A"), accuracy("B")]
  with_tool(() => {
    expect report(tests, "B").starts_with("EU (A -> B): document internally\n")
    expect_listed(tests, "B", [])
  })
}

test "case 2: a rerun is judged like any other test" with scenarios {
  version = each("C", "A")
  tests = [accuracy("A"), accuracy("B")]
  with_tool(() => expect_listed(tests, version, ["Accuracy, run on B (changed since: battery)"]))
}

test "case 3: a rerun can be rerun" with scenarios {
  with_tool(() => expect_listed([accuracy("A"), accuracy("B"), accuracy("C")], "C", []))
}

test "case 4: a rerun replaces no other study" with scenarios {
  tests = [accuracy("A"), legibility("A"), accuracy("B")]
  with_tool(() => expect_listed(tests, "D", ["Legibility, run on A (changed since: lcd)"]))
}

test "case 5: the rerun is the later in the list, whatever its version" with scenarios {
  tests = [accuracy("B"), accuracy("A")]
  with_tool(() => expect_listed(tests, "C", ["Accuracy, run on A (changed since: battery)"]))
}

test "case 6: a rerun has exactly the same name" with scenarios {
  tests = [accuracy("A"), CompletedTest { ..accuracy("B"), name: "accuracy" }]
  with_tool(() => expect_listed(tests, "B", ["Accuracy, run on A (changed since: battery)"]))
}

test "case 7: the tests that are left keep their order" with scenarios {
  tests = [legibility("A"), accuracy("A"), accuracy("C"), legibility("B")]
  with_tool(() => expect_listed(tests, "D", [
    "Legibility, run on B (changed since: lcd)",
    "Accuracy, run on C (changed since: battery)",
  ]))
}

// Returns the positions of the tests that the library lists, for the EU and then for the US.
fn listed(tests: List<CompletedTest>, version: Str) -> List<List<Int>> {
  Dossier(device(tests))
    .assess(version)
    .map(assessment => assessment.stale_tests.map(stale => stale.position))
}

test "of two runs that are just alike, only the later is listed" {
  expect listed([accuracy("A"), legibility("A"), accuracy("A")], "D") == [[1, 2], [1, 2]]
}

test "a rerun replaces a run only in the markets that rely on the rerun" {
  for_eu = accuracy("B", markets: ["EU"])
  expect listed([accuracy("A"), for_eu], "B") == [[], [0]]
  expect listed([accuracy("A"), for_eu], "C") == [[1], [0]]
  expect listed([accuracy("A", markets: ["US"]), for_eu], "B") == [[], [0]]
  expect listed([accuracy("A", markets: ["US"]), accuracy("B")], "B") == [[], []]
  expect listed([accuracy("A"), for_eu, accuracy("B", markets: ["US"])], "B") == [[], []]
}

test "a run is replaced only once its reruns cover all that it does" {
  whole = accuracy("A", ["measure", "display"])
  expect listed([whole, accuracy("B")], each("B", "D")) == [[0], [0]]
  expect listed([whole, accuracy("B"), accuracy("D", ["display"])], "D") == [[], []]
  expect listed([accuracy("A"), accuracy("D", ["display", "measure"])], "D") == [[], []]
}

test "a rerun needn't cover a part that's in neither its version nor the proposed one" {
  of_battery = accuracy("A", ["battery"])
  expect listed([of_battery, accuracy("E", ["cell"])], "E") == [[], []]
  expect listed([of_battery, accuracy("E", ["lcd"])], "B") == [[0], [0]]
  expect listed([of_battery, accuracy("B", ["lcd"])], "E") == [[0], [0]]
  expect listed([of_battery], "E") == [[0], [0]]
}

test "a replaced run is still checked for mistakes" {
  expect Dossier(device([accuracy("Z"), accuracy("B")])) fails dossier.BadRecords { mistakes: [_] }
}

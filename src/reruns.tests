// Which runs of a study are listed, once it has been rerun.

import json
import server/scenarios
import ./command { listed, printed, with_tool }
import ./dossier { Dossier }
import ./meters { device, market, meter, with_battery_renamed, with_part }

// B and C change the battery. D is B with another lcd, and E is B with its battery renamed.
fn tested_device(tests: [CompletedTest]) -> Text {
  designs = [
    meter(),
    meter(mah: 225),
    meter(mah: 230),
    meter(mah: 225, version: "2.2"),
    with_battery_renamed(meter(mah: 225)),
  ]
  device(designs, [market(), market()], tests)
}

fn accuracy(
  version: Name,
  covers: evidence.Names = ["measure"],
  markets: evidence.Names? = none,
) -> CompletedTest {
  CompletedTest { name: "Accuracy", version, covers, markets }
}

fn legibility(version: Name) -> CompletedTest {
  CompletedTest { name: "Legibility", version, covers: ["display"] }
}

// Expects both reports to list just these tests, and otherwise to be as if there were no tests.
fn expect_listed(tests: List<CompletedTest>, version: Str, lines: List<Text>) {
  var ending = if lines.is_empty() { "" } else { "  Tests that no longer apply:\n" }
  for line in lines { ending += "    {line}\n" }
  (eu, us) = printed(tested_device([]), version).cut_text("\nUS")
  expect printed(tested_device(tests), version) == "{eu}{ending}\nUS{us else ""}{ending}"

  answer = json.parse(printed(tested_device(tests), "{version} --json"))
  for entry in answer.at("markets").items() {
    expect lines == entry.at("stale_tests").items().map(stale => {
      parts = stale.at("changed_parts").items().map(name => name.text()).join(", ")
      "{stale.at("name").text()}, run on {stale.at("version").text()} (changed since: {parts})"
    })
  }
}

test "a run that has been rerun isn't listed" with scenarios {
  tests = [accuracy("A"), accuracy("B")]
  with_tool(() => {
    expect printed(tested_device(tests), "B").starts_with("EU (A -> B): document internally\n")
    expect_listed(tests, "B", [])
  })
}

test "a rerun is judged like any other test" with scenarios {
  version = each("C", "A")
  tests = [accuracy("A"), accuracy("B")]
  with_tool(() => expect_listed(tests, version, ["Accuracy, run on B (changed since: battery)"]))
}

test "a rerun can be rerun" with scenarios {
  with_tool(() => expect_listed([accuracy("A"), accuracy("B"), accuracy("C")], "C", []))
}

test "a rerun replaces no other study" with scenarios {
  tests = [accuracy("A"), legibility("A"), accuracy("B")]
  with_tool(() => expect_listed(tests, "D", ["Legibility, run on A (changed since: lcd)"]))
}

test "the rerun is the later in the list, whatever its version" with scenarios {
  tests = [accuracy("B"), accuracy("A")]
  with_tool(() => expect_listed(tests, "C", ["Accuracy, run on A (changed since: battery)"]))
}

test "a rerun has exactly the same name" with scenarios {
  tests = [accuracy("A"), CompletedTest { ..accuracy("B"), name: "accuracy" }]
  with_tool(() => expect_listed(tests, "B", ["Accuracy, run on A (changed since: battery)"]))
}

test "the tests that are left keep their order" with scenarios {
  tests = [legibility("A"), accuracy("A"), accuracy("C"), legibility("B")]
  with_tool(() => expect_listed(tests, "D", [
    "Legibility, run on B (changed since: lcd)",
    "Accuracy, run on C (changed since: battery)",
  ]))
}

// Returns the positions of the tests that the library lists, for the EU and then for the US.
fn positions_listed(tests: List<CompletedTest>, version: Str) -> List<List<Int>> {
  Dossier.from_json(tested_device(tests))
    .assess(version)
    .map(assessment => assessment.stale_tests.map(stale => stale.position))
}

test "of two runs that are just alike, only the later is listed" {
  expect positions_listed([accuracy("A"), legibility("A"), accuracy("A")], "D") == [[1, 2], [1, 2]]
}

test "a rerun replaces a run only in the markets that rely on the rerun" {
  for_eu = accuracy("B", markets: ["EU"])
  expect positions_listed([accuracy("A"), for_eu], "B") == [[], [0]]
  expect positions_listed([accuracy("A"), for_eu], "C") == [[1], [0]]
  expect positions_listed([accuracy("A", markets: ["US"]), for_eu], "B") == [[], [0]]
  expect positions_listed([accuracy("A", markets: ["US"]), accuracy("B")], "B") == [[], []]
  expect positions_listed([accuracy("A"), for_eu, accuracy("B", markets: ["US"])], "B") == [[], []]
}

test "a run is replaced only once its reruns cover all that it does" {
  whole = accuracy("A", ["measure", "display"])
  expect positions_listed([whole, accuracy("B")], each("B", "D")) == [[0], [0]]
  expect positions_listed([whole, accuracy("B"), accuracy("D", ["display"])], "D") == [[], []]
  expect positions_listed([accuracy("A"), accuracy("D", ["display", "measure"])], "D") == [[], []]
}

test "a rerun needn't cover a part that's in neither its version nor the proposed one" {
  of_battery = accuracy("A", ["battery"])
  expect positions_listed([of_battery, accuracy("E", ["cell"])], "E") == [[], []]
  expect positions_listed([of_battery, accuracy("E", ["lcd"])], "B") == [[0], [0]]
  expect positions_listed([of_battery, accuracy("B", ["lcd"])], "E") == [[0], [0]]
  expect positions_listed([of_battery], "E") == [[0], [0]]
}

// A study that ran on A, covering `battery` and `lcd`, and then once on B for each of `reruns`.
fn study(reruns: [evidence.Names]) -> List<CompletedTest> {
  [accuracy("A", ["battery", "lcd"])] + reruns.map(covers => accuracy("B", covers))
}

test "a rerun has to cover a part that was renamed" with scenarios {
  designs = [meter(), with_battery_renamed(meter(mah: 300))]
  untested = device(designs, tests: study([["lcd"]]))
  tested = device(designs, tests: study([["cell", "lcd"]]))
  with_tool(() => {
    expect printed(untested, "B")
      .ends_with("  Tests that no longer apply:\n    Accuracy, run on A (changed since: battery)\n")
    expect listed(tested, "B", "stale_tests", "name").is_empty()
  })
}

fn without_battery() -> Text {
  "\{\"parts\": \{\"lcd\"{meter().cut_text(`"lcd"`).1 else panic("a meter has an lcd")}"
}

test "a rerun needn't cover a new part of another kind" with scenarios {
  later = each(without_battery(), with_part(without_battery(), "sticker", "label"))
  input = device([meter(), later], tests: study([["lcd"]]))
  with_tool(() => { expect listed(input, "B", "stale_tests", "name").is_empty() })
}

test "one rerun has to cover every new part of the kind, and another may do the rest"
    with scenarios {
  designs = [meter(), with_part(with_battery_renamed(meter(mah: 300)), "spare", "hardware")]
  apart = device(designs, tests: study([["cell", "lcd"], ["spare"]]))
  together = device(designs, tests: study([["cell", "spare"], ["lcd"]]))
  with_tool(() => {
    expect listed(apart, "B", "stale_tests", "version") == ["A"]
    expect listed(together, "B", "stale_tests", "version").is_empty()
  })
}

test "a replaced run is still checked for mistakes" {
  expect Dossier.from_json(tested_device([accuracy("Z"), accuracy("B")])) fails dossier.BadRecords {
    mistakes: [_],
  }
}

// README.md's examples, and the library as another project sees it.

import filing_check {
  CompletedTest, Design, Dossier, Market, Notification, Part, Records, Row, Ruling, Table,
}
import json
import server/scenarios
import ./command { printed, with_tool }
import ./helpers { sample }
import ./report

const readme: Str = embed "../README.md"
const notified_sample: Str = embed "../examples/notified.json"

fn indented(text: Str) -> Text {
  text.lines().map(line => if line.is_empty() { "\n" } else { "    {line}\n" }).join("")
}

test "README.md shows just what its two commands print" with scenarios {
  expect readme.contains(notified_sample)
  with_tool(() => {
    expect readme.contains("\n\n{indented(printed(sample, "C"))}\n")
    expect readme.contains("\n\n{indented(printed(notified_sample, "B"))}\n")
  })
}

fn markets_to_hold(records_json: Str, version: Str) -> List<Text> {
  dossier = Dossier.from_json(records_json)
  dossier.assess(version).filter_map(assessment => match assessment.review.decision {
    :settled(:seek_approval) | :specialist(_) => assessment.market
    :settled(_) => none
  })
}

expect markets_to_hold(sample, "C") == ["US", "Japan"]

test "only from_json can see how the numbers were written" {
  padded = sample.replace("1.04", "1.080")
  expect Dossier.from_json(padded) fails filing_check.BadRecords { mistakes: [_] }
  expect Dossier(json.decode_strict<Records>(padded)).assess("C").size == 3
}

test "a caller can build records in code, and name the failures" {
  carton = Part { kind: "label", affects: Set() }
  labels = Table { name: "Labels", rows: [Row { kind: "label", outcome: :notify }] }
  supplied = Records {
    kinds: Set.of(["label"]),
    attributes: Set(),
    functions: Set(),
    designs: Map.of_pairs([
      ("A", Design { parts: Map() }),
      ("B", Design { parts: Map.of_pairs([("carton", carton)]) }),
    ]),
    markets: Map.of_pairs([("US", Market { approved: "A", tables: [labels] })]),
  }

  expect Dossier(supplied).assess("B")[0].review.decision == :settled(:notify)
  expect Dossier(supplied).assess("Z") fails filing_check.UnknownVersion { version: "Z" }
  expect Dossier(Records { ..supplied, kinds: Set() }) fails filing_check.BadRecords { .. }
}

test "a caller can record a rerun" {
  var supplied = json.decode_strict<Records>(sample)
  supplied.tests.push(CompletedTest {
    name: "Accuracy study",
    version: "C",
    covers: ["measure glucose"],
  })

  listed = Dossier(supplied)
    .assess("C")
    .map(assessment => assessment.stale_tests.map(stale => stale.completed.name))
  expect listed == [[], ["Drop test"], []]
}

const japan_report = `
  Japan (B -> C): notify
    Due now, after notifying C: nothing to file
    carton, font: "serif" -> "sans"
      no row fits this change to a label part: ask a specialist
      ruling SR-1: document internally
      already notified
  `

test "a caller can record a notification and a ruling" {
  var supplied = json.decode_strict<Records>(sample)
  edit japan = supplied.markets["Japan"]
  japan.notified = Notification { from: "B", version: "C" }
  japan.rulings.push(Ruling {
    from: "B",
    version: "C",
    reference: "SR-1",
    outcome: :document,
    part: "carton",
    attribute: "font",
  })

  assessments = Dossier(supplied).assess("C")
  expect assessments[2].review.due == :settled(:nothing)
  expect report.text(assessments, "C").contains(japan_report)
}

// Checks that both reports say all that the assessments do, and nothing else. The wording here is
// written out again, so that a slip in the reports' own can't pass.

import json { Json }
import ./decision { Decision, Outcome }
import ./design { Design, Name, Number, Part, Value }
import ./devices { random_records }
import ./dossier { Assessment, Dossier }
import ./evidence { CompletedTest }
import ./helpers { design_of, part }
import ./json_report
import ./records { Market, Records }
import ./report
import ./rulings { Ruling }
import ./tables { Reason, Row, Table, Total }

// A decision in the text report, and as the JSON report's `decision` and `at_least`.
table wording(decided: Decision) -> (Str, Str, Str) {
  :settled(:nothing)          => ("nothing to file", "nothing", "nothing")
  :settled(:document)         => ("document internally", "document", "document")
  :settled(:notify)           => ("notify", "notify", "notify")
  :settled(:seek_approval)    => ("seek approval", "seek_approval", "seek_approval")
  :specialist(:nothing)       => ("ask a specialist", "specialist", "nothing")
  :specialist(:document)      => ("ask a specialist, and at least document internally", "specialist", "document")
  :specialist(:notify)        => ("ask a specialist, and at least notify", "specialist", "notify")
  :specialist(:seek_approval) => ("ask a specialist, and at least seek approval", "specialist", "seek_approval")
}

table outcome_text(outcome: Outcome) -> Str {
  :document      => "document internally"
  :notify        => "notify"
  :seek_approval => "seek approval"
  :specialist    => "ask a specialist"
}

// These devices have only whole numbers, and texts that need no escapes.
fn value_text(value: Value?) -> Text {
  match value {
    none => "(none)"
    some(:number(number)) => "{number.units / 1_000_000}"
    some(:text(text)) => "\"{text}\""
    some(:names(names)) => "[" + names.keys().sorted().join(", ") + "]"
  }
}

fn reason_text(reason: Reason) -> Text {
  match reason {
    :row(cited, outcome) => "{cited.table}, row {cited.row}: {outcome_text(outcome)}"
    :unmeasurable(cited) => "{cited.table}, row {cited.row} needs two numbers: ask a specialist"
    :no_row(gap) => {
      affected = gap.function.map(function => " that affects {function}") else ""
      "no row fits this change to a {gap.kind} part{affected}: ask a specialist"
    }
  }
}

fn rulings_text(applied: [Ruling]) -> Text {
  applied
    .map(ruling => {
      words = match ruling.outcome {
        :document => "document internally"
        :notify => "notify"
        :seek_approval => "seek approval"
      }

      "    ruling {ruling.reference}: {words}\n"
    })
    .join("")
}

fn lapses_text(lapsed: [Ruling]) -> Text {
  lapsed
    .map(ruling => {
      words = if ruling.outcome == :notify { "notify" } else { "seek approval" }
      "    ruling {ruling.reference} ({words}) has lapsed: ask a specialist\n"
    })
    .join("")
}

fn expected_text(assessment: Assessment, proposed: Str) -> Text {
  found = assessment.review
  var text =
    "{assessment.market} ({assessment.approved} -> {proposed}): {wording(found.decision).0}\n"
  if assessment.notified is some(version) {
    text += "  Due now, after notifying {version}: {wording(found.due).0}\n"
  }

  for finding in found.findings {
    change = finding.impact.change
    text += "  {change.place.part}, {change.place.attribute}: "
    text += "{value_text(change.before)} -> {value_text(change.after)}\n"
    if finding.impact.functions.size > 0 {
      text += "    affects {finding.impact.functions.join(", ")}\n"
    }

    for reason in finding.reasons { text += "    {reason_text(reason)}\n" }
    text += rulings_text(finding.rulings) + lapses_text(finding.lapsed_rulings)
    if wording(finding.due).1 == "nothing" { text += "    already notified\n" }
    if finding.is_correction { text += "    corrects the notification\n" }
  }

  for reached in found.totals {
    count = if reached.changes == 1 { "1 change" } else { "{reached.changes} changes" }
    text += "  {reached.table}, total of {reached.total.at_least} or more ({count}): "
    text += "{outcome_text(reached.total.outcome)}\n"
    text += rulings_text(reached.rulings) + lapses_text(reached.lapsed_rulings)
    if wording(reached.due).1 == "nothing" { text += "    already notified\n" }
  }

  for at, change in found.withdrawn {
    if at == 0 { text += "  Withdrawn, so notify:\n" }
    text += "    {change.place.part}, {change.place.attribute}: "
    text += "{value_text(change.before)} -> {value_text(change.after)}\n"
  }

  for at, stale in assessment.stale_tests {
    if at == 0 { text += "  Tests that no longer apply:\n" }
    text += "    {stale.completed.name}, run on {stale.completed.version} "
    text += "(changed since: {stale.changed_parts.join(", ")})\n"
  }

  text
}

// The JSON report, as another program would read it.

data SeenReport { proposed: Text, markets: List<SeenMarket> }

SeenReport is Json

data SeenMarket {
  market: Text,
  approved: Text,
  decision: Text,
  at_least: Text,
  due: Text,
  due_at_least: Text,
  changes: List<SeenChange>,
  totals: List<SeenTotal>,
  withdrawn: List<SeenWithdrawal>,
  stale_tests: List<SeenTest>,
}

data SeenChange {
  part: Text,
  attribute: Text,
  before: Value?,
  after: Value?,
  functions: List<Name>,
  decision: Text,
  at_least: Text,
  due: Text,
  reasons: List<Text>,
  rulings: List<Name>,
  lapsed_rulings: List<Name>,
}

data SeenTotal {
  table: Text,
  changes: Int,
  total: Total,
  decision: Text,
  due: Text,
  rulings: List<Name>,
  lapsed_rulings: List<Name>,
}

data SeenWithdrawal { part: Text, attribute: Text, told: Value? }
data SeenTest { name: Text, version: Text, changed_parts: List<Name> }

fn expected_entry(assessment: Assessment) -> SeenMarket {
  found = assessment.review
  SeenMarket {
    market: assessment.market,
    approved: assessment.approved,
    decision: wording(found.decision).1,
    at_least: wording(found.decision).2,
    due: wording(found.due).1,
    due_at_least: wording(found.due).2,
    changes: found.findings.map(finding => SeenChange {
      part: finding.impact.change.place.part,
      attribute: finding.impact.change.place.attribute,
      before: finding.impact.change.before,
      after: finding.impact.change.after,
      functions: finding.impact.functions,
      decision: wording(finding.decision).1,
      at_least: wording(finding.decision).2,
      due: wording(finding.due).1,
      reasons: finding.reasons.map(reason_text),
      rulings: finding.rulings.map(ruling => ruling.reference),
      lapsed_rulings: finding.lapsed_rulings.map(ruling => ruling.reference),
    }),
    totals: found.totals.map(reached => SeenTotal {
      table: reached.table,
      changes: reached.changes,
      total: reached.total,
      decision: wording(reached.decision).1,
      due: wording(reached.due).1,
      rulings: reached.rulings.map(ruling => ruling.reference),
      lapsed_rulings: reached.lapsed_rulings.map(ruling => ruling.reference),
    }),
    withdrawn: found.withdrawn.map(change => SeenWithdrawal {
      part: change.place.part,
      attribute: change.place.attribute,
      told: change.before,
    }),
    stale_tests: assessment.stale_tests.map(stale => SeenTest {
      name: stale.completed.name,
      version: stale.completed.version,
      changed_parts: stale.changed_parts,
    }),
  }
}

fn expect_full_reports(assessments: [Assessment], proposed: Str) {
  expect report.text(assessments, proposed)
    == assessments.map(assessment => expected_text(assessment, proposed)).join("\n")
  expect json.decode_strict<SeenReport>(json_report.text(assessments, proposed))
    == SeenReport { proposed, markets: assessments.map(expected_entry) }
}

test "both reports show all of an assessment" (seed: u32) {
  supplied = random_records(seed)
  for version, _ in supplied.designs {
    expect_full_reports(Dossier(supplied).assess(version), version)
  }
}

test "both reports show each of the eight decisions" {
  var seen = Set<Decision>()
  for seed in 0..300 {
    assessments = Dossier(random_records(u32(seed))).assess("D")
    expect_full_reports(assessments, "D")
    for assessment in assessments { seen.add(assessment.review.decision) }
  }

  expect seen.size == 8
}

test "both reports show every way that a ruling or a notification can appear" {
  var written = ""
  for seed in 0..300 {
    assessments = Dossier(random_records(u32(seed))).assess("C")
    expect_full_reports(assessments, "C")
    written += report.text(assessments, "C")
  }

  for words in ["ruling SR", "has lapsed", "already notified", "corrects the", "Withdrawn, so"] {
    expect written.contains(words)
  }
}

const many = 30

fn numbered(word: Str) -> List<Name> { List.filled_by(many, at => Name("{word} {at}")) }

// Every part is removed, and affected every function.
fn wide_device() -> Records {
  functions = numbered("function")
  rows = functions.map(function => Row { function, outcome: :notify })
  totals = List.filled_by(many, at => Total { at_least: at + 1, outcome: :document })
  Records {
    kinds: Set.of(["hardware"]),
    attributes: Set(),
    functions: Set.of(functions),
    designs: Map.of_pairs([
      ("A", design_of(numbered("part").map(name => (name, part("hardware", functions))))),
      ("B", design_of([])),
    ]),
    tests: numbered("test").map(name => CompletedTest { name, version: "A", covers: functions }),
    markets: Map.of_pairs([
      ("US", Market { approved: "A", tables: [Table { name: "All", rows, totals }] }),
    ]),
  }
}

test "no long list is cut short" {
  assessments = Dossier(wide_device()).assess("B")
  expect_full_reports(assessments, "B")

  found = assessments[0].review
  expect found.findings.size == 2 * many and found.totals.size == many
  expect found.findings.all(
    finding => finding.impact.functions.size == many and finding.reasons.size == many
  )
  expect assessments[0].stale_tests.map(stale => stale.changed_parts.size)
    == List.filled(many, many)
}

// Checks the reports on a device whose only change is to add this text.
fn expect_shown_exactly(wording_added: Text) {
  supplied = Records {
    kinds: Set.of(["label"]),
    attributes: Set.of(["wording"]),
    functions: Set(),
    designs: Map.of_pairs([
      ("A", design_of([("carton", part("label", []))])),
      ("B", design_of([("carton", part("label", [], [("wording", :text(wording_added))]))])),
    ]),
    markets: Map.of_pairs([("US", Market { approved: "A", tables: [] })]),
  }

  assessments = Dossier(supplied).assess("B")
  written = report.text(assessments, "B")
  shown = written.lines()[1].trim_prefix("  carton, wording: (none) -> ")
  expect json.unquote(shown) == wording_added
  expect not shown.char_list().any(c => c.is_unsafe_to_print())

  seen = json.decode_strict<SeenReport>(json_report.text(assessments, "B"))
  expect seen.markets[0].changes[0].after == :text(wording_added)
}

test "any text can be read back from both reports" (text: Text) { expect_shown_exactly(text) }

test "every character can be read back from both reports" {
  for block in 0..0x110 {
    var text = ""
    for code in block * 0x1000..(block + 1) * 0x1000 {
      if Char.of(u32(code)) is some(c) { text.push_char(c) }
    }

    expect_shown_exactly(text)
  }
}

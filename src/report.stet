// Writes assessments for people to read.

import json
import ./decision { Decision, Filing }
import ./design { Change, Value }
import ./dossier { Assessment }
import ./review { Finding, ReachedTotal }
import ./rulings { Ruling }
import ./tables { Citation, Reason, Situation }

table filing_words(filing: Filing) -> Str {
  :nothing       => "nothing to file"
  :document      => "document internally"
  :notify        => "notify"
  :seek_approval => "seek approval"
}

fn decision_words(decided: Decision) -> Text {
  match decided {
    :settled(filing) => filing_words(filing)
    :specialist(:nothing) => "ask a specialist"
    :specialist(filing) => "ask a specialist, and at least {filing_words(filing)}"
  }
}

fn outcome_words(outcome: decision.Outcome) -> Text {
  decision_words(decision.strictest([outcome]))
}

fn value_words(value: Value?) -> Text {
  match value {
    none => "(none)"
    some(:number(number)) => number.text().without_trailing_zeros()
    some(:text(text)) => json.quote(text)
    some(:names(names)) => "[{names.keys().sorted().join(", ")}]"
  }
}

fn change_words(change: Change) -> Text {
  values = "{value_words(change.before)} -> {value_words(change.after)}"
  "{change.place.part}, {change.place.attribute}: {values}"
}

fn citation_words(citation: Citation) -> Text { "{citation.table}, row {citation.row}" }

pub fn reason_words(reason: Reason) -> Text {
  match reason {
    :row(citation, outcome) => "{citation_words(citation)}: {outcome_words(outcome)}"
    :unmeasurable(citation) => "{citation_words(citation)} needs two numbers: ask a specialist"
    :no_row(situation) =>
      "no row fits this change to {situation_words(situation)}: ask a specialist"
  }
}

fn situation_words(situation: Situation) -> Text {
  function = situation.function else return "a {situation.kind} part"
  "a {situation.kind} part that affects {function}"
}

fn total_words(reached: ReachedTotal) -> Text {
  count = reached.changes.with_noun("change", "changes")
  "{reached.table}, total of {reached.total.at_least} or more ({count}): {outcome_words(reached.total.outcome)}"
}

// What has been done about a change or a total.
fn progress_lines(applied: [Ruling], lapsed: [Ruling], due: Decision) -> List<Text> {
  var lines = applied.map(
    ruling => "    ruling {ruling.reference}: {outcome_words(ruling.outcome.as_outcome)}"
  )
  for ruling in lapsed {
    ruled = outcome_words(ruling.outcome.as_outcome)
    lines.push("    ruling {ruling.reference} ({ruled}) has lapsed: ask a specialist")
  }

  if due == :settled(:nothing) { lines.push("    already notified") }
  lines
}

fn total_lines(reached: ReachedTotal) -> List<Text> {
  ["  {total_words(reached)}"]
    + progress_lines(reached.rulings, reached.lapsed_rulings, reached.due)
}

fn finding_lines(finding: Finding) -> List<Text> {
  var lines: List<Text> = ["  {change_words(finding.impact.change)}"]
  functions = finding.impact.functions
  if not functions.is_empty() { lines.push("    affects {functions.join(", ")}") }
  lines += finding.reasons.map(reason => "    {reason_words(reason)}")
  lines += progress_lines(finding.rulings, finding.lapsed_rulings, finding.due)
  if finding.is_correction { lines.push("    corrects the notification") }
  lines
}

fn market_lines(assessment: Assessment, proposed: Str) -> List<Text> {
  found = assessment.review
  var lines: List<Text> = [
    "{assessment.market} ({assessment.approved} -> {proposed}): {decision_words(found.decision)}",
  ]
  if assessment.notified is some(version) {
    lines.push("  Due now, after notifying {version}: {decision_words(found.due)}")
  }

  for finding in found.findings { lines += finding_lines(finding) }
  for reached in found.totals { lines += total_lines(reached) }

  if not found.withdrawn.is_empty() { lines.push("  Withdrawn, so notify:") }
  for change in found.withdrawn { lines.push("    {change_words(change)}") }

  if not assessment.stale_tests.is_empty() { lines.push("  Tests that no longer apply:") }
  for stale in assessment.stale_tests {
    parts = stale.changed_parts.join(", ")
    lines.push(
      "    {stale.completed.name}, run on {stale.completed.version} (changed since: {parts})"
    )
  }

  lines
}

// A line break in a name could pass for another market's decision. Such characters are escaped as
// in JSON, so that two texts that differ only in them don't come out the same.
fn printable(line: Str) -> Text {
  var shown = ""
  for c in line.chars {
    if c.is_unsafe_to_print() {
      for unit in "{c}".to_utf16() { shown.add("\\u{Int(unit).hex(4)}") }
    } else {
      shown.push_char(c)
    }
  }

  shown
}

pub fn text(assessments: [Assessment], proposed: Str) -> Text {
  var written = ""
  for index, assessment in assessments {
    if index > 0 { written.add("\n") }

    for line in market_lines(assessment, proposed) { written.add("{printable(line)}\n") }
  }

  written
}

// Writes assessments for other programs to read.

import json { Json }
import ./decision { Decision, Filing }
import ./design { Name, Value }
import ./dossier { Assessment }
import ./report
import ./review { Finding, ReachedTotal }
import ./tables { Total }

data Report { proposed: Text, markets: List<MarketEntry> }

Report is Json

data MarketEntry {
  market: Name,
  approved: Name,
  decision: Text,
  at_least: Filing,
  due: Text,
  due_at_least: Filing,
  changes: List<ChangeEntry>,
  totals: List<TotalEntry>,
  withdrawn: List<WithdrawalEntry>,
  stale_tests: List<TestEntry>,
}

data ChangeEntry {
  part: Name,
  attribute: Name,
  before: Value?,
  after: Value?,
  functions: List<Name>,
  decision: Text,
  at_least: Filing,
  due: Text,
  reasons: List<Text>,
  rulings: List<Name>,
  lapsed_rulings: List<Name>,
}

data TotalEntry {
  table: Name,
  changes: Int,
  total: Total,
  decision: Text,
  due: Text,
  rulings: List<Name>,
  lapsed_rulings: List<Name>,
}

data WithdrawalEntry { part: Name, attribute: Name, told: Value? }

data TestEntry { name: Name, version: Name, changed_parts: List<Name> }

fn decision_name(decided: Decision) -> Text {
  match decided {
    :settled(filing) => filing.name
    :specialist(_) => "specialist"
  }
}

fn change_entry(finding: Finding) -> ChangeEntry {
  change = finding.impact.change
  ChangeEntry {
    part: change.place.part,
    attribute: change.place.attribute,
    before: change.before,
    after: change.after,
    functions: finding.impact.functions,
    decision: decision_name(finding.decision),
    at_least: finding.decision.least_filing(),
    due: decision_name(finding.due),
    reasons: finding.reasons.map(report.reason_words),
    rulings: finding.rulings.map(ruling => ruling.reference),
    lapsed_rulings: finding.lapsed_rulings.map(ruling => ruling.reference),
  }
}

fn total_entry(reached: ReachedTotal) -> TotalEntry {
  TotalEntry {
    table: reached.table,
    changes: reached.changes,
    total: reached.total,
    decision: decision_name(reached.decision),
    due: decision_name(reached.due),
    rulings: reached.rulings.map(ruling => ruling.reference),
    lapsed_rulings: reached.lapsed_rulings.map(ruling => ruling.reference),
  }
}

fn market_entry(assessment: Assessment) -> MarketEntry {
  MarketEntry {
    market: assessment.market,
    approved: assessment.approved,
    decision: decision_name(assessment.review.decision),
    at_least: assessment.review.decision.least_filing(),
    due: decision_name(assessment.review.due),
    due_at_least: assessment.review.due.least_filing(),
    changes: assessment.review.findings.map(change_entry),
    totals: assessment.review.totals.map(total_entry),
    withdrawn: assessment.review.withdrawn.map(change => WithdrawalEntry {
      part: change.place.part,
      attribute: change.place.attribute,
      told: change.before,
    }),
    stale_tests: assessment.stale_tests.map(stale => TestEntry {
      name: stale.completed.name,
      version: stale.completed.version,
      changed_parts: stale.changed_parts,
    }),
  }
}

pub fn text(assessments: [Assessment], proposed: Str) -> Text {
  json.pretty(json.encode(Report { proposed, markets: assessments.map(market_entry) })) + "\n"
}

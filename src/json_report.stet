// Writes assessments for other programs to read.

import json { Json }
import ./decision { Decision, Filing }
import ./design { Name, Value }
import ./dossier { Assessment }
import ./report
import ./review { Finding, ReachedTotal }
import ./tables { Total }

data Report { proposed: Text, markets: List<MarketEntry> }

Report is Json

data MarketEntry {
  market: Name,
  approved: Name,
  decision: Text,
  at_least: Filing,
  changes: List<ChangeEntry>,
  totals: List<TotalEntry>,
  stale_tests: List<TestEntry>,
}

data ChangeEntry {
  part: Name,
  attribute: Name,
  before: Value?,
  after: Value?,
  functions: List<Name>,
  decision: Text,
  at_least: Filing,
  reasons: List<Text>,
  rulings: List<Name>,
}

data TotalEntry { table: Name, changes: Int, total: Total, decision: Text, rulings: List<Name> }

data TestEntry { name: Name, version: Name, changed_parts: List<Name> }

fn decision_name(decided: Decision) -> Text {
  match decided {
    :settled(filing) => filing.name
    :specialist(_) => "specialist"
  }
}

fn change_entry(finding: Finding) -> ChangeEntry {
  change = finding.impact.change
  ChangeEntry {
    part: change.place.part,
    attribute: change.place.attribute,
    before: change.before,
    after: change.after,
    functions: finding.impact.functions,
    decision: decision_name(finding.decision),
    at_least: finding.decision.least_filing(),
    reasons: finding.reasons.map(report.reason_words),
    rulings: finding.rulings.map(ruling => ruling.reference),
  }
}

fn total_entry(reached: ReachedTotal) -> TotalEntry {
  TotalEntry {
    table: reached.table,
    changes: reached.changes,
    total: reached.total,
    decision: decision_name(reached.decision),
    rulings: reached.rulings.map(ruling => ruling.reference),
  }
}

fn market_entry(assessment: Assessment) -> MarketEntry {
  MarketEntry {
    market: assessment.market,
    approved: assessment.approved,
    decision: decision_name(assessment.review.decision),
    at_least: assessment.review.decision.least_filing(),
    changes: assessment.review.findings.map(change_entry),
    totals: assessment.review.totals.map(total_entry),
    stale_tests: assessment.stale_tests.map(stale => TestEntry {
      name: stale.completed.name,
      version: stale.completed.version,
      changed_parts: stale.changed_parts,
    }),
  }
}

pub fn text(assessments: [Assessment], proposed: Str) -> Text {
  json.pretty(json.encode(Report { proposed, markets: assessments.map(market_entry) })) + "\n"
}

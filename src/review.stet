// What one market requires, to go from the design that it approved to a proposed one.
//
// The versions between the two play no part, which is why small steps can't avoid a filing.

import ./decision { Decision, Outcome, strictest }
import ./design { Design, Name, lists_each_change_once }
import ./impact { Impact, is_exactly_traced, trace_changes }
import ./tables { Reason, Table, Total, calls_for, classify }

// One changed attribute, and what it would require by itself.
pub data Finding { impact: Impact, reasons: List<Reason>, decision: Decision }

// One of a table's totals, which the changes have reached together.
pub data ReachedTotal { table: Name, changes: Int, total: Total }

pub data Review { decision: Decision, findings: List<Finding>, totals: List<ReachedTotal> }

// Whether the decision does all that the tables call for, and asks for nothing else.
spec fn Finding.follows(self, market_tables: [Table]) -> Bool {
  every outcome: Outcome {
    (if calls_for(market_tables, @impact, outcome) { @decision.honors(outcome) })
      and (if @decision.asks_for(outcome) { calls_for(market_tables, @impact, outcome) })
  }
}

fn judge(market_tables: [Table], take impact: Impact) -> Finding {
  claim identical(result.impact, old impact)
  claim result.follows(market_tables)
  claim result.decision != :settled(:nothing)

  reasons = classify(market_tables, impact)
  Finding { impact, decision: strictest(reasons.map(reason => reason.outcome())), reasons }
}

spec fn reaches_total(counted: Table, findings: [Finding], outcome: Outcome) -> Bool {
  any total in counted.totals {
    total.outcome == outcome
      and findings.count(finding => counted.applies_to(finding.impact)) >= total.at_least
  }
}

fn reached_totals(counted: Table, findings: [Finding]) -> List<ReachedTotal> {
  claim every outcome: Outcome {
    result.any(reached => reached.total.outcome == outcome)
      == reaches_total(counted, findings, outcome)
  }

  changes = findings.count(finding => counted.applies_to(finding.impact))
  counted.totals
    .filter(total => changes >= total.at_least)
    .map(total => ReachedTotal { table: counted.name, changes, total })
}

// Whether the tables call for the outcome, for one of the changes or for their number.
pub spec fn is_due(market_tables: [Table], findings: [Finding], outcome: Outcome) -> Bool {
  (any finding in findings { calls_for(market_tables, finding.impact, outcome) })
    or any counted in market_tables { reaches_total(counted, findings, outcome) }
}

pub fn review(
  market_tables: [Table],
  approved: Design,
  proposed: Design,
  functions: [Name],
) -> Review {
  claim lists_each_change_once(
    result.findings.map(finding => finding.impact.change),
    approved,
    proposed,
  )
  claim every finding in result.findings {
    is_exactly_traced(finding.impact, approved, proposed, functions)
  }

  claim every finding in result.findings { finding.follows(market_tables) }
  claim every outcome: Outcome {
    if is_due(market_tables, result.findings, outcome) { result.decision.honors(outcome) }
  }

  claim every outcome: Outcome {
    if result.decision.asks_for(outcome) { is_due(market_tables, result.findings, outcome) }
  }

  // Whatever the tables hold, a changed design is never passed with nothing to do.
  claim (result.decision == :settled(:nothing)) == result.findings.is_empty()

  findings =
    trace_changes(approved, proposed, functions).map(impact => judge(market_tables, impact))
  totals = market_tables.flat_map(counted => reached_totals(counted, findings))
  prove every outcome: Outcome {
    totals.any(reached => reached.total.outcome == outcome)
      == any counted in market_tables { reaches_total(counted, findings, outcome) }
  }

  Review { decision: strictest(outcomes_of(findings, totals)), findings, totals }
}

fn outcomes_of(findings: [Finding], totals: [ReachedTotal]) -> List<Outcome> {
  claim every outcome: Outcome {
    result.has(outcome)
      == (totals.any(reached => reached.total.outcome == outcome)
        or any finding in findings { finding.decision.asks_for(outcome) })
  }

  Outcome.all.filter(outcome => {
    findings.any(finding => finding.decision.asks_for(outcome))
      or totals.any(reached => reached.total.outcome == outcome)
  })
}

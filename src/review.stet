// What one market requires, to go from the design that it approved to a proposed one.
//
// The versions between the two play no part, which is why small steps can't avoid a filing.

import ./decision { Decision, Outcome, strictest }
import ./design { Design, Name, lists_each_change_once }
import ./impact { Impact, is_fully_traced, trace_changes }
import ./tables { Reason, Table, calls_for, classify }

// One changed attribute, and what it would require by itself.
pub data Finding { impact: Impact, reasons: List<Reason>, decision: Decision }

pub data Review { decision: Decision, findings: List<Finding> }

// Whether the decision does all that the tables call for, and asks for nothing else.
spec fn Finding.follows(self, market_tables: [Table]) -> Bool {
  every outcome: Outcome {
    (if calls_for(market_tables, @impact, outcome) { @decision.honors(outcome) })
      and (if @decision.asks_for(outcome) { calls_for(market_tables, @impact, outcome) })
  }
}

fn judge(market_tables: [Table], take impact: Impact) -> Finding {
  claim identical(result.impact, old impact)
  claim result.follows(market_tables)
  claim result.decision != :settled(:nothing)

  reasons = classify(market_tables, impact)
  Finding { impact, decision: strictest(reasons.map(reason => reason.outcome())), reasons }
}

pub fn review(
  market_tables: [Table],
  approved: Design,
  proposed: Design,
  functions: [Name],
) -> Review {
  claim lists_each_change_once(
    result.findings.map(finding => finding.impact.change),
    approved,
    proposed,
  )
  claim every finding in result.findings {
    is_fully_traced(finding.impact, approved, proposed, functions)
  }

  claim every finding in result.findings { finding.follows(market_tables) }
  claim every finding in result.findings {
    every outcome: Outcome {
      if calls_for(market_tables, finding.impact, outcome) { result.decision.honors(outcome) }
    }
  }

  claim every outcome: Outcome {
    if result.decision.asks_for(outcome) {
      any finding in result.findings { calls_for(market_tables, finding.impact, outcome) }
    }
  }

  // Whatever the tables hold, a changed design is never passed with nothing to do.
  claim (result.decision == :settled(:nothing)) == result.findings.is_empty()

  findings =
    trace_changes(approved, proposed, functions).map(impact => judge(market_tables, impact))
  Review { decision: strictest(outcomes_of(findings)), findings }
}

fn outcomes_of(findings: [Finding]) -> List<Outcome> {
  claim every outcome: Outcome {
    result.has(outcome) == any finding in findings { finding.decision.asks_for(outcome) }
  }

  Outcome.all.filter(outcome => findings.any(finding => finding.decision.asks_for(outcome)))
}

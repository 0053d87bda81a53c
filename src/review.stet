// What one market requires, to go from the design that it approved to a proposed one.
//
// The versions between the two play no part, which is why small steps can't avoid a filing.

import ./decision { Decision, Outcome, combine }
import ./design { Change, Design, Name, lists_each_change_once }
import ./impact { Impact, is_exactly_traced, trace_changes }
import ./rulings { Ruling, Rulings, decide, is_required }
import ./tables { Reason, Table, Total, calls_for, classify }

// One changed attribute, and what it would require by itself.
pub data Finding {
  impact: Impact,
  reasons: List<Reason>,
  rulings: List<Ruling>,  // those that apply
  decision: Decision,
  due: Decision,
  is_correction: Bool = false,  // whether it has to correct what the market was told
}

// One of a table's totals, which the changes have reached together.
pub data ReachedTotal {
  table: Name,
  changes: Int,
  total: Total,
  rulings: List<Ruling>,  // those that apply
  decision: Decision,
  due: Decision,
}

// Here and in its parts, `due` is what's left to do after the market's notification, if it has one.
pub data Review {
  decision: Decision,
  due: Decision,
  findings: List<Finding>,
  totals: List<ReachedTotal>,
  withdrawn: List<Change> = [],  // from the value that the market was told, to the approved one
}

// Whether the decision does all that the tables and rulings call for, and asks for nothing else.
spec fn Finding.follows(self, market_tables: [Table]) -> Bool {
  every outcome: Outcome {
    (if @requires(market_tables, outcome) { @decision.honors(outcome) })
      and (if @decision.asks_for(outcome) { @requires(market_tables, outcome) })
  }
}

pub spec fn Finding.requires(self, market_tables: [Table], outcome: Outcome) -> Bool {
  is_required(outcome, calls_for(market_tables, @impact, outcome), @rulings)
}

fn judge(market_tables: [Table], take impact: Impact, in_force: Rulings) -> Finding {
  claim identical(result.impact, old impact)
  claim result.follows(market_tables)
  claim result.decision != :settled(:nothing)

  reasons = classify(market_tables, impact)
  applied = in_force.on_change(impact)
  decided = decide(reasons.map(reason => reason.outcome()), applied)
  Finding { impact, reasons, rulings: applied, decision: decided, due: decided }
}

spec fn reaches_total(
  counted: Table,
  findings: [Finding],
  in_force: Rulings,
  outcome: Outcome,
) -> Bool {
  any total in counted.totals {
    findings.count(finding => counted.applies_to(finding.impact)) >= total.at_least
      and is_required(outcome, total.outcome == outcome, in_force.on_totals(counted, findings))
  }
}

fn reached_totals(counted: Table, findings: [Finding], in_force: Rulings) -> List<ReachedTotal> {
  claim every outcome: Outcome {
    if reaches_total(counted, findings, in_force, outcome) {
      result.any(reached => reached.decision.honors(outcome))
    }
  }

  claim every outcome: Outcome {
    if result.any(reached => reached.decision.asks_for(outcome)) {
      reaches_total(counted, findings, in_force, outcome)
    }
  }

  changes = findings.count(finding => counted.applies_to(finding.impact))
  applied = in_force.on_totals(counted, findings)
  counted.totals.filter(total => changes >= total.at_least).map(total => {
    decided = decide([total.outcome], applied)
    ReachedTotal {
      table: counted.name,
      changes,
      total,
      rulings: applied,
      decision: decided,
      due: decided,
    }
  })
}

// Whether the tables and rulings call for the outcome, for one of the changes or for their number.
pub spec fn is_needed(
  market_tables: [Table],
  findings: [Finding],
  in_force: Rulings,
  outcome: Outcome,
) -> Bool {
  (any finding in findings { finding.requires(market_tables, outcome) })
    or any counted in market_tables { reaches_total(counted, findings, in_force, outcome) }
}

pub fn review(
  market_tables: [Table],
  approved: Design,
  proposed: Design,
  functions: [Name],
  in_force: Rulings = Rulings.empty(),
) -> Review {
  claim lists_each_change_once(
    result.findings.map(finding => finding.impact.change),
    approved,
    proposed,
  )
  claim every finding in result.findings {
    is_exactly_traced(finding.impact, approved, proposed, functions)
  }

  claim every finding in result.findings { finding.follows(market_tables) }
  claim every outcome: Outcome {
    if is_needed(market_tables, result.findings, in_force, outcome) {
      result.decision.honors(outcome)
    }
  }

  claim every outcome: Outcome {
    if result.decision.asks_for(outcome) {
      is_needed(market_tables, result.findings, in_force, outcome)
    }
  }

  // Whatever the tables hold, a changed design is never passed with nothing to do.
  claim (result.decision == :settled(:nothing)) == result.findings.is_empty()

  findings = trace_changes(approved, proposed, functions)
    .map(impact => judge(market_tables, impact, in_force))
  totals = market_tables.flat_map(counted => reached_totals(counted, findings, in_force))
  decided =
    combine(findings.map(finding => finding.decision) + totals.map(reached => reached.decision))
  Review { decision: decided, due: decided, findings, totals }
}

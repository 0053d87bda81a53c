// What one market requires, to go from the design that it approved to a proposed one.
//
// The versions between the two play no part, which is why small steps can't avoid a filing.

import ./decision { Decision, Outcome, combine }
import ./design { Change, Design, Name, Place, lists_each_change_once }
import ./impact { Impact, is_exactly_traced, trace_changes }
import ./lapses { lapsed_among }
import ./rulings { Ruling, Rulings, Subject, decide, is_exact }
import ./tables { Reason, Table, Total, calls_for, classify, counted_changes, reaches, tally }

// One changed attribute, and what it would require by itself.
pub data Finding {
  impact: Impact,
  reasons: List<Reason>,
  rulings: List<Ruling>,  // those that apply
  lapsed_rulings: List<Ruling> = [],
  decision: Decision,
  due: Decision,
  is_correction: Bool = false,  // whether it has to correct what the market was told
}

// One of a table's totals, which the changes have reached together.
pub data ReachedTotal {
  table: Name,
  changes: Int,
  total: Total,
  rulings: List<Ruling>,  // those that apply
  lapsed_rulings: List<Ruling> = [],
  decision: Decision,
  due: Decision,
}

// Here and in its parts, `due` is what's left to do after the market's notification, if it has one.
pub data Review {
  decision: Decision,
  due: Decision,
  findings: List<Finding>,
  totals: List<ReachedTotal>,
  withdrawn: List<Change> = [],  // from the value that the market was told, to the approved one
}

// Whether the finding has just the rulings that apply or have lapsed, and its decision does all
// that they and the tables call for, and asks for nothing else.
internal spec fn Finding.follows(self, market_tables: [Table], market_rulings: Rulings) -> Bool {
  market_rulings.are_listed(
    :change(@impact.change.place),
    [@impact],
    @decision,
    @rulings,
    @lapsed_rulings,
  )
    and every outcome: Outcome {
      is_exact(
        @decision,
        outcome,
        calls_for(market_tables, @impact, outcome),
        @rulings,
        @lapsed_rulings,
      )
    }
}

fn judge(market_tables: [Table], take impact: Impact, market_rulings: Rulings) -> Finding {
  claim identical(result.impact, old impact)
  claim result.follows(market_tables, market_rulings)
  claim result.decision != :settled(:nothing)
  claim result.due == result.decision and not result.is_correction

  reasons = classify(market_tables, impact)
  outcomes = reasons.map(reason => reason.outcome())
  prove outcomes.size > 0
  prove outcomes.has(outcomes[0])
  subject = Subject.change(impact.change.place)
  applied = market_rulings.in_force.on(subject, [impact])
  lapsed = lapsed_among(market_rulings.strict.unanswered(subject, [impact], applied), outcomes)
  decided = decide(outcomes, applied, lapsed)
  Finding {
    impact,
    reasons,
    rulings: applied,
    lapsed_rulings: lapsed,
    decision: decided,
    due: decided,
  }
}

// Whether this is a total of the table that the changes reach, decided as a finding is.
spec fn ReachedTotal.follows(
  self,
  counted: Table,
  impacts: [Impact],
  market_rulings: Rulings,
) -> Bool {
  @table == counted.name
    and counted.totals.has(@total)
    and reaches(@total, counted, impacts)
    and market_rulings.are_listed(
      :totals(counted.name),
      counted_changes(counted, impacts),
      @decision,
      @rulings,
      @lapsed_rulings,
    )
    and every outcome: Outcome {
      is_exact(@decision, outcome, @total.outcome == outcome, @rulings, @lapsed_rulings)
    }
}

fn reached_totals(
  counted: Table,
  impacts: [Impact],
  market_rulings: Rulings,
) -> List<ReachedTotal> {
  claim every reached in result {
    reached.follows(counted, impacts, market_rulings) and reached.due == reached.decision
  }

  claim every total in counted.totals {
    if reaches(total, counted, impacts) {
      any reached in result { reached.total == total }
    }
  }

  tallied = tally(counted, impacts)
  subject = Subject.totals(counted.name)
  applied = market_rulings.in_force.on(subject, tallied.changes)
  unanswered = market_rulings.strict.unanswered(subject, tallied.changes, applied)
  tallied.reached.map(total => {
    lapsed = lapsed_among(unanswered, [total.outcome])
    decided = decide([total.outcome], applied, lapsed)
    ReachedTotal {
      table: counted.name,
      changes: tallied.changes.size,
      total,
      rulings: applied,
      lapsed_rulings: lapsed,
      decision: decided,
      due: decided,
    }
  })
}

// Whether each changed attribute has one finding, which is traced to its kinds and functions.
pub spec fn lists_changes(
  findings: [Finding],
  approved: Design,
  proposed: Design,
  functions: [Name],
) -> Bool {
  lists_each_change_once(findings.map(finding => finding.impact.change), approved, proposed)
    and every finding in findings {
      is_exactly_traced(finding.impact, approved, proposed, functions)
    }
}

pub spec fn impacts_of(findings: [Finding]) -> [Impact] { findings.map(finding => finding.impact) }

// Whether each change and each total that's reached is decided by the tables and rulings, and the
// market's decision does all that they ask and nothing else.
pub spec fn is_decided(found: Review, market_tables: [Table], market_rulings: Rulings) -> Bool {
  impacts = impacts_of(found.findings)
  (every finding in found.findings { finding.follows(market_tables, market_rulings) })
    and (every reached in found.totals {
      any counted in market_tables { reached.follows(counted, impacts, market_rulings) }
    })
    and (every counted in market_tables {
      every total in counted.totals {
        if reaches(total, counted, impacts) {
          any reached in found.totals {
            reached.total == total and reached.follows(counted, impacts, market_rulings)
          }
        }
      }
    })
    and every outcome: Outcome {
      (every finding in found.findings {
        if finding.decision.honors(outcome) { found.decision.honors(outcome) }
      })
        and (every reached in found.totals {
          if reached.decision.honors(outcome) { found.decision.honors(outcome) }
        })
        and if found.decision.asks_for(outcome) {
          (any finding in found.findings { finding.decision.asks_for(outcome) })
            or any reached in found.totals { reached.decision.asks_for(outcome) }
        }
    }
}

pub fn review(
  market_tables: [Table],
  approved: Design,
  proposed: Design,
  functions: [Name],
  market_rulings: Rulings,
) -> Review {
  claim lists_changes(result.findings, approved, proposed, functions)
  claim trace_changes(approved, proposed, functions) returns _
    and identical(impacts_of(result.findings), trace_changes(approved, proposed, functions))
  claim is_decided(result, market_tables, market_rulings)

  // With no notification, every decision is due.
  claim result.due == result.decision and result.withdrawn.is_empty()
  claim every finding in result.findings {
    finding.due == finding.decision and not finding.is_correction
  }

  claim every reached in result.totals { reached.due == reached.decision }

  // Whatever the tables hold, a changed design is never passed with nothing to do.
  claim (result.decision == :settled(:nothing)) == result.findings.is_empty()

  impacts = trace_changes(approved, proposed, functions)
  findings = impacts.map(impact => judge(market_tables, impact, market_rulings))
  totals = market_tables.flat_map(counted => reached_totals(counted, impacts, market_rulings))
  decided =
    combine(findings.map(finding => finding.decision) + totals.map(reached => reached.decision))
  Review { decision: decided, due: decided, findings, totals }
}

// Rulings never take away a filing that the tables require. Where there are none, nor a referral.
pub proof fn rulings_only_add(
  market_tables: [Table],
  plain: Review,
  unruled: Rulings,
  found: Review,
  ruled: Rulings,
  outcome: Outcome,
) {
  require is_decided(plain, market_tables, unruled), is_decided(found, market_tables, ruled)
  require identical(impacts_of(plain.findings), impacts_of(found.findings))
  require unruled.is_empty(), outcome != :specialist or ruled.is_empty()
  require plain.decision.asks_for(outcome)
  claim found.decision.honors(outcome)

  nothing_is_ruled(plain, market_tables, unruled)
  if ruled.is_empty() { nothing_is_ruled(found, market_tables, ruled) }

  prove every at, finding in plain.findings {
    if finding.decision.asks_for(outcome) { found.findings[at].decision.honors(outcome) }
  }
}

proof fn nothing_is_ruled(found: Review, market_tables: [Table], market_rulings: Rulings) {
  require is_decided(found, market_tables, market_rulings), market_rulings.is_empty()
  claim every finding in found.findings { finding.rulings.size == 0 } by {
    prove if finding.rulings.size > 0 { finding.rulings.has(finding.rulings[0]) }
  }

  claim every reached in found.totals { reached.rulings.size == 0 } by {
    prove if reached.rulings.size > 0 { reached.rulings.has(reached.rulings[0]) }
  }

  claim every finding in found.findings { finding.lapsed_rulings.size == 0 } by {
    prove if finding.lapsed_rulings.size > 0 {
      finding.lapsed_rulings.has(finding.lapsed_rulings[0])
    }
  }

  claim every reached in found.totals { reached.lapsed_rulings.size == 0 } by {
    prove if reached.lapsed_rulings.size > 0 {
      reached.lapsed_rulings.has(reached.lapsed_rulings[0])
    }
  }
}

pub proof fn change_has_a_finding(
  findings: [Finding],
  approved: Design,
  proposed: Design,
  functions: [Name],
  place: Place,
) {
  require lists_changes(findings, approved, proposed, functions)
  claim (any finding in findings { finding.impact.change.place == place })
    == (approved.value(place) != proposed.value(place))
  claim every finding in findings {
    if finding.impact.change.place == place {
      finding.impact.change.before == approved.value(place)
        and finding.impact.change.after == proposed.value(place)
    }
  }
}

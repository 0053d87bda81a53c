// What's still due in a market that has been told of a version.
//
// Throughout, `notified` is that version's design, `as_notified` is its review, and `earlier` is
// one of that review's findings.

import ./coverage { Coverage, would_list }
import ./decision { Decision, Outcome, combine }
import ./design { Change, Design, Name, Place }
import ./review { Finding, ReachedTotal, Review, change_has_a_finding, lists_changes, review }
import ./rulings { Rulings }
import ./tables { Table }

// The market was last told of `version`, while `from` was approved.
pub data Notification { from: Name, version: Name }

// Telling a market is no substitute for its approval, or for a specialist's answer.
fn still_due(decided: Decision, is_covered: Bool) -> Decision {
  if is_covered and decided is :settled(:document | :notify) { :settled(:nothing) } else { decided }
}

// Returns what the market has to be told is no longer so, from the told value to the proposed one.
fn corrections(as_notified: Review, market_tables: [Table], proposed: Design) -> List<Change> {
  claim every change in result {
    any earlier in as_notified.findings {
      had_to_be_told(earlier, as_notified, market_tables)
        and is_corrected_by(change, earlier, proposed)
    }
  }

  claim every earlier in as_notified.findings {
    if needs_correcting(earlier, as_notified, market_tables, proposed) {
      any change in result { is_corrected_by(change, earlier, proposed) }
    }
  }

  with_filed_totals = market_tables.filter(
    counted => as_notified.totals.any(
      reached => reached.table == counted.name and reached.decision != :settled(:document)
    )
  )

  var found = List<Change>()
  for earlier in as_notified.findings {
    change = earlier.impact.change
    value = proposed.value(change.place)
    if value == change.after { continue }
    if earlier.decision != :settled(:document)
        or with_filed_totals.any(counted => counted.applies_to(earlier.impact)) {
      found.push(Change { place: change.place, before: change.after, after: value })
    }
  }

  found
}

fn with_due(take finding: Finding, coverage: Coverage, corrected: Set<Place>) -> Finding {
  claim differs_only_in_due(result, old finding)
  claim result.is_correction == corrected.has(result.impact.change.place)
  claim has_right_due(result, coverage.has(result.impact))

  is_correction = corrected.has(finding.impact.change.place)
  due = if is_correction {
    combine([finding.decision, :settled(:notify)])
  } else {
    still_due(finding.decision, coverage.covers(finding.impact))
  }

  Finding { ..finding, due, is_correction }
}

// Whether the notification covers every change that the table's totals count.
fn covers_totals(coverage: Coverage, counted: Table, findings: [Finding]) -> Bool {
  claim result == every finding in findings {
    if counted.applies_to(finding.impact) { coverage.has(finding.impact) }
  }

  findings.all(finding => coverage.covers(finding.impact) or not counted.applies_to(finding.impact))
}

fn totals_with_due(
  found: Review,
  market_tables: [Table],
  coverage: Coverage,
) -> List<ReachedTotal> {
  claim result.size == found.totals.size and every at, reached in found.totals {
    result[at] == ReachedTotal { ..reached, due: result[at].due }
  }

  claim every reached in result {
    is_left(reached.due, reached.decision, every counted in market_tables {
      every finding in found.findings {
        if counted.name == reached.table and counted.applies_to(finding.impact) {
          coverage.has(finding.impact)
        }
      }
    })
  }

  uncovered_tables = market_tables.filter_map(
    counted => if covers_totals(coverage, counted, found.findings) { none } else { counted.name }
  )

  found.totals.map(reached => ReachedTotal {
    ..reached,
    due: still_due(reached.decision, not uncovered_tables.has(reached.table)),
  })
}

fn market_due(findings: [Finding], totals: [ReachedTotal], withdrawn: [Change]) -> Decision {
  claim adds_up(result, findings, totals, withdrawn)

  of_findings = combine(findings.map(finding => finding.due))
  of_totals = combine(totals.map(reached => reached.due))
  of_withdrawals = Decision.settled(if withdrawn.is_empty() { :nothing } else { :notify })
  combine([of_findings, of_totals, of_withdrawals])
}

// Returns the same as `review`, except for what's due.
pub fn review_after_notifying(
  notified: Design,
  market_tables: [Table],
  approved: Design,
  proposed: Design,
  functions: [Name],
  market_rulings: Rulings,
) -> Review {
  spec unnotified = review(market_tables, approved, proposed, functions, market_rulings)
  spec as_notified = review(market_tables, approved, notified, functions, market_rulings)

  claim review(market_tables, approved, proposed, functions, market_rulings) returns _
  claim review(market_tables, approved, notified, functions, market_rulings) returns _

  // A notification alters no decision.
  claim result.decision == unnotified.decision
  claim result.findings.size == unnotified.findings.size
    and every at, finding in unnotified.findings {
      differs_only_in_due(result.findings[at], finding)
    }

  claim result.totals.size == unnotified.totals.size and every at, reached in unnotified.totals {
    result.totals[at] == ReachedTotal { ..reached, due: result.totals[at].due }
  }

  claim every finding in result.findings {
    has_right_due(finding, would_list(finding.impact, approved, notified, functions))
  }

  claim every reached in result.totals {
    is_left(reached.due, reached.decision, every counted in market_tables {
      every finding in unnotified.findings {
        if counted.name == reached.table and counted.applies_to(finding.impact) {
          would_list(finding.impact, approved, notified, functions)
        }
      }
    })
  }

  claim every finding in result.findings {
    finding.is_correction == any earlier in as_notified.findings {
      needs_correcting(earlier, as_notified, market_tables, proposed)
        and earlier.impact.change.place == finding.impact.change.place
    }
  }

  claim every change in result.withdrawn {
    change.after == approved.value(change.place) and any earlier in as_notified.findings {
      had_to_be_told(earlier, as_notified, market_tables)
        and is_corrected_by(change, earlier, proposed)
    }
  }

  claim every earlier in as_notified.findings {
    place = earlier.impact.change.place
    if needs_correcting(earlier, as_notified, market_tables, proposed)
        and proposed.value(place) == approved.value(place) {
      any change in result.withdrawn { is_corrected_by(change, earlier, proposed) }
    }
  }

  claim adds_up(result.due, result.findings, result.totals, result.withdrawn)

  // What follows from those.
  claim lists_changes(result.findings, approved, proposed, functions) by {
    prove identical(
      result.findings.map(finding => finding.impact.change),
      unnotified.findings.map(finding => finding.impact.change),
    )
  }

  claim every finding in result.findings { finding.follows(market_tables, market_rulings) }
  claim every finding in result.findings {
    every outcome: Outcome {
      if finding.decision.honors(outcome) { result.decision.honors(outcome) }
    }
  }

  claim every finding in result.findings {
    every outcome: Outcome {
      if finding.decision.honors(outcome)
          and not would_list(finding.impact, approved, notified, functions) {
        result.due.honors(outcome)
      }
    }
  }

  claim every earlier in as_notified.findings {
    if needs_correcting(earlier, as_notified, market_tables, proposed) {
      result.due.honors(:notify)
    }
  } by {
    change_has_a_finding(
      result.findings, approved, proposed, functions, earlier.impact.change.place,
    )
  }

  claim if result.decision.asks_for(:seek_approval) { result.due.honors(:seek_approval) }
  claim if result.decision.asks_for(:specialist) { result.due.honors(:specialist) }

  found = review(market_tables, approved, proposed, functions, market_rulings)
  coverage = Coverage(approved, notified, functions)
  to_correct = corrections(
    review(market_tables, approved, notified, functions, market_rulings),
    market_tables,
    proposed,
  )

  corrected = Set.of(to_correct.map(change => change.place))
  findings = found.findings.map(finding => with_due(finding, coverage, corrected))
  totals = totals_with_due(found, market_tables, coverage)
  withdrawn = to_correct.filter(change => change.after == approved.value(change.place))
  due = market_due(findings, totals, withdrawn)
  Review { decision: found.decision, due, findings, totals, withdrawn }
}

// What's due, for the claims.

spec fn is_left(due: Decision, decided: Decision, is_covered: Bool) -> Bool {
  match decided {
    :settled(:document) | :settled(:notify) if is_covered => due == :settled(:nothing)
    else => due == decided
  }
}

spec fn has_right_due(finding: Finding, is_covered: Bool) -> Bool {
  if not finding.is_correction { return is_left(finding.due, finding.decision, is_covered) }
  match finding.decision {
    :settled(:seek_approval) | :specialist(:seek_approval) => finding.due == finding.decision
    :settled(_) => finding.due == :settled(:notify)
    :specialist(_) => finding.due == :specialist(:notify)
  }
}

spec fn differs_only_in_due(finding: Finding, other: Finding) -> Bool {
  identical(finding, Finding { ..other, due: finding.due, is_correction: finding.is_correction })
}

// Whether the change needed more than documenting, by itself or in a total that counts it.
spec fn had_to_be_told(earlier: Finding, as_notified: Review, market_tables: [Table]) -> Bool {
  earlier.decision is not :settled(:document) or any counted in market_tables {
    counted.applies_to(earlier.impact) and any reached in as_notified.totals {
      reached.table == counted.name and reached.decision is not :settled(:document)
    }
  }
}

spec fn needs_correcting(
  earlier: Finding,
  as_notified: Review,
  market_tables: [Table],
  proposed: Design,
) -> Bool {
  had_to_be_told(earlier, as_notified, market_tables)
    and proposed.value(earlier.impact.change.place) != earlier.impact.change.after
}

spec fn is_corrected_by(change: Change, earlier: Finding, proposed: Design) -> Bool {
  proposed.value(earlier.impact.change.place) != earlier.impact.change.after
    and change.place == earlier.impact.change.place
    and identical(change.before, earlier.impact.change.after)
    and identical(change.after, proposed.value(change.place))
}

// Whether the market's due does all that's due of its changes, totals and withdrawals, and asks for
// nothing else.
spec fn adds_up(
  due: Decision,
  findings: [Finding],
  totals: [ReachedTotal],
  withdrawn: [Change],
) -> Bool {
  (if withdrawn.size > 0 { due.honors(:notify) }) and every outcome: Outcome {
    (every finding in findings {
      if finding.due.honors(outcome) { due.honors(outcome) }
    })
      and (every reached in totals {
        if reached.due.honors(outcome) { due.honors(outcome) }
      })
      and if due.asks_for(outcome) {
        (any finding in findings { finding.due.asks_for(outcome) })
          or (any reached in totals { reached.due.asks_for(outcome) })
          or (outcome == :notify and withdrawn.size > 0)
      }
  }
}

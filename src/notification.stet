// What's still due in a market that has been told of a version.

import ./coverage { Coverage }
import ./decision { Decision, combine }
import ./design { Change, Design, Name, Place }
import ./review { Finding, ReachedTotal, Review, review }
import ./rulings { Rulings }
import ./tables { Table }

// The market was last told of `version`, while `from` was approved.
pub data Notification { from: Name, version: Name }

// Telling a market is no substitute for its approval, or for a specialist's answer.
fn still_due(decided: Decision, is_covered: Bool) -> Decision {
  if is_covered and decided is :settled(:document | :notify) { :settled(:nothing) } else { decided }
}

// Returns what the market has to be told is no longer so, from the told value to the proposed one.
fn corrections(told: [Finding], proposed: Design) -> List<Change> {
  told
    .filter(finding => finding.decision != :settled(:document))
    .map(finding => Change {
      place: finding.impact.change.place,
      before: finding.impact.change.after,
      after: proposed.value(finding.impact.change.place),
    })
    .filter(change => change.before != change.after)
}

fn with_due(take finding: Finding, told: Coverage, corrected: Set<Place>) -> Finding {
  is_correction = corrected.has(finding.impact.change.place)
  due = if is_correction {
    combine([finding.decision, :settled(:notify)])
  } else {
    still_due(finding.decision, told.covers(finding.impact))
  }

  Finding { ..finding, due, is_correction }
}

// Returns the same as `review`, except for what's due.
pub fn review_after_notifying(
  notified: Design,
  market_tables: [Table],
  approved: Design,
  proposed: Design,
  functions: [Name],
  in_force: Rulings,
) -> Review {
  found = review(market_tables, approved, proposed, functions, in_force)
  told = Coverage(approved, notified, functions)
  to_correct =
    corrections(review(market_tables, approved, notified, functions, in_force).findings, proposed)

  corrected = Set.of(to_correct.map(change => change.place))
  findings = found.findings.map(finding => with_due(finding, told, corrected))

  untold_tables = market_tables
    .filter(counted => not told.covers_totals(counted, found.findings))
    .map(counted => counted.name)
  totals = found.totals.map(reached => ReachedTotal {
    ..reached,
    due: still_due(reached.decision, not untold_tables.has(reached.table)),
  })

  withdrawn = to_correct.filter(change => change.after == approved.value(change.place))
  due = combine(
    findings.map(finding => finding.due)
      + totals.map(reached => reached.due)
      + withdrawn.map(_ => Decision.settled(:notify))
  )
  Review { decision: found.decision, due, findings, totals, withdrawn }
}

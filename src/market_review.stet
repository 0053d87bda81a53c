// Reviews a design for one market, from what the records say of that market.

import ./coverage { would_list }
import ./decision { Outcome }
import ./design { Design, Name }
import ./impact { Impact }
import ./notification { review_after_notifying }
import ./records { Market }
import ./review { Review, lists_changes, review }
import ./rulings { Ruling, Rulings }
import ./tables { calls_for }

// Reviews the proposed design with the market's own rulings, and its notification if that's in
// force.
pub fn review_market(
  market: Market,
  designs: Map<Name, Design>,
  functions: [Name],
  proposed: Design,
) -> Review {
  require designs.has(market.approved), market.rulings.all(ruling => designs.has(ruling.version))
  spec own = Rulings(market.rulings, market.approved, designs, functions)
  spec unnotified = review(market.tables, designs[market.approved], proposed, functions, own)

  // The decision is the same whatever the market has been told.
  claim Rulings(market.rulings, market.approved, designs, functions) returns _
  claim review(market.tables, designs[market.approved], proposed, functions, own) returns _
  claim result.decision == unnotified.decision
  claim every finding in result.findings { finding.follows(market.tables, own) }
  claim every reached in result.totals {
    any same in unnotified.totals {
      same.table == reached.table and same.rulings == reached.rulings
    }
  }

  claim if market.notified_version() is some(version) {
    designs.has(version)
      and identical(
        result,
        review_after_notifying(
          designs[version],
          market.tables,
          designs[market.approved],
          proposed,
          functions,
          own,
        ),
      )
  } else {
    identical(result, unnotified)
  }

  claim lists_changes(result.findings, designs[market.approved], proposed, functions)
  claim (result.decision == :settled(:nothing)) == result.findings.is_empty()

  // A ruling or a notification excuses only a change that it covers, and a ruling only its
  // referral.
  claim every finding in result.findings {
    every ruling in finding.rulings { rules_on(ruling, finding.impact, market, designs, functions) }
  }

  claim every finding in result.findings {
    every outcome: Outcome {
      if calls_for(market.tables, finding.impact, outcome)
          and (outcome != :specialist or finding.rulings.size == 0) {
        result.decision.honors(outcome)
          and (result.due.honors(outcome)
            or has_been_told(finding.impact, market, designs, functions))
      }
    }
  }

  // A lapsed ruling always sends its change or total to a specialist, and so the market's decision.
  claim every finding in result.findings {
    if finding.lapsed_rulings.size > 0 {
      finding.decision is :specialist(_) and result.decision is :specialist(_)
    }
  }

  claim every reached in result.totals {
    if reached.lapsed_rulings.size > 0 {
      reached.decision is :specialist(_) and result.decision is :specialist(_)
    }
  }

  // Nothing that a market is told stands in for its approval, or for a specialist's answer.
  claim if result.decision.least_filing() == :seek_approval {
    result.due.least_filing() == :seek_approval
  }

  claim if result.decision is :specialist(_) { result.due is :specialist(_) }

  approved = designs[market.approved]
  market_rulings = Rulings(market.rulings, market.approved, designs, functions)
  found = if market.notified_version() is some(version) {
    review_after_notifying(
      designs[version],
      market.tables,
      approved,
      proposed,
      functions,
      market_rulings,
    )
  } else {
    review(market.tables, approved, proposed, functions, market_rulings)
  }

  prove every finding in found.findings { finding.follows(market.tables, market_rulings) }
  prove every finding in found.findings {
    every ruling in finding.rulings { rules_on(ruling, finding.impact, market, designs, functions) }
  } by {
    spec changes: List<Impact> = [finding.impact]
    prove market_rulings.in_force.applies(ruling, :change(finding.impact.change.place), changes)
    prove would_list(changes[0], approved, designs[ruling.version], functions)
  }

  found
}

pub spec fn rules_on(
  ruling: Ruling,
  change: Impact,
  market: Market,
  designs: Map<Name, Design>,
  functions: [Name],
) -> Bool {
  market.rulings.has(ruling)
    and ruling.part == change.change.place.part
    and ruling.attribute == change.change.place.attribute
    and ruling.from == market.approved
    and designs.get(ruling.from) is some(approved)
    and designs.get(ruling.version) is some(ruled)
    and would_list(change, approved, ruled, functions)
}

pub spec fn has_been_told(
  change: Impact,
  market: Market,
  designs: Map<Name, Design>,
  functions: [Name],
) -> Bool {
  market.notified is some(latest)
    and latest.from == market.approved
    and designs.get(latest.from) is some(approved)
    and designs.get(latest.version) is some(notified)
    and would_list(change, approved, notified, functions)
}

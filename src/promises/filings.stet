// No change goes unlisted, unclassified or without its filing.
//
// These are worded from the designs and the rows alone. They don't use the review's own kinds and
// functions, or the ranks of the filings, so a mistake in those can't excuse itself.

part of promises

// This compares whole parts, so it would notice an attribute that a lookup had overlooked.
pub proof fn changed_part_is_never_passed_over(
  market: Market,
  designs: Map<Name, Design>,
  functions: [Name],
  proposed: Design,
  part: Name,
) {
  require has_versions(market, designs)
  require designs[market.approved].parts.get(part) != proposed.parts.get(part)
  require review_market(market, designs, functions, proposed) returns _
  claim review_market(market, designs, functions, proposed).decision != :settled(:nothing)
  claim any finding in review_market(market, designs, functions, proposed).findings {
    finding.impact.change.place.part == part
  }

  design.some_attribute_differs(designs[market.approved], proposed, part)
}

// Whether the part is of this kind in the design, and the row fits it by that design alone.
spec fn foresees(row: Row, place: Place, kind: Name, within: Design) -> Bool {
  has_kind(within, place.part, kind) and is_about(row, place, within, within)
}

// A row that only fits with some facts from each design is no excuse. Nor is one about the part's
// other kind, a ruling on any other change, or a notification.
pub proof fn unforeseen_change_is_never_settled(
  market: Market,
  designs: Map<Name, Design>,
  functions: [Name],
  approved: Design,
  proposed: Design,
  place: Place,
  kind: Name,
) {
  require has_versions(market, designs), identical(designs[market.approved], approved)
  require approved.value(place) != proposed.value(place)
  require has_kind(approved, place.part, kind) or has_kind(proposed, place.part, kind)
  require every each_table in market.tables {
    every row in each_table.rows {
      not foresees(row, place, kind, approved) and not foresees(row, place, kind, proposed)
    }
  }

  require not is_ruled(market, designs, functions, proposed, place)
  require review_market(market, designs, functions, proposed) returns _
  claim review_market(market, designs, functions, proposed).decision is :specialist(_)
  claim review_market(market, designs, functions, proposed).due is :specialist(_)

  found = review_market(market, designs, functions, proposed)
  change_has_a_finding(found.findings, approved, proposed, functions, place)
  prove every finding in found.findings {
    if finding.impact.change.place == place { finding.rulings.size == 0 }
  } by {
    entries_are_about_it(market, designs, functions, proposed, finding)
  }

  prove every finding in found.findings {
    if finding.impact.change.place == place {
      tables.calls_for(market.tables, finding.impact, :specialist)
    }
  } by {
    if finding.impact.idle_kinds.has(kind) {
      tables.no_row_leaves_a_gap(market.tables, finding.impact, Situation { kind, function: none })
    } else {
      prove every function in functions {
        if (has_kind(approved, place.part, kind)
              and leads_to(place.part, function, approved, approved))
            or (has_kind(proposed, place.part, kind)
              and leads_to(place.part, function, proposed, proposed)) {
          tables.is_unclassified(market.tables, finding.impact)
        }
      } by {
        links.own_chain_counts(place.part, function, approved, proposed)
        tables.no_row_leaves_a_gap(market.tables, finding.impact, Situation { kind, function })
      }
    }
  }
}

// Whether the market's latest notification had this very change, from the version that it now
// approves.
spec fn is_told(
  market: Market,
  designs: Map<Name, Design>,
  functions: [Name],
  proposed: Design,
  place: Place,
) -> Bool {
  market.notified is some(latest)
    and latest.from == market.approved
    and designs.get(latest.from) is some(approved)
    and designs.get(latest.version) is some(notified)
    and is_same_change(place, approved, notified, proposed, functions)
}

// A ruling can only stand in for a specialist. A notification can only stand in for documenting or
// notifying, and only of the very change that it had.
pub proof fn required_filing_is_never_missed(
  market: Market,
  designs: Map<Name, Design>,
  functions: [Name],
  proposed: Design,
  place: Place,
  row: Row,
) {
  require has_versions(market, designs)
  require is_required_by(row, market.tables, place, designs[market.approved], proposed, functions)
  require row.outcome != :specialist or not is_ruled(market, designs, functions, proposed, place)
  require review_market(market, designs, functions, proposed) returns _
  claim does_at_least(review_market(market, designs, functions, proposed).decision, row.outcome)
  claim does_at_least(review_market(market, designs, functions, proposed).due, row.outcome)
    or (row.outcome is :document | :notify and is_told(market, designs, functions, proposed, place))

  found = review_market(market, designs, functions, proposed)
  change_has_a_finding(found.findings, designs[market.approved], proposed, functions, place)
  prove every finding in found.findings {
    if finding.impact.change.place == place {
      found.decision.honors(row.outcome)
        and (found.due.honors(row.outcome) or is_told(market, designs, functions, proposed, place))
    }
  } by {
    row_is_called_for(
      row,
      market.tables,
      finding.impact,
      designs[market.approved],
      proposed,
      functions,
    )
    entries_are_about_it(market, designs, functions, proposed, finding)
  }
}

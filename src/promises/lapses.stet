// A filing that a specialist asked for never just vanishes.
//
// The promise on a change is worded from the designs and the rulings alone. The one on a total
// takes the review's word for which totals are reached, and which rulings apply to them.

part of promises

// Whether the ruling's versions differ here, and the market has approved no change there since.
spec fn is_outstanding(
  ruling: Ruling,
  place: Place,
  market: Market,
  designs: Map<Name, Design>,
) -> Bool {
  market.rulings.has(ruling)
    and designs.get(market.approved) is some(approved)
    and designs.get(ruling.from) is some(from)
    and designs.get(ruling.version) is some(ruled)
    and from.value(place) != ruled.value(place)
    and approved.value(place) == from.value(place)
}

spec fn heeds(found: Review, ruling: Ruling) -> Bool {
  does_at_least(found.decision, ruling.outcome.as_outcome)
    or (found.decision is :specialist(_) and found.due is :specialist(_))
}

// However the change has moved on, and whatever else has been approved, the filing that a
// specialist asked for is made or a specialist is asked again. Only a ruling on this very change
// can end that.
pub proof fn ruling_on_a_change_never_vanishes(
  market: Market,
  designs: Map<Name, Design>,
  functions: [Name],
  proposed: Design,
  place: Place,
  ruling: Ruling,
) {
  require has_versions(market, designs), is_outstanding(ruling, place, market, designs)
  require ruling.part == place.part, ruling.attribute == place.attribute, ruling.table is none
  require designs[market.approved].value(place) != proposed.value(place)
  require not is_ruled(market, designs, functions, proposed, place)
  require review_market(market, designs, functions, proposed) returns _
  claim heeds(review_market(market, designs, functions, proposed), ruling)

  found = review_market(market, designs, functions, proposed)
  change_has_a_finding(found.findings, designs[market.approved], proposed, functions, place)
  prove every finding in found.findings {
    if finding.impact.change.place == place { heeds(found, ruling) }
  } by {
    entries_are_about_it(market, designs, functions, proposed, finding)
    prove finding.rulings.size == 0
    if ruling.outcome != :document {
      strict_ruling_is_met_or_lapsed(market, designs, functions, finding, ruling)
    }
  }
}

// The same for a total that's reached, while it counts one of the attributes that were ruled on.
pub proof fn ruling_on_a_total_never_vanishes(
  market: Market,
  designs: Map<Name, Design>,
  functions: [Name],
  proposed: Design,
  place: Place,
  row: Row,
  ruling: Ruling,
) {
  require has_versions(market, designs), is_outstanding(ruling, place, market, designs)
  require ruling.part is none, ruling.attribute is none
  require every counted in market.tables {
    if ruling.table == counted.name {
      is_required_by(row, [counted], place, designs[market.approved], proposed, functions)
    }
  }

  require review_market(market, designs, functions, proposed) returns _
  require any reached in review_market(market, designs, functions, proposed).totals {
    ruling.table == reached.table and reached.rulings.size == 0
  }

  claim heeds(review_market(market, designs, functions, proposed), ruling)

  approved = designs[market.approved]
  own = Rulings(market.rulings, market.approved, designs, functions)
  unnotified = review(market.tables, approved, proposed, functions, own)
  change_has_a_finding(unnotified.findings, approved, proposed, functions, place)
  prove every counted in market.tables {
    if ruling.table == counted.name and ruling.outcome != :document {
      own.strict.has(ruling, :totals(counted.name))
        and any impact in tables.counted_changes(counted, impacts_of(unnotified.findings)) {
          impact.change.place == place and impact.change.before == approved.value(place)
        }
    }
  } by {
    row_is_counted(row, counted, unnotified.findings, approved, proposed, functions, place)
    prove ruling.subject() == :totals(counted.name)
  }

  prove every reached in unnotified.totals {
    if ruling.table == reached.table and reached.rulings.size == 0 and ruling.outcome != :document {
      reached.decision.honors(ruling.outcome.as_outcome) or reached.lapsed_rulings.has(ruling)
    }
  }
}

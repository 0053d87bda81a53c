// What must never happen to a maker who relies on a review.
//
// These are worded from the designs and the rows alone. They don't use the review's own kinds and
// functions, or the ranks of the filings, so a mistake in those can't excuse itself.

part promises/splitting, proofs/promises

import ./coverage { would_list }
import ./decision { Decision, Outcome }
import ./design { Design, Name, Place }
import ./dossier { Assessment, Dossier }
import ./evidence { CompletedTest, is_outdated }
import ./impact { Impact, has_kind, is_exactly_traced }
import ./links { leads_to }
import ./market_review { has_been_told, review_market, rules_on }
import ./notification { review_after_notifying }
import ./records { Market, Records }
import ./reruns { is_relied_on }
import ./review {
  Finding, Review, change_has_a_finding, impacts_of, lists_changes, review, rulings_only_add,
}
import ./rulings { Ruling, Rulings }
import ./tables { Row, Situation, Table }

// Whether the row's attribute, kind and function all fit a change at this place.
spec fn is_about(row: Row, place: Place, approved: Design, proposed: Design) -> Bool {
  (if row.attribute is some(attribute) { attribute == place.attribute })
    and (if row.kind is some(kind) {
      has_kind(approved, place.part, kind) or has_kind(proposed, place.part, kind)
    })
    and (if row.function is some(function) { leads_to(place.part, function, approved, proposed) })
}

// Whether the part is of this kind in the design, and the row fits it by that design alone.
spec fn foresees(row: Row, place: Place, kind: Name, within: Design) -> Bool {
  has_kind(within, place.part, kind) and is_about(row, place, within, within)
}

// Whether going from the approved design to either of the others is the very same change here.
spec fn is_same_change(
  place: Place,
  approved: Design,
  one: Design,
  other: Design,
  functions: [Name],
) -> Bool {
  one.value(place) == other.value(place)
    and (every kind: Name {
      has_kind(approved, place.part, kind)
        or has_kind(one, place.part, kind) == has_kind(other, place.part, kind)
    })
    and every function in functions {
      leads_to(place.part, function, approved, one)
        == leads_to(place.part, function, approved, other)
    }
}

// Whether the market has a ruling on this very change, from the version that it now approves.
spec fn is_ruled(
  market: Market,
  designs: Map<Name, Design>,
  functions: [Name],
  proposed: Design,
  place: Place,
) -> Bool {
  any ruling in market.rulings {
    ruling.from == market.approved
      and ruling.part == place.part
      and ruling.attribute == place.attribute
      and designs.get(ruling.from) is some(approved)
      and designs.get(ruling.version) is some(ruled)
      and is_same_change(place, approved, ruled, proposed, functions)
  }
}

// Whether the market's latest notification had this very change, from the version that it now
// approves.
spec fn is_told(
  market: Market,
  designs: Map<Name, Design>,
  functions: [Name],
  proposed: Design,
  place: Place,
) -> Bool {
  market.notified is some(latest)
    and latest.from == market.approved
    and designs.get(latest.from) is some(approved)
    and designs.get(latest.version) is some(told)
    and is_same_change(place, approved, told, proposed, functions)
}

// Sound records have every version that they name.
spec fn has_versions(market: Market, designs: Map<Name, Design>) -> Bool {
  designs.has(market.approved) and every ruling in market.rulings { designs.has(ruling.version) }
}

// A row that only fits with some facts from each design is no excuse. Nor is one about the part's
// other kind, a ruling on any other change, or a notification.
pub proof fn unforeseen_change_is_never_settled(
  market: Market,
  designs: Map<Name, Design>,
  functions: [Name],
  approved: Design,
  proposed: Design,
  place: Place,
  kind: Name,
) {
  require has_versions(market, designs), identical(designs[market.approved], approved)
  require approved.value(place) != proposed.value(place)
  require has_kind(approved, place.part, kind) or has_kind(proposed, place.part, kind)
  require every each_table in market.tables {
    every row in each_table.rows {
      not foresees(row, place, kind, approved) and not foresees(row, place, kind, proposed)
    }
  }

  require not is_ruled(market, designs, functions, proposed, place)
  require review_market(market, designs, functions, proposed) returns _
  claim review_market(market, designs, functions, proposed).decision is :specialist(_)
  claim review_market(market, designs, functions, proposed).due is :specialist(_)

  found = review_market(market, designs, functions, proposed)
  change_has_a_finding(found.findings, approved, proposed, functions, place)
  prove every finding in found.findings {
    if finding.impact.change.place == place { finding.rulings.size == 0 }
  } by {
    entries_are_about_it(market, designs, functions, proposed, finding)
  }

  prove every finding in found.findings {
    if finding.impact.change.place == place {
      tables.calls_for(market.tables, finding.impact, :specialist)
    }
  } by {
    if finding.impact.idle_kinds.has(kind) {
      tables.no_row_leaves_a_gap(market.tables, finding.impact, Situation { kind, function: none })
    } else {
      prove every function in functions {
        if (has_kind(approved, place.part, kind)
              and leads_to(place.part, function, approved, approved))
            or (has_kind(proposed, place.part, kind)
              and leads_to(place.part, function, proposed, proposed)) {
          tables.is_unclassified(market.tables, finding.impact)
        }
      } by {
        links.own_chain_counts(place.part, function, approved, proposed)
        tables.no_row_leaves_a_gap(market.tables, finding.impact, Situation { kind, function })
      }
    }
  }
}

spec fn does_at_least(decided: Decision, outcome: Outcome) -> Bool {
  match (outcome, decided) {
    (:specialist, _) => decided is :specialist(_)
    (:seek_approval, :settled(filing) | :specialist(filing)) => filing is :seek_approval
    (:notify, :settled(filing) | :specialist(filing)) => filing is :notify | :seek_approval
    (:document, :settled(filing) | :specialist(filing)) => filing is not :nothing
  }
}

// Sound records declare every function that a row names.
spec fn is_required_by(
  row: Row,
  market_tables: [Table],
  place: Place,
  approved: Design,
  version: Design,
  functions: [Name],
) -> Bool {
  approved.value(place) != version.value(place)
    and (any each_table in market_tables {
      any listed in each_table.rows { identical(listed, row) }
    })
    and is_about(row, place, approved, version)
    and row.action is none
    and row.size is none
    and if row.function is some(function) { functions.has(function) }
}

// A ruling can only stand in for a specialist. A notification can only stand in for documenting or
// notifying, and only of the very change that it had.
pub proof fn required_filing_is_never_missed(
  market: Market,
  designs: Map<Name, Design>,
  functions: [Name],
  proposed: Design,
  place: Place,
  row: Row,
) {
  require has_versions(market, designs)
  require is_required_by(row, market.tables, place, designs[market.approved], proposed, functions)
  require row.outcome != :specialist or not is_ruled(market, designs, functions, proposed, place)
  require review_market(market, designs, functions, proposed) returns _
  claim does_at_least(review_market(market, designs, functions, proposed).decision, row.outcome)
  claim does_at_least(review_market(market, designs, functions, proposed).due, row.outcome)
    or (row.outcome is :document | :notify and is_told(market, designs, functions, proposed, place))

  found = review_market(market, designs, functions, proposed)
  change_has_a_finding(found.findings, designs[market.approved], proposed, functions, place)
  prove every finding in found.findings {
    if finding.impact.change.place == place {
      found.decision.honors(row.outcome)
        and (found.due.honors(row.outcome) or is_told(market, designs, functions, proposed, place))
    }
  } by {
    row_is_called_for(
      row,
      market.tables,
      finding.impact,
      designs[market.approved],
      proposed,
      functions,
    )
    entries_are_about_it(market, designs, functions, proposed, finding)
  }
}

// Whether the ruling's versions differ here, and the market has approved no change there since.
spec fn is_outstanding(
  ruling: Ruling,
  place: Place,
  market: Market,
  designs: Map<Name, Design>,
) -> Bool {
  market.rulings.has(ruling)
    and designs.get(market.approved) is some(approved)
    and designs.get(ruling.from) is some(from)
    and designs.get(ruling.version) is some(ruled)
    and from.value(place) != ruled.value(place)
    and approved.value(place) == from.value(place)
}

spec fn heeds(found: Review, ruling: Ruling) -> Bool {
  does_at_least(found.decision, ruling.outcome.as_outcome)
    or (found.decision is :specialist(_) and found.due is :specialist(_))
}

// However the change has moved on, and whatever else has been approved, the filing that a
// specialist asked for is made or a specialist is asked again. Only a ruling on this very change
// can end that.
pub proof fn ruling_on_a_change_never_vanishes(
  market: Market,
  designs: Map<Name, Design>,
  functions: [Name],
  proposed: Design,
  place: Place,
  ruling: Ruling,
) {
  require has_versions(market, designs), is_outstanding(ruling, place, market, designs)
  require ruling.part == place.part, ruling.attribute == place.attribute, ruling.table is none
  require designs[market.approved].value(place) != proposed.value(place)
  require not is_ruled(market, designs, functions, proposed, place)
  require review_market(market, designs, functions, proposed) returns _
  claim heeds(review_market(market, designs, functions, proposed), ruling)

  found = review_market(market, designs, functions, proposed)
  change_has_a_finding(found.findings, designs[market.approved], proposed, functions, place)
  prove every finding in found.findings {
    if finding.impact.change.place == place { heeds(found, ruling) }
  } by {
    entries_are_about_it(market, designs, functions, proposed, finding)
    prove finding.rulings.size == 0
    prove ruling.subject() == :change(place)
    prove Rulings(market.rulings, market.approved, designs, functions).strict
        .has(ruling, :change(place))
      or ruling.outcome == :document
    prove finding.impact.change.before == designs[market.approved].value(place)
    spec changes: List<Impact> = [finding.impact]
    prove changes[0].change.place == place
    prove finding.decision.honors(ruling.outcome.as_outcome)
      or finding.lapsed_rulings.has(ruling)
      or ruling.outcome == :document
  }
}

// The same for a total that's reached, while it counts one of the attributes that were ruled on.
pub proof fn ruling_on_a_total_never_vanishes(
  market: Market,
  designs: Map<Name, Design>,
  functions: [Name],
  proposed: Design,
  place: Place,
  row: Row,
  ruling: Ruling,
) {
  require has_versions(market, designs), is_outstanding(ruling, place, market, designs)
  require ruling.part is none, ruling.attribute is none
  require every counted in market.tables {
    if ruling.table == counted.name {
      is_required_by(row, [counted], place, designs[market.approved], proposed, functions)
    }
  }

  require review_market(market, designs, functions, proposed) returns _
  require any reached in review_market(market, designs, functions, proposed).totals {
    ruling.table == reached.table and reached.rulings.size == 0
  }

  claim heeds(review_market(market, designs, functions, proposed), ruling)

  approved = designs[market.approved]
  own = Rulings(market.rulings, market.approved, designs, functions)
  untold = review(market.tables, approved, proposed, functions, own)
  change_has_a_finding(untold.findings, approved, proposed, functions, place)
  prove every counted in market.tables {
    if ruling.table == counted.name and ruling.outcome != :document {
      own.strict.has(ruling, :totals(counted.name))
        and any impact in tables.counted_changes(counted, impacts_of(untold.findings)) {
          impact.change.place == place and impact.change.before == approved.value(place)
        }
    }
  } by {
    row_is_counted(row, counted, untold.findings, approved, proposed, functions, place)
    prove ruling.subject() == :totals(counted.name)
  }

  prove every reached in untold.totals {
    if ruling.table == reached.table and reached.rulings.size == 0 and ruling.outcome != :document {
      reached.decision.honors(ruling.outcome.as_outcome) or reached.lapsed_rulings.has(ruling)
    }
  }

  prove untold.decision.honors(ruling.outcome.as_outcome) or untold.decision is :specialist(_)
}

// A market is never left believing in a value that it had to be told of, whatever the rulings say.
pub proof fn outdated_notification_is_never_left_standing(
  market_tables: [Table],
  approved: Design,
  told: Design,
  proposed: Design,
  functions: [Name],
  market_rulings: Rulings,
  place: Place,
  row: Row,
) {
  require is_required_by(row, market_tables, place, approved, told, functions)
  require row.outcome is :notify | :seek_approval, proposed.value(place) != told.value(place)
  require review_after_notifying(
    told, market_tables, approved, proposed, functions, market_rulings,
  ) returns _
  claim does_at_least(
    review_after_notifying(told, market_tables, approved, proposed, functions, market_rulings).due,
    :notify,
  )

  found = review_after_notifying(told, market_tables, approved, proposed, functions, market_rulings)
  as_told = review(market_tables, approved, told, functions, market_rulings)
  change_has_a_finding(as_told.findings, approved, told, functions, place)
  prove every finding in as_told.findings {
    if finding.impact.change.place == place { finding.decision.honors(row.outcome) }
  } by {
    row_is_called_for(row, market_tables, finding.impact, approved, told, functions)
  }

  prove found.due.honors(:notify)
}

// Nor in a value that it had to be told of because of a total.
pub proof fn outdated_total_is_never_left_standing(
  market_tables: [Table],
  approved: Design,
  told: Design,
  proposed: Design,
  functions: [Name],
  market_rulings: Rulings,
  place: Place,
  counted: Table,
  row: Row,
) {
  require any each_table in market_tables { identical(each_table, counted) }
  require is_required_by(row, [counted], place, approved, told, functions)
  require proposed.value(place) != told.value(place)
  require review_after_notifying(
    told, market_tables, approved, proposed, functions, market_rulings,
  ) returns _
  require any reached in review(market_tables, approved, told, functions, market_rulings).totals {
    reached.table == counted.name
      and (does_at_least(reached.decision, :notify) or reached.decision is :specialist(_))
  }

  claim does_at_least(
    review_after_notifying(told, market_tables, approved, proposed, functions, market_rulings).due,
    :notify,
  )

  found = review_after_notifying(told, market_tables, approved, proposed, functions, market_rulings)
  as_told = review(market_tables, approved, told, functions, market_rulings)
  change_has_a_finding(as_told.findings, approved, told, functions, place)
  row_is_counted(row, counted, as_told.findings, approved, told, functions, place)
  prove found.due.honors(:notify)
}

// This compares whole parts, so it would notice an attribute that a lookup had overlooked.
pub proof fn changed_part_is_never_passed_over(
  market: Market,
  designs: Map<Name, Design>,
  functions: [Name],
  proposed: Design,
  part: Name,
) {
  require has_versions(market, designs)
  require designs[market.approved].parts.get(part) != proposed.parts.get(part)
  require review_market(market, designs, functions, proposed) returns _
  claim review_market(market, designs, functions, proposed).decision != :settled(:nothing)
  claim any finding in review_market(market, designs, functions, proposed).findings {
    finding.impact.change.place.part == part
  }

  design.some_attribute_differs(designs[market.approved], proposed, part)
}

// Whether the run is the study's, is for the market, and covers the target.
spec fn is_evidence(run: CompletedTest, study: Name, market: Name, target: Name) -> Bool {
  run.name == study and run.is_used_in(market) and run.covers.has(target)
}

spec fn lists(assessment: Assessment, position: Int) -> Bool {
  assessment.stale_tests.any(stale => stale.position == position)
}

// If a study ever covered a function, or a part that's still there, for a market, then one of its
// runs that did so either still applies or is listed.
pub proof fn rerun_never_hides_missing_evidence(
  dossier: Dossier,
  version: Name,
  position: Int,
  market: Name,
  target: Name,
) {
  spec supplied = dossier.records

  require supplied.designs.has(version), 0 <= position < supplied.tests.size
  require supplied.tests[position].is_used_in(market), supplied.tests[position].covers.has(target)
  require supplied.functions.has(target) or supplied.designs[version].parts.has(target)

  claim if dossier.assess(version) returns assessments {
    every assessment in assessments {
      if assessment.market == market {
        any at, run in supplied.tests {
          is_evidence(run, supplied.tests[position].name, market, target)
            and (lists(assessment, at)
              or not is_outdated(run, supplied.designs[run.version], supplied.designs[version]))
        }
      }
    }
  }

  some_evidence_is_relied_on(supplied, supplied.designs[version], position, market, target)
}

// A part was tested, and has another name in each later run's version that lacks it. If none of
// those runs covers either name, the outdated run stays listed.
pub proof fn rerun_never_hides_a_renamed_part(
  dossier: Dossier,
  version: Name,
  position: Int,
  old_name: Name,
  new_name: Name,
  kind: Name,
) {
  spec supplied = dossier.records

  require supplied.designs.has(version), 0 <= position < supplied.tests.size

  spec run = supplied.tests[position]
  spec tested = supplied.designs[run.version]

  require run.covers.has(old_name), is_outdated(run, tested, supplied.designs[version])
  require has_kind(tested, old_name, kind), not tested.parts.has(new_name)
  require every later in position + 1..supplied.tests.size {
    rerun = supplied.tests[later]
    if rerun.name == run.name {
      not rerun.covers.has(old_name)
        and not rerun.covers.has(new_name)
        and (supplied.designs[rerun.version].parts.has(old_name)
          or has_kind(supplied.designs[rerun.version], new_name, kind))
    }
  }

  claim if dossier.assess(version) returns assessments {
    every assessment in assessments {
      if run.is_used_in(assessment.market) { lists(assessment, position) }
    }
  }
}

// So where no two tests share a name, every outdated test is listed in each market that it's for.
pub proof fn latest_run_is_never_left_out(dossier: Dossier, version: Name, position: Int) {
  spec supplied = dossier.records

  require supplied.designs.has(version), 0 <= position < supplied.tests.size

  spec run = supplied.tests[position]

  require every later in position + 1..supplied.tests.size {
    supplied.tests[later].name != run.name
  }

  require is_outdated(run, supplied.designs[run.version], supplied.designs[version])

  claim if dossier.assess(version) returns assessments {
    every assessment in assessments {
      lists(assessment, position) == run.is_used_in(assessment.market)
    }
  }
}

// Whatever versions the two ran on, and whether or not the rerun still applies.
pub proof fn repeated_run_is_never_listed(
  dossier: Dossier,
  version: Name,
  earlier: Int,
  later: Int,
) {
  spec tests = dossier.records.tests

  require 0 <= earlier < later < tests.size, tests[earlier].name == tests[later].name
  require every target in tests[earlier].covers { tests[later].covers.has(target) }

  claim if dossier.assess(version) returns assessments {
    every assessment in assessments {
      if tests[later].is_used_in(assessment.market) { not lists(assessment, earlier) }
    }
  }
}

// A review has the decision and what's due, for the market and for each change and total.
pub proof fn tests_never_alter_a_review(one: Dossier, other: Dossier, version: Name) {
  require identical(other.records, Records { ..one.records, tests: other.records.tests })
  claim if one.assess(version) returns before {
    if other.assess(version) returns after {
      every first in before {
        every second in after {
          if first.market == second.market { identical(first.review, second.review) }
        }
      }
    }
  }
}

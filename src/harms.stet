// What must never happen to a maker who relies on a review.
//
// These are worded from the designs and the rows alone. They don't use the review's own kinds and
// functions, or the ranks of the filings, so a mistake in those can't excuse itself.

import ./decision { Decision, Outcome }
import ./design { Design, Name, Place }
import ./impact { has_kind }
import ./links { leads_to }
import ./review { review }
import ./tables { Row, Situation, Table }

// Whether the row's attribute, kind and function all fit a change at this place.
spec fn is_about(row: Row, place: Place, approved: Design, proposed: Design) -> Bool {
  (if row.attribute is some(attribute) { attribute == place.attribute })
    and (if row.kind is some(kind) {
      has_kind(approved, place.part, kind) or has_kind(proposed, place.part, kind)
    })
    and (if row.function is some(function) { leads_to(place.part, function, approved, proposed) })
}

// Whether the part is of this kind in the design, and the row fits it by that design alone.
spec fn foresees(row: Row, place: Place, kind: Name, within: Design) -> Bool {
  has_kind(within, place.part, kind) and is_about(row, place, within, within)
}

// A row that only fits with some facts from each design is no excuse. Nor is one about the part's
// other kind.
pub proof fn unforeseen_change_is_never_settled(
  market_tables: [Table],
  approved: Design,
  proposed: Design,
  functions: [Name],
  place: Place,
  kind: Name,
) {
  require approved.value(place) != proposed.value(place)
  require has_kind(approved, place.part, kind) or has_kind(proposed, place.part, kind)
  require every each_table in market_tables {
    every row in each_table.rows {
      not foresees(row, place, kind, approved) and not foresees(row, place, kind, proposed)
    }
  }

  claim review(market_tables, approved, proposed, functions).decision is :specialist(_)

  found = review(market_tables, approved, proposed, functions)
  prove any finding in found.findings { finding.impact.change.place == place }
  prove every finding in found.findings {
    if finding.impact.change.place == place {
      tables.calls_for(market_tables, finding.impact, :specialist)
    }
  } by {
    if finding.impact.idle_kinds.has(kind) {
      tables.no_row_leaves_a_gap(market_tables, finding.impact, Situation { kind, function: none })
    } else {
      prove every function in functions {
        if (has_kind(approved, place.part, kind)
              and leads_to(place.part, function, approved, approved))
            or (has_kind(proposed, place.part, kind)
              and leads_to(place.part, function, proposed, proposed)) {
          tables.is_unclassified(market_tables, finding.impact)
        }
      } by {
        links.own_chain_counts(place.part, function, approved, proposed)
        tables.no_row_leaves_a_gap(market_tables, finding.impact, Situation { kind, function })
      }
    }
  }
}

spec fn does_at_least(decided: Decision, outcome: Outcome) -> Bool {
  match (outcome, decided) {
    (:specialist, _) => decided is :specialist(_)
    (:seek_approval, :settled(filing) | :specialist(filing)) => filing is :seek_approval
    (:notify, :settled(filing) | :specialist(filing)) => filing is :notify | :seek_approval
    (:document, :settled(filing) | :specialist(filing)) => filing is not :nothing
  }
}

// Sound records declare every function that a row names.
pub proof fn required_filing_is_never_missed(
  market_tables: [Table],
  approved: Design,
  proposed: Design,
  functions: [Name],
  place: Place,
  row: Row,
) {
  require approved.value(place) != proposed.value(place)
  require any each_table in market_tables {
    any listed in each_table.rows { identical(listed, row) }
  }

  require is_about(row, place, approved, proposed), row.action is none, row.size is none
  require if row.function is some(function) { functions.has(function) }
  claim does_at_least(review(market_tables, approved, proposed, functions).decision, row.outcome)

  found = review(market_tables, approved, proposed, functions)
  prove any finding in found.findings { finding.impact.change.place == place }

  prove any finding in found.findings {
    tables.calls_for(market_tables, finding.impact, row.outcome)
  }
}

// This compares whole parts, so it would notice an attribute that a lookup had overlooked.
pub proof fn changed_part_is_never_passed_over(
  market_tables: [Table],
  approved: Design,
  proposed: Design,
  functions: [Name],
  part: Name,
) {
  require approved.parts.get(part) != proposed.parts.get(part)
  claim review(market_tables, approved, proposed, functions).decision != :settled(:nothing)
  claim any finding in review(market_tables, approved, proposed, functions).findings {
    finding.impact.change.place.part == part
  }

  design.some_attribute_differs(approved, proposed, part)
}

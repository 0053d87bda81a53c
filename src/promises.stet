// The way from each rule that must always hold to its claims. The numbers are those in NOTES.md.
//
// A promise says what must never happen to a maker who relies on the library. Each is in the file
// of promises/ that's named here, and their lemmas are in proofs/promises.stet. "Exactly" leads to
// the function whose own claims say just what the answer is.
//
//  1. Splitting a change avoids no filing.
//       splitting: `splitting_avoids_no_filing`
//  2. Each market is compared with its own approved version.
//       Exactly: `Dossier.assess`, `review_market`
//  3. Each changed attribute is listed once.
//       filings: `changed_part_is_never_passed_over`
//       Exactly: `review_market`, by `lists_changes`
//  4. A change is followed to just its own functions and kinds.
//       Exactly: `review_market`, by `lists_changes`, and `trace_changes`
//  5. An unclassified change goes to a specialist.
//       filings: `unforeseen_change_is_never_settled`
//       Exactly: `classify`, `review`
//  6. A decision asks for no less than a row does.
//       filings: `required_filing_is_never_missed`
//       Exactly: `review`
//  7. A notification or a ruling excuses only what it covered.
//       filings: `required_filing_is_never_missed`
//       Exactly: `Rulings.new`, `review`, `review_after_notifying`
//  8. A lapsed ruling sends its change or total to a specialist.
//       lapses: `ruling_on_a_change_never_vanishes`, `ruling_on_a_total_never_vanishes`
//       Exactly: `review`, by `StrictRulings.has_lapsed`, and `decide`
//  9. A notification is never left out of date.
//       notifications: `outdated_notification_is_never_left_standing`,
//         `outdated_total_is_never_left_standing`
//       Exactly: `review_after_notifying`
// 10. Just the outdated tests that a market relies on are listed.
//       reruns: `rerun_never_hides_missing_evidence`, `rerun_never_hides_a_renamed_part`,
//         `latest_run_is_never_left_out`, `repeated_run_is_never_listed`
//       Exactly: `Dossier.assess`
// 11. Notifications and tests alter no decision.
//       reruns: `tests_never_alter_a_review`
//       Exactly: `review_market`
// 12. Records with a mistake get no decision.
//       Exactly: `Dossier.new`, `Records.mistakes`
// 13. The reports show the whole answer, and none is lost unnoticed.
//       `main` and `print_report` have claims on the exit code. What the reports show has no claim,
//       and is tested in reports.tests.

part promises/filings, promises/lapses, promises/notifications, promises/reruns, promises/splitting
part proofs/promises

import ./coverage { would_list }
import ./decision { Decision, Outcome }
import ./design { Design, Name, Place }
import ./dossier { Assessment, Dossier }
import ./evidence { CompletedTest, is_outdated }
import ./impact { Impact, has_kind, is_exactly_traced }
import ./links { leads_to }
import ./market_review { has_been_told, review_market, rules_on }
import ./notification { review_after_notifying }
import ./records { Market, Records }
import ./reruns { is_relied_on }
import ./review {
  Finding, Review, change_has_a_finding, impacts_of, lists_changes, review, rulings_only_add,
}
import ./rulings { Ruling, Rulings }
import ./tables { Row, Situation, Table }

// The terms that several promises share.

// Whether the row's attribute, kind and function all fit a change at this place.
spec fn is_about(row: Row, place: Place, approved: Design, proposed: Design) -> Bool {
  (if row.attribute is some(attribute) { attribute == place.attribute })
    and (if row.kind is some(kind) {
      has_kind(approved, place.part, kind) or has_kind(proposed, place.part, kind)
    })
    and (if row.function is some(function) { leads_to(place.part, function, approved, proposed) })
}

// Whether going from the approved design to either of the others is the very same change here.
spec fn is_same_change(
  place: Place,
  approved: Design,
  one: Design,
  other: Design,
  functions: [Name],
) -> Bool {
  one.value(place) == other.value(place)
    and (every kind: Name {
      has_kind(approved, place.part, kind)
        or has_kind(one, place.part, kind) == has_kind(other, place.part, kind)
    })
    and every function in functions {
      leads_to(place.part, function, approved, one)
        == leads_to(place.part, function, approved, other)
    }
}

// Whether the market has a ruling on this very change, from the version that it now approves.
spec fn is_ruled(
  market: Market,
  designs: Map<Name, Design>,
  functions: [Name],
  proposed: Design,
  place: Place,
) -> Bool {
  any ruling in market.rulings {
    ruling.from == market.approved
      and ruling.part == place.part
      and ruling.attribute == place.attribute
      and designs.get(ruling.from) is some(approved)
      and designs.get(ruling.version) is some(ruled)
      and is_same_change(place, approved, ruled, proposed, functions)
  }
}

// Sound records have every version that they name.
spec fn has_versions(market: Market, designs: Map<Name, Design>) -> Bool {
  designs.has(market.approved) and every ruling in market.rulings { designs.has(ruling.version) }
}

spec fn does_at_least(decided: Decision, outcome: Outcome) -> Bool {
  match (outcome, decided) {
    (:specialist, _) => decided is :specialist(_)
    (:seek_approval, :settled(filing) | :specialist(filing)) => filing is :seek_approval
    (:notify, :settled(filing) | :specialist(filing)) => filing is :notify | :seek_approval
    (:document, :settled(filing) | :specialist(filing)) => filing is not :nothing
  }
}

// Sound records declare every function that a row names.
spec fn is_required_by(
  row: Row,
  market_tables: [Table],
  place: Place,
  approved: Design,
  version: Design,
  functions: [Name],
) -> Bool {
  approved.value(place) != version.value(place)
    and (any each_table in market_tables {
      any listed in each_table.rows { identical(listed, row) }
    })
    and is_about(row, place, approved, version)
    and row.action is none
    and row.size is none
    and if row.function is some(function) { functions.has(function) }
}

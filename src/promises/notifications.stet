// A market is never left believing in a value that's out of date.
//
// The first promise is worded from the designs and the rows alone. The one on a total takes the
// review's word for which totals the notified version reached, and how they were decided.

part of promises

// A market is never left believing in a value that it had to be told of, whatever the rulings say.
pub proof fn outdated_notification_is_never_left_standing(
  market_tables: [Table],
  approved: Design,
  notified: Design,
  proposed: Design,
  functions: [Name],
  market_rulings: Rulings,
  place: Place,
  row: Row,
) {
  require is_required_by(row, market_tables, place, approved, notified, functions)
  require row.outcome is :notify | :seek_approval, proposed.value(place) != notified.value(place)
  require review_after_notifying(
    notified, market_tables, approved, proposed, functions, market_rulings,
  ) returns _
  claim does_at_least(
    review_after_notifying(
      notified, market_tables, approved, proposed, functions, market_rulings,
    ).due,
    :notify,
  )

  found =
    review_after_notifying(notified, market_tables, approved, proposed, functions, market_rulings)
  as_notified = review(market_tables, approved, notified, functions, market_rulings)
  change_has_a_finding(as_notified.findings, approved, notified, functions, place)
  prove every finding in as_notified.findings {
    if finding.impact.change.place == place { finding.decision.honors(row.outcome) }
  } by {
    row_is_called_for(row, market_tables, finding.impact, approved, notified, functions)
  }

  prove found.due.honors(:notify)
}

// Nor in a value that it had to be told of because of a total.
pub proof fn outdated_total_is_never_left_standing(
  market_tables: [Table],
  approved: Design,
  notified: Design,
  proposed: Design,
  functions: [Name],
  market_rulings: Rulings,
  place: Place,
  counted: Table,
  row: Row,
) {
  require any each_table in market_tables { identical(each_table, counted) }
  require is_required_by(row, [counted], place, approved, notified, functions)
  require proposed.value(place) != notified.value(place)
  require review_after_notifying(
    notified, market_tables, approved, proposed, functions, market_rulings,
  ) returns _
  require any reached in review(
    market_tables, approved, notified, functions, market_rulings,
  ).totals {
    reached.table == counted.name
      and (does_at_least(reached.decision, :notify) or reached.decision is :specialist(_))
  }

  claim does_at_least(
    review_after_notifying(
      notified, market_tables, approved, proposed, functions, market_rulings,
    ).due,
    :notify,
  )

  found =
    review_after_notifying(notified, market_tables, approved, proposed, functions, market_rulings)
  as_notified = review(market_tables, approved, notified, functions, market_rulings)
  change_has_a_finding(as_notified.findings, approved, notified, functions, place)
  row_is_counted(row, counted, as_notified.findings, approved, notified, functions, place)
  prove found.due.honors(:notify)
}

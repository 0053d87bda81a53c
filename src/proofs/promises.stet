// The lemmas that the promises rest on.

part of promises

proof fn steps_ask_no_less(
  direct: Market,
  direct_designs: Map<Name, Design>,
  stepped: Market,
  stepped_designs: Map<Name, Design>,
  functions: [Name],
  proposed: Design,
) {
  require direct.rulings.is_empty(), identical(direct.tables, stepped.tables)
  require direct_designs.has(direct.approved), stepped_designs.has(stepped.approved)
  require identical(direct_designs[direct.approved], stepped_designs[stepped.approved])
  require stepped.rulings.all(ruling => stepped_designs.has(ruling.version))
  require review_market(direct, direct_designs, functions, proposed) returns _
  require review_market(stepped, stepped_designs, functions, proposed) returns _
  claim asks_no_less(
    review_market(stepped, stepped_designs, functions, proposed),
    review_market(direct, direct_designs, functions, proposed),
    stepped,
  )

  approved = direct_designs[direct.approved]
  unruled = Rulings(direct.rulings, direct.approved, direct_designs, functions)
  ruled = Rulings(stepped.rulings, stepped.approved, stepped_designs, functions)
  plain = review(direct.tables, approved, proposed, functions, unruled)
  found = review(direct.tables, approved, proposed, functions, ruled)
  prove every outcome: Outcome {
    if (outcome != :specialist or stepped.rulings.is_empty()) and plain.decision.asks_for(outcome) {
      found.decision.honors(outcome)
    }
  } by {
    rulings_only_add(direct.tables, plain, unruled, found, ruled, outcome)
  }

  prove every outcome: Outcome {
    if stepped.rulings.is_empty() and found.decision.asks_for(outcome) {
      plain.decision.honors(outcome)
    }
  } by {
    rulings_only_add(direct.tables, found, ruled, plain, unruled, outcome)
  }
}

// An entry that covers a finding is about the very same change.
proof fn entries_are_about_it(
  market: Market,
  designs: Map<Name, Design>,
  functions: [Name],
  proposed: Design,
  finding: Finding,
) {
  require designs.has(market.approved)
  require is_exactly_traced(finding.impact, designs[market.approved], proposed, functions)
  require finding.impact.change.after == proposed.value(finding.impact.change.place)
  require every ruling in finding.rulings {
    rules_on(ruling, finding.impact, market, designs, functions)
  }

  claim finding.rulings.size == 0
    or is_ruled(market, designs, functions, proposed, finding.impact.change.place)
  claim if has_been_told(finding.impact, market, designs, functions) {
    is_told(market, designs, functions, proposed, finding.impact.change.place)
  }

  if finding.rulings.size > 0 {
    covered_is_same(
      finding.impact,
      designs[market.approved],
      designs[finding.rulings[0].version],
      proposed,
      functions,
    )
  }
}

proof fn covered_is_same(
  change: Impact,
  approved: Design,
  version: Design,
  proposed: Design,
  functions: [Name],
) {
  require is_exactly_traced(change, approved, proposed, functions)
  require change.change.after == proposed.value(change.change.place)
  require would_list(change, approved, version, functions)
  claim is_same_change(change.change.place, approved, version, proposed, functions)
}

proof fn row_is_called_for(
  row: Row,
  market_tables: [Table],
  change: Impact,
  approved: Design,
  version: Design,
  functions: [Name],
) {
  require is_exactly_traced(change, approved, version, functions)
  require is_required_by(row, market_tables, change.change.place, approved, version, functions)
  claim tables.calls_for(market_tables, change, row.outcome)
}

proof fn strict_ruling_is_met_or_lapsed(
  market: Market,
  designs: Map<Name, Design>,
  functions: [Name],
  finding: Finding,
  ruling: Ruling,
) {
  spec place = finding.impact.change.place
  spec own = Rulings(market.rulings, market.approved, designs, functions)

  require has_versions(market, designs), is_outstanding(ruling, place, market, designs)
  require ruling.subject() == :change(place), ruling.outcome != :document
  require Rulings(market.rulings, market.approved, designs, functions) returns _
  require finding.follows(market.tables, own), finding.rulings.size == 0
  require finding.impact.change.before == designs[market.approved].value(place)

  claim finding.decision.honors(ruling.outcome.as_outcome) or finding.lapsed_rulings.has(ruling)

  changes: List<Impact> = [finding.impact]
  prove designs[ruling.from].value(changes[0].change.place) == changes[0].change.before
}

proof fn row_is_counted(
  row: Row,
  counted: Table,
  findings: [Finding],
  approved: Design,
  version: Design,
  functions: [Name],
  place: Place,
) {
  require lists_changes(findings, approved, version, functions)
  require is_required_by(row, [counted], place, approved, version, functions)
  claim any finding in findings {
    finding.impact.change.place == place and counted.applies_to(finding.impact)
  }

  change_has_a_finding(findings, approved, version, functions, place)
}

proof fn some_evidence_is_relied_on(
  supplied: Records,
  proposed: Design,
  position: Int,
  market: Name,
  target: Name,
) {
  require every run in supplied.tests { supplied.designs.has(run.version) }
  require 0 <= position < supplied.tests.size
  require supplied.tests[position].is_used_in(market), supplied.tests[position].covers.has(target)
  require supplied.functions.has(target) or proposed.parts.has(target)
  claim any at, run in supplied.tests {
    is_evidence(run, supplied.tests[position].name, market, target)
      and is_relied_on(at, market, supplied, proposed)
  }

  study = supplied.tests[position].name
  if supplied.tests.find_last_where(run => is_evidence(run, study, market, target))
      is some(latest) {
    prove is_relied_on(latest, market, supplied, proposed)
  }
}

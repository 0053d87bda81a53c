// Compares the library with a slow model, on random devices. The model uses the library's types,
// and none of its logic.

import ./decision { Decision, Filing, Outcome }
import ./design { Change, Design, Name, Place, Value }
import ./devices {
  attributes, drafted_records, functions, kinds, markets, parts, random_records,
  without_idle_rulings,
}
import ./dossier { Assessment, Dossier }
import ./evidence { CompletedTest, StaleTest }
import ./records { Market, Records }
import ./review { ReachedTotal }
import ./rulings { Ruling }
import ./size { Direction }
import ./tables { Action, Citation, Reason, Row, Situation, Table }

data Difference {
  part: Name,
  attribute: Name,
  before: Value?,
  after: Value?,
  kinds: List<Name>,
  functions: List<Name>,
  idle_kinds: List<Name>,
}

fn look_up(version: Design, name: Name, attribute: Name) -> Value? {
  part = try version.parts.get(name)
  match attribute {
    "kind" => :text(part.kind)
    "affects" => :names(part.affects)
    else => part.attributes.get(attribute)
  }
}

// The part, and all that it affects in either design.
fn downstream(part: Name, both: [Design]) -> Set<Name> {
  var reached = Set<Name>.of([part])
  for _ in parts {
    for version in both {
      for name, other in version.parts {
        if reached.has(name) { reached.add_all(other.affects) }
      }
    }
  }

  reached
}

// Whether the part is ever of this kind, and affects no function in any design where it is.
fn is_idle_as(kind: Name, part: Name, both: [Design]) -> Bool {
  as_kind = both.filter(version => look_up(version, part, "kind") == :text(kind))
  as_kind.size > 0
    and as_kind.all(version => not downstream(part, [version]).has_any(Set.of(functions)))
}

fn differences(from: Design, to: Design) -> List<Difference> {
  parts
    .flat_map(part => attributes.map(attribute => Difference {
      part,
      attribute,
      before: look_up(from, part, attribute),
      after: look_up(to, part, attribute),
      kinds: kinds.filter(
        kind => [from, to].any(version => look_up(version, part, "kind") == :text(kind))
      ),
      functions: functions.filter(function => downstream(part, [from, to]).has(function)),
      idle_kinds: kinds.filter(kind => is_idle_as(kind, part, [from, to])),
    }))
    .filter(difference => difference.before != difference.after)
}

// What the row says of the difference, for one kind and one function.
fn row_says(row: Row, difference: Difference, kind: Name, function: Name?) -> Outcome? {
  action: Action = match (difference.before, difference.after) {
    (none, _) => :added
    (_, none) => :removed
    else => :modified
  }

  if (row.kind else kind) != kind or (row.action else action) != action { return none }
  if (row.attribute else difference.attribute) != difference.attribute { return none }
  if (row.function else function) != function { return none }

  range = row.size else return row.outcome
  (some(:number(from)), some(:number(to))) =
    (difference.before, difference.after) else return :specialist

  // Floats are exact enough for these few whole numbers, and a move from 0 comes out as infinite.
  moved = (F64(to) - F64(from)).abs()
  amount = if range.unit == :percent { moved * 100.0 / F64(from).abs() } else { moved }
  if range.direction == (if to > from { Direction.down } else { Direction.up }) { return none }
  if amount <= F64(range.over) or (range.up_to is some(top) and amount > F64(top)) { return none }
  row.outcome
}

fn situations(difference: Difference) -> List<Situation> {
  difference.kinds.flat_map(kind => difference.functions.map(function => Situation {
    kind,
    function,
  })) + difference.idle_kinds.map(kind => Situation { kind, function: none })
}

// What the rows say, in one list for each kind and function.
fn rows_say(rows: [Row], difference: Difference) -> List<List<Outcome>> {
  situations(difference).map(
    situation => rows.filter_map(
      row => row_says(row, difference, situation.kind, situation.function)
    )
  )
}

fn model_reasons(market_tables: [Table], difference: Difference) -> List<Reason> {
  is_measurable = (difference.before, difference.after) is (some(:number(_)), some(:number(_)))
  var reasons = List<Reason>()
  for each_table in market_tables {
    for number in 1..=each_table.rows.size {
      row = each_table.rows[number - 1]
      if rows_say([row], difference).all(said => said.is_empty()) { continue }
      citation = Citation { table: each_table.name, row: number }
      reasons.push(
        if row.size is none or is_measurable {
          :row(citation, row.outcome)
        } else {
          :unmeasurable(citation)
        }
      )
    }
  }

  for at, said in rows_say(market_tables.flat_map(each_table => each_table.rows), difference) {
    if said.is_empty() { reasons.push(:no_row(situations(difference)[at])) }
  }

  reasons
}

// Whether an entry in the market's records covers the difference.
fn covers(supplied: Records, market: Market, from: Name, version: Name, found: Difference) -> Bool {
  from == market.approved
    and differences(supplied.designs[from], supplied.designs[version]).any(listed => {
      (listed.part, listed.attribute, listed.after, listed.kinds, listed.functions)
        == (found.part, found.attribute, found.after, found.kinds, found.functions)
    })
}

fn counted_by(counted: Table, found: [Difference]) -> List<Difference> {
  found.filter(difference => rows_say(counted.rows, difference).any(said => said.size > 0))
}

fn model_rulings(supplied: Records, market: Market, found: Difference) -> List<Ruling> {
  market.rulings.filter(ruling => {
    ruling.part == found.part
      and ruling.attribute == found.attribute
      and covers(supplied, market, ruling.from, ruling.version, found)
  })
}

// Takes the names of outcomes and of what specialists ruled.
fn strictest_named(names: [Text]) -> Decision {
  var filing = Filing.nothing
  if names.has("document") { filing = :document }
  if names.has("notify") { filing = :notify }
  if names.has("seek_approval") { filing = :seek_approval }
  if names.has("specialist") { :specialist(filing) } else { :settled(filing) }
}

fn model_combine(decisions: [Decision]) -> Decision {
  var names = List<Text>()
  for decided in decisions {
    match decided {
      :settled(filing) => names.push(filing.name)
      :specialist(filing) => names.extend(["specialist", filing.name])
    }
  }

  strictest_named(names)
}

fn with_rulings(said: [Outcome], applied: [Ruling], lapsed: [Ruling]) -> Decision {
  var names = said.map(outcome => Text(outcome.name))
  for ruling in applied {
    names.retain(name => name != "specialist")
    names.push(ruling.outcome.name)
  }

  if lapsed.size > 0 { names.push("specialist") }
  strictest_named(names)
}

// Which of the named rulings have lapsed on a change, or on a total of these changes.
fn lapsed_among(
  supplied: Records,
  market: Market,
  named: [Ruling],
  about: [Difference],
  said: [Outcome],
) -> List<Ruling> {
  named.filter(ruling => {
    is_stricter = match ruling.outcome {
      :document => false
      :notify => not said.has(:notify) and not said.has(:seek_approval)
      :seek_approval => not said.has(:seek_approval)
    }

    is_stricter and about.any(found => {
      values = [ruling.from, ruling.version, market.approved].map(
        version => look_up(supplied.designs[version], found.part, found.attribute)
      )
      values[0] != values[1] and values[0] == values[2]
    })
  })
}

fn model_outcomes(market: Market, found: Difference) -> List<Outcome> {
  var outcomes = List<Outcome>()
  for said in rows_say(market.tables.flat_map(each_table => each_table.rows), found) {
    if said.is_empty() { outcomes.push(:specialist) } else { outcomes += said }
  }

  outcomes
}

fn model_lapses(supplied: Records, market: Market, found: Difference) -> List<Ruling> {
  named = market.rulings.filter(
    ruling => ruling.part == found.part and ruling.attribute == found.attribute
  )
  if named.is_empty() or model_rulings(supplied, market, found).size > 0 { return [] }
  lapsed_among(supplied, market, named, [found], model_outcomes(market, found))
}

fn model_decision(supplied: Records, market: Market, found: Difference) -> Decision {
  with_rulings(
    model_outcomes(market, found),
    model_rulings(supplied, market, found),
    model_lapses(supplied, market, found),
  )
}

// What's due of a decision on these differences, if none of them is a correction.
fn model_due(
  supplied: Records,
  market: Market,
  decided: Decision,
  about: [Difference],
) -> Decision {
  told = market.notified else return decided
  if not about.all(found => covers(supplied, market, told.from, told.version, found)) {
    return decided
  }

  if decided == :settled(:document) or decided == :settled(:notify) {
    :settled(:nothing)
  } else {
    decided
  }
}

// The notified version's differences that need correcting.
fn model_corrections(supplied: Records, market: Market, proposed: Design) -> List<Difference> {
  told = market.notified else return []
  if told.from != market.approved { return [] }
  as_told = differences(supplied.designs[told.from], supplied.designs[told.version])
  in_totals = model_totals(supplied, market, as_told)
    .filter(reached => reached.decision != :settled(:document))
    .flat_map(reached => market.tables.filter(counted => counted.name == reached.table))
    .flat_map(counted => counted_by(counted, as_told))
  as_told.filter(found => {
    (model_decision(supplied, market, found) != :settled(:document) or in_totals.has(found))
      and look_up(proposed, found.part, found.attribute) != found.after
  })
}

fn model_totals(supplied: Records, market: Market, found: [Difference]) -> List<ReachedTotal> {
  var reached = List<ReachedTotal>()
  for counted in market.tables {
    under = counted_by(counted, found)
    named = market.rulings.filter(ruling => ruling.table == counted.name)
    applied = named.filter(ruling => {
      under.all(difference => covers(supplied, market, ruling.from, ruling.version, difference))
    })

    for total in counted.totals {
      if under.size < total.at_least { continue }
      var lapsed = List<Ruling>()
      if applied.is_empty() {
        lapsed = lapsed_among(supplied, market, named, under, [total.outcome])
      }

      decided = with_rulings([total.outcome], applied, lapsed)
      reached.push(ReachedTotal {
        table: counted.name,
        changes: under.size,
        total,
        rulings: applied,
        lapsed_rulings: lapsed,
        decision: decided,
        due: model_due(supplied, market, decided, under),
      })
    }
  }

  reached
}

fn is_for(completed: CompletedTest, market: Name) -> Bool {
  (completed.markets else [market]).has(market)
}

// Crosses off what each rerun covers, and the parts that are gone and can't have been renamed to
// one that it leaves out, and sees if anything is left.
fn is_replaced(supplied: Records, position: Int, market: Name, proposed: Design) -> Bool {
  run = supplied.tests[position]
  tested = supplied.designs[run.version]
  var left: List<Name> = run.covers
  for rerun in supplied.tests[position + 1..] {
    if rerun.name != run.name or not is_for(rerun, market) { continue }
    gone = parts.filter(
      part => [supplied.designs[rerun.version], proposed].all(
        version => not version.parts.has(part)
      )
    )
    untested_kinds = parts
      .filter(part => not tested.parts.has(part) and not rerun.covers.has(part))
      .filter_map(part => look_up(supplied.designs[rerun.version], part, "kind"))
    excused = gone.filter(part => untested_kinds.all(kind => look_up(tested, part, "kind") != kind))
    left.retain(target => not rerun.covers.has(target) and not excused.has(target))
  }

  left.is_empty()
}

fn model_stale_tests(supplied: Records, market: Name, proposed: Design) -> List<StaleTest> {
  var listed = List<StaleTest>()
  for position, completed in supplied.tests {
    if not is_for(completed, market) or is_replaced(supplied, position, market, proposed) {
      continue
    }

    tested = supplied.designs[completed.version]
    spoilers = parts.filter(part => {
      tested.parts.get(part) != proposed.parts.get(part)
        and completed.covers.any(target => downstream(part, [tested, proposed]).has(target))
    })

    if spoilers.size > 0 {
      listed.push(StaleTest { position, completed, changed_parts: spoilers })
    }
  }

  // A random device's versions are in alphabetical order.
  listed.sorted_by(stale => stale.completed.version[..])
}

fn expect_as_in_model(supplied: Records, assessment: Assessment, proposed: Design) {
  market = supplied.markets[assessment.market]
  expected = differences(supplied.designs[market.approved], proposed)
  decisions = expected.map(difference => model_decision(supplied, market, difference))
  totals = model_totals(supplied, market, expected)
  expect assessment.review.decision
    == model_combine(decisions + totals.map(reached => reached.decision))
  expect assessment.review.findings.map(finding => finding.decision) == decisions
  expect assessment.review.findings.map(finding => finding.rulings)
    == expected.map(difference => model_rulings(supplied, market, difference))
  expect assessment.review.findings.map(finding => finding.lapsed_rulings)
    == expected.map(difference => model_lapses(supplied, market, difference))
  expect expected == assessment.review.findings.map(finding => Difference {
    part: finding.impact.change.place.part,
    attribute: finding.impact.change.place.attribute,
    before: finding.impact.change.before,
    after: finding.impact.change.after,
    kinds: finding.impact.kinds.sorted(),
    functions: finding.impact.functions,
    idle_kinds: finding.impact.idle_kinds.sorted(),
  })

  expect assessment.review.totals == totals
  for at, finding in assessment.review.findings {
    // The model lists a part's two kinds in another order.
    reasons = model_reasons(market.tables, expected[at])
    expect finding.reasons.size == reasons.size and Set.of(finding.reasons) == Set.of(reasons)
  }

  expect assessment.stale_tests == model_stale_tests(supplied, assessment.market, proposed)
}

fn expect_due_as_in_model(supplied: Records, assessment: Assessment, proposed: Design) {
  market = supplied.markets[assessment.market]
  expected = differences(supplied.designs[market.approved], proposed)
  to_correct = model_corrections(supplied, market, proposed)
  var all_due = model_totals(supplied, market, expected).map(reached => reached.due)
  for at, found in expected {
    is_correction =
      to_correct.any(told => (told.part, told.attribute) == (found.part, found.attribute))
    var due = model_due(supplied, market, model_decision(supplied, market, found), [found])
    if is_correction { due = model_combine([due, :settled(:notify)]) }
    expect assessment.review.findings[at].is_correction == is_correction
    expect assessment.review.findings[at].due == due
    all_due.push(due)
  }

  withdrawn = to_correct.filter(told => look_up(proposed, told.part, told.attribute) == told.before)
  expect assessment.review.withdrawn == withdrawn.map(told => Change {
    place: Place { part: told.part, attribute: told.attribute },
    before: told.after,
    after: told.before,
  })

  if withdrawn.size > 0 { all_due.push(:settled(:notify)) }
  expect assessment.review.due == model_combine(all_due)
  expect assessment.notified
    == if market.notified?.from == market.approved { market.notified?.version } else { none }
}

fn expect_all_as_in_model(supplied: Records) {
  for version, proposed in supplied.designs {
    assessments = Dossier(supplied).assess(version)
    expect assessments.map(assessment => assessment.market) == markets
    for assessment in assessments {
      expect_as_in_model(supplied, assessment, proposed)
      expect_due_as_in_model(supplied, assessment, proposed)
    }
  }
}

test "every market's assessment matches the model" (seed: u32) {
  expect_all_as_in_model(random_records(seed))
}

// Few devices have a change that lands just on a row's limit, so this tries many.
test "a long run of devices matches the model" {
  set_time_limit(480s)
  for seed in 0..2000 { expect_all_as_in_model(random_records(u32(seed))) }
}

// Whether the ruling applies to a change or a total, when its own version is checked.
fn has_an_effect(supplied: Records, market: Market, ruling: Ruling) -> Bool {
  found = differences(supplied.designs[market.approved], supplied.designs[ruling.version])
  found.any(difference => model_rulings(supplied, market, difference).has(ruling))
    or model_totals(supplied, market, found).any(reached => reached.rulings.has(ruling))
}

test "a ruling in force is refused exactly when it would be ignored" (seed: u32) {
  supplied = drafted_records(seed)
  var ignored = List<Text>()
  for name, market in supplied.markets {
    for index, ruling in market.rulings {
      if ruling.from == market.approved and not has_an_effect(supplied, market, ruling) {
        ignored.push("markets.{name}.rulings[{index}]")
      }
    }
  }

  expect supplied.mistakes().map(mistake => mistake.path) == ignored
}

test "a maker who goes step by step files at least as much as one who goes at once" (seed: u32) {
  var supplied = random_records(seed)
  supplied.markets["US"].approved = "A"
  combined = Dossier(without_idle_rulings(supplied)).assess("D")[0].review.decision.least_filing()

  var filed = List<Filing>()
  for step in ["B", "C", "D"] {
    filing = Dossier(without_idle_rulings(supplied)).assess(step)[0].review.decision.least_filing()
    if filing == :seek_approval { supplied.markets["US"].approved = step }
    filed.push(filing)
  }

  expect filed.has(combined) or filed.has(:seek_approval)
}

test "the tests alter no decision, and nothing that's due" (seed: u32) {
  supplied = random_records(seed)
  for version, _ in supplied.designs {
    expect Dossier(supplied).assess(version).map(assessment => assessment.review)
      == Dossier(Records { ..supplied, tests: [] })
        .assess(version)
        .map(assessment => assessment.review)
  }
}

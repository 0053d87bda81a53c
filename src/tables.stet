// A market's decision tables, and what they say about one change.

import json { Json }
import ./decision { Outcome }
import ./design { Change, Name }
import ./impact { Impact }
import ./size { Fit, SizeRange }

pub type Action = added | removed | modified

// A row applies to a change that meets all of its conditions. One that's left out always holds.
pub data Row {
  kind: Name? = none,
  attribute: Name? = none,
  function: Name? = none,
  action: Action? = none,
  size: SizeRange? = none,
  outcome: Outcome,
}

pub type Count = Int where it >= 1

// Applies once this many changed attributes fall under the table's rows, however small each is.
pub data Total { at_least: Count, outcome: Outcome }

pub data Table { name: Name, rows: List<Row>, totals: List<Total> = [] }

pub Table is Json

// Rows are numbered from 1.
pub data Citation { table: Name, row: Int }

// A kind of part, with one of the functions that it affects, or none if it affects none.
pub data Situation { kind: Name, function: Name? }

pub type Reason = row(Citation, Outcome) | unmeasurable(Citation) | no_row(Situation)

pub fn Reason.outcome(self) -> Outcome {
  match self {
    :row(_, outcome) => outcome
    :unmeasurable(_) | :no_row(_) => :specialist
  }
}

fn action_of(change: Change) -> Action {
  if change.before is none { :added } else if change.after is none { :removed } else { :modified }
}

fn Row.fit(self, change: Change) -> Fit {
  if @size is some(range) { range.fit(change) } else { :inside }
}

// A row whose size can't be measured still applies, and refers the change to a specialist.
// Otherwise writing 2 as "2" would slip past it, to a milder row.
pub fn Row.applies_to(self, impact: Impact) -> Bool {
  claim result == meets(impact, self)

  if @kind is some(kind) and not impact.kinds.has(kind) { return false }
  if @attribute is some(attribute) and attribute != impact.change.place.attribute { return false }
  if @function is some(function) and not impact.functions.has(function) { return false }
  if @action is some(action) and action != action_of(impact.change) { return false }
  @fit(impact.change) != :outside
}

fn Row.reason(self, citation: Citation, change: Change) -> Reason {
  if @fit(change) == :unmeasurable { :unmeasurable(citation) } else { :row(citation, @outcome) }
}

fn Row.speaks_of(self, situation: Situation) -> Bool {
  (@kind is none or @kind == situation.kind)
    and (@function is none or @function == situation.function)
}

fn situations(impact: Impact) -> List<Situation> {
  claim every situation: Situation { result.has(situation) == is_in(impact, situation) }

  impact.kinds.flat_map(kind => situations_as(kind, impact))
}

// An idle kind needs a row that names no function, since the part never has one as that kind.
fn situations_as(kind: Name, impact: Impact) -> List<Situation> {
  claim if impact.kinds.has(kind) {
    every situation: Situation {
      result.has(situation) == (situation.kind == kind and is_in(impact, situation))
    }
  }

  var found = impact.functions.map(function => Situation { kind, function })
  if found.is_empty() or impact.idle_kinds.has(kind) {
    found.push(Situation { kind, function: none })
  }

  found
}

pub fn Table.applies_to(self, impact: Impact) -> Bool {
  claim result == any row in @rows { meets(impact, row) }

  @rows.any(row => row.applies_to(impact))
}

// The changes that fall under a table's rows, and those of its totals that they reach.
pub data Tally { changes: List<read Impact>, reached: List<Total> }

// Both deciding a total and refusing a ruling on one go by this, so that they always agree.
pub fn tally(counted: Table, impacts: [Impact]) -> Tally {
  claim identical(result.changes, counted_changes(counted, impacts))
  claim every total: Total {
    result.reached.has(total) == (counted.totals.has(total) and reaches(total, counted, impacts))
  }

  changes: List<read Impact> =
    impacts.filter_map(impact => if counted.applies_to(impact) { impact } else { none })
  reached = counted.totals.filter(total => changes.size >= total.at_least)
  Tally { changes, reached }
}

pub fn Table.has_total_reached_by(self, impacts: [Impact]) -> Bool {
  claim result == any total in @totals { reaches(total, self, impacts) }

  not tally(self, impacts).reached.is_empty()
}

fn Table.reasons(self, impact: Impact) -> List<Reason> {
  claim every outcome: Outcome {
    gives(result, outcome) == any row in @rows { says(row, impact, outcome) }
  }

  var reasons = List<Reason>()
  for index, row in @rows {
    if row.applies_to(impact) {
      reasons.push(row.reason(Citation { table: @name, row: index + 1 }, impact.change))
    }
  }

  reasons
}

fn has_row_for(tables: [Table], impact: Impact, situation: Situation) -> Bool {
  claim result == is_classified(tables, impact, situation)

  tables.any(
    each_table => each_table.rows.any(row => row.speaks_of(situation) and row.applies_to(impact))
  )
}

fn rows_that_apply(tables: [Table], impact: Impact) -> List<Reason> {
  claim every outcome: Outcome {
    gives(result, outcome) == any_row_says(tables, impact, outcome)
  }

  tables.flat_map(each_table => each_table.reasons(impact))
}

// Each function that the change affects needs a row, or a mild row about the display would also
// settle what the change does to readings.
fn gaps(tables: [Table], impact: Impact) -> List<Reason> {
  claim every reason in result { reason is :no_row(_) }
  claim (result.size > 0) == is_unclassified(tables, impact)

  situations(impact)
    .filter(situation => not has_row_for(tables, impact, situation))
    .map(situation => Reason.no_row(situation))
}

pub fn classify(tables: [Table], impact: Impact) -> List<Reason> {
  claim every outcome: Outcome { gives(result, outcome) == calls_for(tables, impact, outcome) }

  cited = rows_that_apply(tables, impact)
  missing = gaps(tables, impact)
  prove if missing.size > 0 { missing[0].outcome() == :specialist }
  prove every outcome: Outcome {
    gives(missing, outcome) == (outcome == :specialist and missing.size > 0)
  }

  prove every outcome: Outcome {
    gives(cited + missing, outcome) == (gives(cited, outcome) or gives(missing, outcome))
  }

  cited + missing
}

// What the tables mean, for the claims.

spec fn meets(impact: Impact, row: Row) -> Bool {
  change = impact.change
  (if row.kind is some(kind) { impact.kinds.has(kind) })
    and (if row.attribute is some(attribute) { change.place.attribute == attribute })
    and (if row.function is some(function) { impact.functions.has(function) })
    and (if row.action == :added { change.before is none })
    and (if row.action == :removed { change.before is not none and change.after is none })
    and (if row.action == :modified { change.before is not none and change.after is not none })
    and (if row.size is some(range) { range.fit(change) != :outside })
}

pub spec fn says(row: Row, impact: Impact, outcome: Outcome) -> Bool {
  is_unmeasurable = row.size is some(range) and range.fit(impact.change) == :unmeasurable
  meets(impact, row) and outcome == if is_unmeasurable { Outcome.specialist } else { row.outcome }
}

spec fn is_in(impact: Impact, situation: Situation) -> Bool {
  impact.kinds.has(situation.kind)
    and if situation.function is some(function) {
      impact.functions.has(function)
    } else {
      impact.functions.size == 0 or impact.idle_kinds.has(situation.kind)
    }
}

spec fn is_classified(tables: [Table], impact: Impact, situation: Situation) -> Bool {
  any each_table in tables {
    any row in each_table.rows {
      meets(impact, row)
        and (if row.kind is some(kind) { situation.kind == kind })
        and (if row.function is some(function) { situation.function == function })
    }
  }
}

// Whether some kind or function that the change touches has no row.
pub spec fn is_unclassified(tables: [Table], impact: Impact) -> Bool {
  any situation: Situation {
    is_in(impact, situation) and not is_classified(tables, impact, situation)
  }
}

pub spec fn any_row_says(tables: [Table], impact: Impact, outcome: Outcome) -> Bool {
  any each_table in tables {
    any row in each_table.rows { says(row, impact, outcome) }
  }
}

pub spec fn calls_for(tables: [Table], impact: Impact, outcome: Outcome) -> Bool {
  any_row_says(tables, impact, outcome)
    or (outcome == :specialist and is_unclassified(tables, impact))
}

pub spec fn counted_changes(counted: Table, impacts: [Impact]) -> [Impact] {
  impacts.filter(impact => counted.applies_to(impact))
}

pub spec fn reaches(total: Total, counted: Table, impacts: [Impact]) -> Bool {
  impacts.count(impact => counted.applies_to(impact)) >= total.at_least
}

pub spec fn gives(reasons: [Reason], outcome: Outcome) -> Bool {
  any reason in reasons { reason.outcome() == outcome }
}

// Shows the prover which situation to use.
pub proof fn no_row_leaves_a_gap(tables: [Table], impact: Impact, situation: Situation) {
  require is_in(impact, situation), not is_classified(tables, impact, situation)
  claim is_unclassified(tables, impact)
}

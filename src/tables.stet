// A market's decision tables, and what they say about one change.

import json { Json }
import ./decision { Outcome }
import ./design { Change, Name }
import ./impact { Impact }
import ./size { Fit, SizeRange }

pub type Action = added | removed | modified

// A row applies to a change that meets all of its conditions. One that's left out always holds.
pub data Row {
  kind: Name? = none,
  attribute: Name? = none,
  function: Name? = none,
  action: Action? = none,
  size: SizeRange? = none,
  outcome: Outcome,
}

pub data Table { name: Name, rows: List<Row> }

pub Table is Json

// Rows are numbered from 1.
pub data Citation { table: Name, row: Int }

// A kind of part, with one of the functions that it affects, or none if it affects none.
pub data Situation { kind: Name, function: Name? }

pub type Reason = row(Citation, Outcome) | unmeasurable(Citation) | no_row(Situation)

pub fn Reason.outcome(self) -> Outcome {
  match self {
    :row(_, outcome) => outcome
    :unmeasurable(_) | :no_row(_) => :specialist
  }
}

fn action_of(change: Change) -> Action {
  if change.before is none { :added } else if change.after is none { :removed } else { :modified }
}

fn Row.fit(self, change: Change) -> Fit {
  if @size is some(range) { range.fit(change) } else { :inside }
}

// A row whose size can't be measured still applies, and refers the change to a specialist.
// Otherwise writing 2 as "2" would slip past it, to a milder row.
pub fn Row.applies_to(self, impact: Impact) -> Bool {
  if @kind is some(kind) and not impact.kinds.has(kind) { return false }
  if @attribute is some(attribute) and attribute != impact.change.place.attribute { return false }
  if @function is some(function) and not impact.functions.has(function) { return false }
  if @action is some(action) and action != action_of(impact.change) { return false }
  @fit(impact.change) != :outside
}

fn Row.reason(self, citation: Citation, change: Change) -> Reason {
  if @fit(change) == :unmeasurable { :unmeasurable(citation) } else { :row(citation, @outcome) }
}

fn Row.speaks_of(self, situation: Situation) -> Bool {
  (@kind is none or @kind == situation.kind)
    and (@function is none or @function == situation.function)
}

fn situations(impact: Impact) -> List<Situation> {
  impact.kinds.flat_map(kind => {
    if impact.functions.is_empty() { return [Situation { kind, function: none }] }
    impact.functions.map(function => Situation { kind, function })
  })
}

fn Table.reasons(self, impact: Impact) -> List<Reason> {
  var reasons = List<Reason>()
  for index, row in @rows {
    if row.applies_to(impact) {
      reasons.push(row.reason(Citation { table: @name, row: index + 1 }, impact.change))
    }
  }

  reasons
}

fn has_row_for(tables: [Table], impact: Impact, situation: Situation) -> Bool {
  tables.any(
    each_table => each_table.rows.any(row => row.speaks_of(situation) and row.applies_to(impact))
  )
}

// Returns every row that applies to the change, and then every gap. Each function that the change
// affects needs a row, or a mild row about the display would also settle what it does to readings.
pub fn classify(tables: [Table], impact: Impact) -> List<Reason> {
  var reasons = tables.flat_map(each_table => each_table.reasons(impact))
  for situation in situations(impact) {
    if not has_row_for(tables, impact, situation) { reasons.push(:no_row(situation)) }
  }

  reasons
}

// The answers that specialists have given.

import ./decision { Outcome }
import ./design { Name, Place }

// A specialist can't refer the question on.
pub table Verdict | as_outcome: Outcome {
  document        | :document
  notify          | :notify
  seek_approval   | :seek_approval
}

// A specialist's answer about `version`, given while `from` was approved. It names either a part
// and an attribute, or a table.
pub data Ruling {
  from: Name,
  version: Name,
  reference: Name,
  outcome: Verdict,
  part: Name? = none,
  attribute: Name? = none,
  table: Name? = none,
}

pub type Subject = change(Place) | totals(table: Name)

// Returns none unless the ruling names exactly one change or table.
pub fn Ruling.subject(self) -> Subject? {
  match (@part, @attribute, @table) {
    (some(part), some(attribute), none) => :change(Place { part, attribute })
    (none, none, some(name)) => :totals(name)
    else => none
  }
}

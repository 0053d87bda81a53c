// The answers that specialists have given, and which changes and totals they settle.

import ./coverage { Coverage }
import ./decision { Decision, Outcome, strictest }
import ./design { Design, Name, Place }
import ./impact { Impact }
import ./review { Finding }
import ./tables { Table }

// A specialist can't refer the question on.
pub table Verdict | as_outcome: Outcome {
  document        | :document
  notify          | :notify
  seek_approval   | :seek_approval
}

// A specialist's answer about `version`, given while `from` was approved. It names either a part
// and an attribute, or a table.
pub data Ruling {
  from: Name,
  version: Name,
  reference: Name,
  outcome: Verdict,
  part: Name? = none,
  attribute: Name? = none,
  table: Name? = none,
}

pub type Subject = change(Place) | totals(table: Name)

// Returns none unless the ruling names exactly one change or table.
pub fn Ruling.subject(self) -> Subject? {
  match (@part, @attribute, @table) {
    (some(part), some(attribute), none) => :change(Place { part, attribute })
    (none, none, some(name)) => :totals(name)
    else => none
  }
}

// One market's rulings that are in force. Each version is traced once, however many are about it.
pub type Rulings {
  by_subject: Map<Subject?, List<Ruling>> = Map(),
  by_version: Map<Name, Coverage> = Map(),
}

pub fn Rulings.empty() -> Rulings { Rulings {} }

pub fn Rulings.new(
  recorded: [Ruling],
  approved: Name,
  designs: Map<Name, Design>,
  functions: [Name],
) -> Rulings {
  in_force = recorded.filter(ruling => ruling.from == approved)
  versions = Set.of(in_force.map(ruling => ruling.version)).keys()
  Rulings {
    by_subject: in_force.group_by(ruling => ruling.subject()),
    by_version: Map.of(
      versions,
      version => (version, Coverage(designs[approved], designs[version], functions)),
    ),
  }
}

// Returns the rulings that apply to the change, in the order of the records.
pub fn Rulings.on_change(self, change: Impact) -> List<Ruling> {
  named = @by_subject.get(Subject.change(change.change.place)) else return []
  named.filter(ruling => @by_version[ruling.version].covers(change))
}

// Returns the rulings that apply to the table's totals, in the order of the records.
pub fn Rulings.on_totals(self, counted: Table, findings: [Finding]) -> List<Ruling> {
  named = @by_subject.get(Subject.totals(counted.name)) else return []
  named.filter(ruling => @by_version[ruling.version].covers_totals(counted, findings))
}

// Whether the outcome is required of a change or a total, given whether the tables call for it. A
// ruling takes away the referral, and can only add to the filing.
pub spec fn is_required(outcome: Outcome, is_called_for: Bool, applied: [Ruling]) -> Bool {
  if outcome == :specialist { return is_called_for and applied.size == 0 }
  is_called_for or any ruling in applied { ruling.outcome.as_outcome == outcome }
}

// Returns the decision on a change or a total, from what the tables say and the rulings that apply.
pub fn decide(outcomes: [Outcome], applied: [Ruling]) -> Decision {
  claim every outcome: Outcome {
    (if is_required(outcome, outcomes.has(outcome), applied) { result.honors(outcome) })
      and (if result.asks_for(outcome) { is_required(outcome, outcomes.has(outcome), applied) })
  }

  if applied.is_empty() { return strictest(outcomes) }
  filings = outcomes.filter(outcome => outcome != :specialist)
  strictest(filings + applied.map(ruling => ruling.outcome.as_outcome))
}

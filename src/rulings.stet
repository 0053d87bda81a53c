// The answers that specialists have given, and which changes and totals they settle.

import ./coverage { Coverage, would_list }
import ./decision { Decision, Outcome, strictest }
import ./design { Design, Name, Place }
import ./impact { Impact }
import ./review { Finding }
import ./tables { Table }

// A specialist can't refer the question on.
pub table Verdict | as_outcome: Outcome {
  document        | :document
  notify          | :notify
  seek_approval   | :seek_approval
}

claim every verdict: Verdict { verdict.as_outcome.name == verdict.name }

// A specialist's answer about `version`, given while `from` was approved. It names either a part
// and an attribute, or a table.
pub data Ruling {
  from: Name,
  version: Name,
  reference: Name,
  outcome: Verdict,
  part: Name? = none,
  attribute: Name? = none,
  table: Name? = none,
}

pub type Subject = change(Place) | totals(table: Name)

// Returns none unless the ruling names exactly one change or table.
pub fn Ruling.subject(self) -> Subject? {
  match (@part, @attribute, @table) {
    (some(part), some(attribute), none) => :change(Place { part, attribute })
    (none, none, some(name)) => :totals(name)
    else => none
  }
}

// One market's rulings that are in force. Each version is traced once, however many are about it.
pub type Rulings {
  by_subject: Map<Subject?, List<Ruling>> = Map(),
  by_version: Map<Name, Coverage> = Map(),
}

pub fn Rulings.empty() -> Rulings { Rulings {} }

pub fn Rulings.new(
  recorded: [Ruling],
  approved: Name,
  designs: Map<Name, Design>,
  functions: [Name],
) -> Rulings {
  require designs.has(approved), recorded.all(ruling => designs.has(ruling.version))
  claim if every ruling in recorded { ruling.from != approved } { result.is_empty() }
  claim every ruling: Ruling, change: Impact {
    result.applies_to_change(ruling, change)
      == (recorded.has(ruling)
        and ruling.from == approved
        and ruling.part == change.change.place.part
        and ruling.attribute == change.change.place.attribute
        and ruling.table is none
        and would_list(change, designs[approved], designs[ruling.version], functions))
  }

  claim every ruling: Ruling, counted: Table, findings: List<Finding> {
    result.applies_to_totals(ruling, counted, findings)
      == (recorded.has(ruling)
        and ruling.from == approved
        and ruling.table == counted.name
        and ruling.part is none
        and ruling.attribute is none
        and every finding in findings {
          if counted.applies_to(finding.impact) {
            would_list(finding.impact, designs[approved], designs[ruling.version], functions)
          }
        })
  }

  in_force = recorded.filter(ruling => ruling.from == approved)
  found = Rulings {
    by_subject: in_force.group_by(ruling => ruling.subject()),
    by_version: trace_versions(in_force, designs[approved], designs, functions),
  }

  prove every ruling: Ruling, subject: Subject {
    found.has(ruling, subject) == (in_force.has(ruling) and ruling.subject() == subject)
  }

  found
}

fn trace_versions(
  in_force: [Ruling],
  approved: Design,
  designs: Map<Name, Design>,
  functions: [Name],
) -> Map<Name, Coverage> {
  require in_force.all(ruling => designs.has(ruling.version))
  claim every ruling in in_force { result.has(ruling.version) }
  claim every version, ruled in result {
    designs.has(version) and every change: Impact {
      ruled.has(change) == would_list(change, approved, designs[version], functions)
    }
  }

  var traced = Map<Name, Coverage>()
  for ruling in in_force {
    if not traced.has(ruling.version) {
      traced[ruling.version] = Coverage(approved, designs[ruling.version], functions)
    }
  }

  traced
}

// Returns the rulings that apply to the change, in the order of the records.
pub fn Rulings.on_change(self, change: Impact) -> List<Ruling> {
  claim every ruling: Ruling { result.has(ruling) == @applies_to_change(ruling, change) }

  named = @by_subject.get(Subject.change(change.change.place)) else return []
  named.filter(ruling => @by_version[ruling.version].covers(change))
}

// Returns the rulings that apply to the table's totals, in the order of the records.
pub fn Rulings.on_totals(self, counted: Table, findings: [Finding]) -> List<Ruling> {
  claim every ruling: Ruling {
    result.has(ruling) == @applies_to_totals(ruling, counted, findings)
  }

  named = @by_subject.get(Subject.totals(counted.name)) else return []
  named.filter(ruling => @by_version[ruling.version].covers_totals(counted, findings))
}

pub spec fn Rulings.is_empty(self) -> Bool {
  every ruling: Ruling, subject: Subject { not @has(ruling, subject) }
}

spec fn Rulings.has(self, ruling: Ruling, subject: Subject) -> Bool {
  @by_subject.get(subject) is some(named) and named.has(ruling)
}

pub spec fn Rulings.applies_to_change(self, ruling: Ruling, change: Impact) -> Bool {
  @has(ruling, :change(change.change.place))
    and @by_version.get(ruling.version) is some(ruled)
    and ruled.has(change)
}

pub spec fn Rulings.applies_to_totals(
  self,
  ruling: Ruling,
  counted: Table,
  findings: [Finding],
) -> Bool {
  @has(ruling, :totals(counted.name))
    and @by_version.get(ruling.version) is some(ruled)
    and ruled.has_all(counted, findings)
}

// Whether the outcome is required of a change or a total, given whether the tables call for it. A
// ruling takes away the referral, and can only add to the filing.
spec fn is_required(outcome: Outcome, is_called_for: Bool, applied: [Ruling]) -> Bool {
  if outcome == :specialist { return is_called_for and applied.size == 0 }
  is_called_for or any ruling in applied { ruling.outcome.as_outcome == outcome }
}

// Whether the decision honors the outcome if it's required, and asks for it only then.
pub spec fn is_exact(
  decided: Decision,
  outcome: Outcome,
  is_called_for: Bool,
  applied: [Ruling],
) -> Bool {
  (if is_required(outcome, is_called_for, applied) { decided.honors(outcome) })
    and (if decided.asks_for(outcome) { is_required(outcome, is_called_for, applied) })
}

// Returns the decision on a change or a total, from what the tables say and the rulings that apply.
pub fn decide(outcomes: [Outcome], applied: [Ruling]) -> Decision {
  claim every outcome: Outcome { is_exact(result, outcome, outcomes.has(outcome), applied) }

  if applied.is_empty() { return strictest(outcomes) }
  filings = outcomes.filter(outcome => outcome != :specialist)
  strictest(filings + applied.map(ruling => ruling.outcome.as_outcome))
}

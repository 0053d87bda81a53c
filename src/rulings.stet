// The answers that specialists have given, which changes and totals they settle, and where they
// have lapsed.

import ./coverage { Coverage, would_list }
import ./decision { Decision, Outcome, strictest }
import ./design { Change, Design, Name, Place }
import ./impact { Impact }
import ./review { Finding }
import ./tables { Table }

// A specialist can't refer the question on.
pub table Verdict | as_outcome: Outcome {
  document        | :document
  notify          | :notify
  seek_approval   | :seek_approval
}

claim every verdict: Verdict { verdict.as_outcome.name == verdict.name }

// A specialist's answer about `version`, given while `from` was approved. It names either a part
// and an attribute, or a table.
pub data Ruling {
  from: Name,
  version: Name,
  reference: Name,
  outcome: Verdict,
  part: Name? = none,
  attribute: Name? = none,
  table: Name? = none,
}

pub type Subject = change(Place) | totals(table: Name)

// Returns none unless the ruling names exactly one change or table.
pub fn Ruling.subject(self) -> Subject? {
  match (@part, @attribute, @table) {
    (some(part), some(attribute), none) => :change(Place { part, attribute })
    (none, none, some(name)) => :totals(name)
    else => none
  }
}

// One market's rulings. Each version is traced once, however many are about it.
pub type Rulings {
  by_subject: Map<Subject?, List<Ruling>> = Map(),  // those in force
  by_version: Map<Name, Coverage> = Map(),
  strict: Map<Subject?, List<Ruling>> = Map(),  // those that can lapse, in force or not
  designs: read Map<Name, Design>,
}

pub fn Rulings.new(
  recorded: [Ruling],
  approved: Name,
  designs: Map<Name, Design>,
  functions: [Name],
) -> Rulings {
  require designs.has(approved), recorded.all(ruling => designs.has(ruling.version))
  claim if recorded.is_empty() { result.is_empty() }
  claim every ruling: Ruling, change: Impact {
    result.applies_to_change(ruling, change)
      == (recorded.has(ruling)
        and ruling.from == approved
        and ruling.part == change.change.place.part
        and ruling.attribute == change.change.place.attribute
        and ruling.table is none
        and would_list(change, designs[approved], designs[ruling.version], functions))
  }

  claim every ruling: Ruling, counted: Table, findings: List<Finding> {
    result.applies_to_totals(ruling, counted, findings)
      == (recorded.has(ruling)
        and ruling.from == approved
        and ruling.table == counted.name
        and ruling.part is none
        and ruling.attribute is none
        and every finding in findings {
          if counted.applies_to(finding.impact) {
            would_list(finding.impact, designs[approved], designs[ruling.version], functions)
          }
        })
  }

  claim every ruling: Ruling, subject: Subject, change: Change {
    result.is_outstanding(ruling, subject, change)
      == (recorded.has(ruling)
        and ruling.outcome is :notify | :seek_approval
        and ruling.subject() == subject
        and starts_alike(ruling, change, designs))
  }

  in_force = recorded.filter(ruling => ruling.from == approved)
  strict = recorded.filter(ruling => ruling.outcome != :document)
  found = Rulings {
    by_subject: in_force.group_by(ruling => ruling.subject()),
    by_version: trace_versions(in_force, designs[approved], designs, functions),
    strict: strict.group_by(ruling => ruling.subject()),
    designs,
  }

  prove every ruling: Ruling, subject: Subject {
    found.has(ruling, subject) == (in_force.has(ruling) and ruling.subject() == subject)
  }

  found
}

fn trace_versions(
  in_force: [Ruling],
  approved: Design,
  designs: Map<Name, Design>,
  functions: [Name],
) -> Map<Name, Coverage> {
  require in_force.all(ruling => designs.has(ruling.version))
  claim every ruling in in_force { result.has(ruling.version) }
  claim every version, ruled in result {
    designs.has(version) and every change: Impact {
      ruled.has(change) == would_list(change, approved, designs[version], functions)
    }
  }

  var traced = Map<Name, Coverage>()
  for ruling in in_force {
    if not traced.has(ruling.version) {
      traced[ruling.version] = Coverage(approved, designs[ruling.version], functions)
    }
  }

  traced
}

// Returns the rulings that apply to the change, in the order of the records.
pub fn Rulings.on_change(self, change: Impact) -> List<Ruling> {
  claim every ruling: Ruling { result.has(ruling) == @applies_to_change(ruling, change) }

  named = @by_subject.get(Subject.change(change.change.place)) else return []
  named.filter(ruling => @by_version[ruling.version].covers(change))
}

// Returns the rulings that apply to the table's totals, in the order of the records.
pub fn Rulings.on_totals(self, counted: Table, findings: [Finding]) -> List<Ruling> {
  claim every ruling: Ruling {
    result.has(ruling) == @applies_to_totals(ruling, counted, findings)
  }

  named = @by_subject.get(Subject.totals(counted.name)) else return []
  named.filter(ruling => @by_version[ruling.version].covers_totals(counted, findings))
}

// Whether the ruling's version changed this attribute too, from the value that's now approved.
fn Rulings.moves(self, ruling: Ruling, change: Change) -> Bool {
  claim result == starts_alike(ruling, change, @designs)

  @designs[ruling.from].value(change.place) == change.before
    and @designs[ruling.version].value(change.place) != change.before
}

// Returns the strict rulings on the change's attribute that no approval has answered, in the order
// of the records.
pub fn Rulings.outstanding_on_change(self, change: Change) -> List<Ruling> {
  claim every ruling: Ruling {
    result.has(ruling) == @is_outstanding(ruling, :change(change.place), change)
  }

  named = @strict.get(Subject.change(change.place)) else return []
  named.filter(ruling => @moves(ruling, change))
}

// The same for the rulings on the table, as to any change that its totals count.
pub fn Rulings.outstanding_on_totals(self, counted: Table, findings: [Finding]) -> List<Ruling> {
  claim every ruling: Ruling {
    result.has(ruling) == @is_outstanding_on_totals(ruling, counted, findings)
  }

  named = @strict.get(Subject.totals(counted.name)) else return []
  named.filter(
    ruling => findings.any(
      finding => @moves(ruling, finding.impact.change) and counted.applies_to(finding.impact)
    )
  )
}

pub spec fn Rulings.is_empty(self) -> Bool {
  (every ruling: Ruling, subject: Subject { not @has(ruling, subject) }) and @strict.size == 0
}

spec fn Rulings.has(self, ruling: Ruling, subject: Subject) -> Bool {
  @by_subject.get(subject) is some(named) and named.has(ruling)
}

pub spec fn Rulings.applies_to_change(self, ruling: Ruling, change: Impact) -> Bool {
  @has(ruling, :change(change.change.place))
    and @by_version.get(ruling.version) is some(ruled)
    and ruled.has(change)
}

pub spec fn Rulings.applies_to_totals(
  self,
  ruling: Ruling,
  counted: Table,
  findings: [Finding],
) -> Bool {
  @has(ruling, :totals(counted.name))
    and @by_version.get(ruling.version) is some(ruled)
    and ruled.has_all(counted, findings)
}

// Whether the attribute differs between the ruling's two versions, and the change starts from the
// same value as the ruling did.
pub spec fn starts_alike(ruling: Ruling, change: Change, designs: Map<Name, Design>) -> Bool {
  designs.get(ruling.from) is some(from)
    and designs.get(ruling.version) is some(ruled)
    and from.value(change.place) != ruled.value(change.place)
    and from.value(change.place) == change.before
}

pub spec fn Rulings.is_outstanding(self, ruling: Ruling, subject: Subject, change: Change) -> Bool {
  @strict.get(subject) is some(named)
    and named.has(ruling)
    and starts_alike(ruling, change, @designs)
}

pub spec fn Rulings.is_outstanding_on_totals(
  self,
  ruling: Ruling,
  counted: Table,
  findings: [Finding],
) -> Bool {
  any finding in findings {
    counted.applies_to(finding.impact)
      and @is_outstanding(ruling, :totals(counted.name), finding.impact.change)
  }
}

// Whether an outstanding ruling has lapsed on a change or a total. A lapse leaves the decision's
// filing as it was, so this is the filing that's otherwise required.
pub spec fn has_lapsed(ruling: Ruling, decided: Decision, applied: [Ruling]) -> Bool {
  applied.size == 0 and not decided.honors(ruling.outcome.as_outcome)
}

// Whether the outcome is required of a change or a total, given whether the tables call for it. A
// ruling that applies takes away the referral, and can only add to the filing. One that has lapsed
// adds a referral, and nothing else.
spec fn is_required(
  outcome: Outcome,
  is_called_for: Bool,
  applied: [Ruling],
  lapsed: [Ruling],
) -> Bool {
  if outcome == :specialist {
    return lapsed.size > 0 or (is_called_for and applied.size == 0)
  }

  is_called_for or any ruling in applied { ruling.outcome.as_outcome == outcome }
}

// Whether the decision honors the outcome if it's required, and asks for it only then.
pub spec fn is_exact(
  decided: Decision,
  outcome: Outcome,
  is_called_for: Bool,
  applied: [Ruling],
  lapsed: [Ruling],
) -> Bool {
  (if is_required(outcome, is_called_for, applied, lapsed) { decided.honors(outcome) })
    and (if decided.asks_for(outcome) { is_required(outcome, is_called_for, applied, lapsed) })
}

pub data Decided { decision: Decision, lapsed: List<Ruling> = [] }

// Decides a change or a total, from what the tables say and the rulings that apply or are
// outstanding.
pub fn decide(outcomes: [Outcome], applied: [Ruling], outstanding: [Ruling]) -> Decided {
  claim every outcome: Outcome {
    is_exact(result.decision, outcome, outcomes.has(outcome), applied, result.lapsed)
  }

  claim every ruling: Ruling {
    result.lapsed.has(ruling)
      == (outstanding.has(ruling) and has_lapsed(ruling, result.decision, applied))
  }

  if not applied.is_empty() {
    filings = outcomes.filter(outcome => outcome != :specialist)
    ruled = applied.map(ruling => ruling.outcome.as_outcome)
    return Decided { decision: strictest(filings + ruled) }
  }

  unruled = strictest(outcomes)
  filing = unruled.least_filing()
  lapsed = outstanding.filter(ruling => ruling.outcome.as_outcome.filing.rank > filing.rank)
  Decided { decision: if lapsed.is_empty() { unruled } else { :specialist(filing) }, lapsed }
}

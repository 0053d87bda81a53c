// The answers that specialists have given, which changes and totals they settle, and where they
// have lapsed.

import ./coverage { Coverage, would_list }
import ./decision { Decision, Outcome, strictest }
import ./design { Change, Design, Name, Place }
import ./impact { Impact }

// A specialist can't refer the question on.
pub table Verdict | as_outcome: Outcome {
  document        | :document
  notify          | :notify
  seek_approval   | :seek_approval
}

claim every verdict: Verdict { verdict.as_outcome.name == verdict.name }

// A specialist's answer about `version`, given while `from` was approved. It names either a part
// and an attribute, or a table.
pub data Ruling {
  from: Name,
  version: Name,
  reference: Name,
  outcome: Verdict,
  part: Name? = none,
  attribute: Name? = none,
  table: Name? = none,
}

pub type Subject = change(Place) | totals(table: Name)

// Returns none unless the ruling names exactly one change or table.
pub fn Ruling.subject(self) -> Subject? {
  claim every place: Place {
    (result == :change(place))
      == (@part == place.part and @attribute == place.attribute and @table is none)
  }

  claim every name: Name {
    (result == :totals(name)) == (@table == name and @part is none and @attribute is none)
  }

  match (@part, @attribute, @table) {
    (some(part), some(attribute), none) => :change(Place { part, attribute })
    (none, none, some(name)) => :totals(name)
    else => none
  }
}

// One market's rulings. Each version is traced once, however many are about it.
pub type Rulings {
  by_subject: Map<Subject?, List<Ruling>> = Map(),  // those in force
  by_version: Map<Name, Coverage> = Map(),
  strict: Map<Subject?, List<Ruling>> = Map(),  // those that can lapse, in force or not
  designs: read Map<Name, Design>,
}

pub fn Rulings.new(
  recorded: [Ruling],
  approved: Name,
  designs: Map<Name, Design>,
  functions: [Name],
) -> Rulings {
  require designs.has(approved), recorded.all(ruling => designs.has(ruling.version))
  claim if recorded.is_empty() { result.is_empty() }
  claim every ruling: Ruling, subject: Subject, changes: List<Impact> {
    result.applies(ruling, subject, changes)
      == (recorded.has(ruling)
        and ruling.from == approved
        and ruling.subject() == subject
        and every change in changes {
          would_list(change, designs[approved], designs[ruling.version], functions)
        })
  }

  claim every ruling: Ruling, subject: Subject, change: Change {
    result.is_outstanding(ruling, subject, change)
      == (recorded.has(ruling)
        and ruling.outcome is :notify | :seek_approval
        and ruling.subject() == subject
        and starts_alike(ruling, change, designs))
  }

  in_force = recorded.filter(ruling => ruling.from == approved)
  strict = recorded.filter(ruling => ruling.outcome != :document)
  found = Rulings {
    by_subject: in_force.group_by(ruling => ruling.subject()),
    by_version: trace_versions(in_force, designs[approved], designs, functions),
    strict: strict.group_by(ruling => ruling.subject()),
    designs,
  }

  prove every ruling: Ruling, subject: Subject {
    found.has(ruling, subject) == (in_force.has(ruling) and ruling.subject() == subject)
  }

  found
}

fn trace_versions(
  in_force: [Ruling],
  approved: Design,
  designs: Map<Name, Design>,
  functions: [Name],
) -> Map<Name, Coverage> {
  require in_force.all(ruling => designs.has(ruling.version))
  claim every ruling in in_force { result.has(ruling.version) }
  claim every version, ruled in result {
    designs.has(version) and every change: Impact {
      ruled.has(change) == would_list(change, approved, designs[version], functions)
    }
  }

  var traced = Map<Name, Coverage>()
  for ruling in in_force {
    if not traced.has(ruling.version) {
      traced[ruling.version] = Coverage(approved, designs[ruling.version], functions)
    }
  }

  traced
}

// Returns the rulings that apply, in the order of the records. `changes` are the subject's one
// change, or all that its totals count.
pub fn Rulings.on(self, subject: Subject, changes: [read Impact]) -> List<Ruling> {
  claim every ruling: Ruling { result.has(ruling) == @applies(ruling, subject, changes) }

  named = @by_subject.get(subject) else return []
  named.filter(ruling => {
    ruled = @by_version[ruling.version]
    changes.all(change => ruled.covers(change))
  })
}

// Whether the ruling's version changed this attribute too, from the value that's now approved.
fn Rulings.moves(self, ruling: Ruling, change: Change) -> Bool {
  claim result == starts_alike(ruling, change, @designs)

  @designs[ruling.from].value(change.place) == change.before
    and @designs[ruling.version].value(change.place) != change.before
}

// Returns the strict rulings on the subject that no approval has answered, in the order of the
// records.
pub fn Rulings.outstanding_on(self, subject: Subject, changes: [read Impact]) -> List<Ruling> {
  claim every ruling: Ruling {
    result.has(ruling) == any impact in changes { @is_outstanding(ruling, subject, impact.change) }
  }

  named = @strict.get(subject) else return []
  named.filter(ruling => changes.any(impact => @moves(ruling, impact.change)))
}

pub spec fn Rulings.is_empty(self) -> Bool {
  (every ruling: Ruling, subject: Subject { not @has(ruling, subject) }) and @strict.size == 0
}

spec fn Rulings.has(self, ruling: Ruling, subject: Subject) -> Bool {
  @by_subject.get(subject) is some(named) and named.has(ruling)
}

pub spec fn Rulings.applies(self, ruling: Ruling, subject: Subject, changes: [Impact]) -> Bool {
  @has(ruling, subject)
    and @by_version.get(ruling.version) is some(ruled)
    and every change in changes { ruled.has(change) }
}

// Whether the attribute differs between the ruling's two versions, and the change starts from the
// same value as the ruling did.
pub spec fn starts_alike(ruling: Ruling, change: Change, designs: Map<Name, Design>) -> Bool {
  designs.get(ruling.from) is some(from)
    and designs.get(ruling.version) is some(ruled)
    and from.value(change.place) != ruled.value(change.place)
    and from.value(change.place) == change.before
}

pub spec fn Rulings.is_outstanding(self, ruling: Ruling, subject: Subject, change: Change) -> Bool {
  @strict.get(subject) is some(named)
    and named.has(ruling)
    and starts_alike(ruling, change, @designs)
}

// Whether these are just the rulings that apply to a change or a total, and those that have lapsed.
pub spec fn Rulings.are_listed(
  self,
  subject: Subject,
  changes: [Impact],
  decided: Decision,
  applied: [Ruling],
  lapsed: [Ruling],
) -> Bool {
  (every ruling: Ruling { applied.has(ruling) == @applies(ruling, subject, changes) })
    and every ruling: Ruling {
      lapsed.has(ruling)
        == ((any impact in changes { @is_outstanding(ruling, subject, impact.change) })
          and has_lapsed(ruling, decided, applied))
    }
}

// Whether an outstanding ruling has lapsed on a change or a total. A lapse leaves the decision's
// filing as it was, so this is the filing that's otherwise required.
pub spec fn has_lapsed(ruling: Ruling, decided: Decision, applied: [Ruling]) -> Bool {
  applied.size == 0 and not decided.honors(ruling.outcome.as_outcome)
}

// Whether the outcome is required of a change or a total, given whether the tables call for it. A
// ruling that applies takes away the referral, and can only add to the filing. One that has lapsed
// adds a referral, and nothing else.
spec fn is_required(
  outcome: Outcome,
  is_called_for: Bool,
  applied: [Ruling],
  lapsed: [Ruling],
) -> Bool {
  if outcome == :specialist {
    return lapsed.size > 0 or (is_called_for and applied.size == 0)
  }

  is_called_for or any ruling in applied { ruling.outcome.as_outcome == outcome }
}

// Whether the decision honors the outcome if it's required, and asks for it only then.
pub spec fn is_exact(
  decided: Decision,
  outcome: Outcome,
  is_called_for: Bool,
  applied: [Ruling],
  lapsed: [Ruling],
) -> Bool {
  (if is_required(outcome, is_called_for, applied, lapsed) { decided.honors(outcome) })
    and (if decided.asks_for(outcome) { is_required(outcome, is_called_for, applied, lapsed) })
}

pub data Decided { decision: Decision, lapsed: List<Ruling> = [] }

// Decides a change or a total, from what the tables say and the rulings that apply or are
// outstanding.
pub fn decide(outcomes: [Outcome], applied: [Ruling], outstanding: [Ruling]) -> Decided {
  claim every outcome: Outcome {
    is_exact(result.decision, outcome, outcomes.has(outcome), applied, result.lapsed)
  }

  claim every ruling: Ruling {
    result.lapsed.has(ruling)
      == (outstanding.has(ruling) and has_lapsed(ruling, result.decision, applied))
  }

  if not applied.is_empty() {
    filings = outcomes.filter(outcome => outcome != :specialist)
    ruled = applied.map(ruling => ruling.outcome.as_outcome)
    return Decided { decision: strictest(filings + ruled) }
  }

  unruled = strictest(outcomes)
  filing = unruled.least_filing()
  lapsed = outstanding.filter(ruling => ruling.outcome.as_outcome.filing.rank > filing.rank)
  Decided { decision: if lapsed.is_empty() { unruled } else { :specialist(filing) }, lapsed }
}

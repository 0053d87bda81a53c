// The rulings from a market's approved version, and which changes and totals they apply to.

import ./coverage { Coverage, would_list }
import ./design { Design, Name }
import ./impact { Impact }
import ./rulings { Ruling, Subject }

pub type RulingsInForce { by_subject: Map<Subject?, List<Ruling>>, by_version: Map<Name, Coverage> }

pub fn RulingsInForce.new(
  recorded: [Ruling],
  approved: Name,
  designs: Map<Name, Design>,
  functions: [Name],
) -> RulingsInForce {
  require designs.has(approved), recorded.all(ruling => designs.has(ruling.version))
  claim result.are_of(recorded, approved, designs, functions)
  claim if recorded.is_empty() { result.is_empty() }

  current = recorded.filter(ruling => ruling.from == approved)
  found = RulingsInForce {
    by_subject: current.group_by(ruling => ruling.subject()),
    by_version: trace_versions(current, designs[approved], designs, functions),
  }

  prove every ruling: Ruling, subject: Subject {
    found.has(ruling, subject) == (current.has(ruling) and ruling.subject() == subject)
  }

  found
}

// Traces the version of each ruling, once however many of them are about it.
pub fn trace_versions(
  current: [Ruling],
  approved: Design,
  designs: Map<Name, Design>,
  functions: [Name],
) -> Map<Name, Coverage> {
  require current.all(ruling => designs.has(ruling.version))
  claim every ruling in current { result.has(ruling.version) }
  claim every version, ruled in result {
    designs.has(version) and ruled.is_of(approved, designs[version], functions)
  }

  var traced = Map<Name, Coverage>()
  for ruling in current {
    if not traced.has(ruling.version) {
      traced[ruling.version] = Coverage(approved, designs[ruling.version], functions)
    }
  }

  traced
}

// Returns the rulings that apply, in the order of the records. `changes` are the subject's one
// change, or all that its totals count.
pub fn RulingsInForce.on(self, subject: Subject, changes: [read Impact]) -> List<Ruling> {
  claim every ruling: Ruling { result.has(ruling) == @applies(ruling, subject, changes) }

  named = @by_subject.get(subject) else return []
  named.filter(ruling => {
    ruled = @by_version[ruling.version]
    changes.all(change => ruled.covers(change))
  })
}

// What applying means, for the claims.

// Whether a ruling applies exactly when it's in force, and names and covers the change or total.
pub spec fn RulingsInForce.are_of(
  self,
  recorded: [Ruling],
  approved: Name,
  designs: Map<Name, Design>,
  functions: [Name],
) -> Bool {
  designs.has(approved) and every ruling: Ruling, subject: Subject, changes: List<Impact> {
    @applies(ruling, subject, changes)
      == (recorded.has(ruling)
        and ruling.from == approved
        and ruling.subject() == subject
        and designs.get(ruling.version) is some(ruled)
        and every change in changes { would_list(change, designs[approved], ruled, functions) })
  }
}

pub spec fn RulingsInForce.applies(
  self,
  ruling: Ruling,
  subject: Subject,
  changes: [Impact],
) -> Bool {
  @has(ruling, subject)
    and @by_version.get(ruling.version) is some(ruled)
    and every change in changes { ruled.has(change) }
}

spec fn RulingsInForce.has(self, ruling: Ruling, subject: Subject) -> Bool {
  @by_subject.get(subject) is some(named) and named.has(ruling)
}

pub spec fn RulingsInForce.is_empty(self) -> Bool {
  every ruling: Ruling, subject: Subject { not @has(ruling, subject) }
}

// Finds the rulings that have lapsed, so that a filing which a specialist asked for never just
// vanishes when the design moves on.

import ./decision { Decision, Outcome, strictest }
import ./design { Design, Name }
import ./impact { Impact }
import ./rulings { Ruling, Subject }

// A market's rulings to notify or seek approval, whether or not they're in force.
pub type StrictRulings { by_subject: Map<Subject?, List<Ruling>>, designs: read Map<Name, Design> }

// The whole rule, as README.md gives it. `changes` are the subject's one change, or all that its
// totals count. A lapse leaves the filing as it was, so `decided` has the one otherwise required.
pub spec fn StrictRulings.has_lapsed(
  self,
  ruling: Ruling,
  subject: Subject,
  changes: [Impact],
  applied: [Ruling],
  decided: Decision,
) -> Bool {
  @has(ruling, subject)
    and applied.size == 0
    and @designs.get(ruling.from) is some(from)
    and @designs.get(ruling.version) is some(ruled)
    and (any impact in changes {
      place = impact.change.place
      from.value(place) != ruled.value(place) and from.value(place) == impact.change.before
    })
    and not decided.honors(ruling.outcome.as_outcome)
}

pub fn StrictRulings.new(recorded: [Ruling], designs: Map<Name, Design>) -> StrictRulings {
  claim result.are_of(recorded, designs)

  strict = recorded.filter(ruling => ruling.outcome != :document)
  StrictRulings { by_subject: strict.group_by(ruling => ruling.subject()), designs }
}

// Returns the rulings on the subject that neither a ruling that applies nor an approval has
// answered, in the order of the records. That's all of the rule but its last condition, which is
// left to `lapsed_among` so that a table's totals can share this search.
pub fn StrictRulings.unanswered(
  self,
  subject: Subject,
  changes: [read Impact],
  applied: [Ruling],
) -> List<Ruling> {
  claim every ruling: Ruling, decided: Decision {
    @has_lapsed(ruling, subject, changes, applied, decided)
      == (result.has(ruling) and not decided.honors(ruling.outcome.as_outcome))
  }

  if not applied.is_empty() { return [] }
  named = @by_subject.get(subject) else return []
  named.filter(ruling => {
    from = @designs[ruling.from]
    ruled = @designs[ruling.version]
    changes.any(impact => {
      start = from.value(impact.change.place)
      start == impact.change.before and start != ruled.value(impact.change.place)
    })
  })
}

// Returns those that ask for a stricter filing than any of the tables' outcomes does.
pub fn lapsed_among(unanswered: [Ruling], outcomes: [Outcome]) -> List<Ruling> {
  filing = strictest(outcomes).least_filing()
  unanswered.filter(ruling => ruling.outcome.as_outcome.filing.rank > filing.rank)
}

// Which rulings are held, for the claims.

pub spec fn StrictRulings.has(self, ruling: Ruling, subject: Subject) -> Bool {
  @by_subject.get(subject) is some(named) and named.has(ruling)
}

pub spec fn StrictRulings.are_of(self, recorded: [Ruling], designs: Map<Name, Design>) -> Bool {
  identical(@designs, designs) and every ruling: Ruling, subject: Subject {
    @has(ruling, subject)
      == (recorded.has(ruling)
        and ruling.outcome is :notify | :seek_approval
        and ruling.subject() == subject)
  }
}

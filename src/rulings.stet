// The answers that specialists have given, and how they alter the decision on a change or a total.

import ./decision { Decision, Outcome, strictest }
import ./design { Design, Name, Place }
import ./impact { Impact }
import ./in_force { RulingsInForce }
import ./lapses { StrictRulings }

// A specialist can't refer the question on.
pub table Verdict | as_outcome: Outcome {
  document        | :document
  notify          | :notify
  seek_approval   | :seek_approval
}

claim every verdict: Verdict { verdict.as_outcome.name == verdict.name }

// A specialist's answer about `version`, given while `from` was approved. It names either a part
// and an attribute, or a table.
pub data Ruling {
  from: Name,
  version: Name,
  reference: Name,
  outcome: Verdict,
  part: Name? = none,
  attribute: Name? = none,
  table: Name? = none,
}

pub type Subject = change(Place) | totals(table: Name)

// Returns none unless the ruling names exactly one change or table.
pub fn Ruling.subject(self) -> Subject? {
  claim every place: Place {
    (result == :change(place))
      == (@part == place.part and @attribute == place.attribute and @table is none)
  }

  claim every name: Name {
    (result == :totals(name)) == (@table == name and @part is none and @attribute is none)
  }

  match (@part, @attribute, @table) {
    (some(part), some(attribute), none) => :change(Place { part, attribute })
    (none, none, some(name)) => :totals(name)
    else => none
  }
}

// What a review needs of one market's rulings: those that can apply, and those that can lapse.
pub data Rulings { in_force: RulingsInForce, strict: StrictRulings }

pub fn Rulings.new(
  recorded: [Ruling],
  approved: Name,
  designs: Map<Name, Design>,
  functions: [Name],
) -> Rulings {
  require designs.has(approved), recorded.all(ruling => designs.has(ruling.version))
  claim result.in_force.are_of(recorded, approved, designs, functions)
  claim result.strict.are_of(recorded, designs)
  claim if recorded.is_empty() { result.is_empty() }

  Rulings {
    in_force: RulingsInForce(recorded, approved, designs, functions),
    strict: StrictRulings(recorded, designs),
  }
}

// Decides a change or a total, from what the tables say and the rulings that apply or have lapsed.
pub fn decide(outcomes: [Outcome], applied: [Ruling], lapsed: [Ruling]) -> Decision {
  claim every outcome: Outcome {
    is_exact(result, outcome, outcomes.has(outcome), applied, lapsed)
  }

  decided = if applied.is_empty() {
    strictest(outcomes)
  } else {
    filings = outcomes.filter(outcome => outcome != :specialist)
    strictest(filings + applied.map(ruling => ruling.outcome.as_outcome))
  }

  if lapsed.is_empty() { decided } else { :specialist(decided.least_filing()) }
}

// What rulings mean, for the claims.

pub spec fn Rulings.is_empty(self) -> Bool {
  @in_force.is_empty()
    and every ruling: Ruling, subject: Subject { not @strict.has(ruling, subject) }
}

// Whether these are just the rulings that apply to a change or a total, and those that have lapsed.
pub spec fn Rulings.are_listed(
  self,
  subject: Subject,
  changes: [Impact],
  decided: Decision,
  applied: [Ruling],
  lapsed: [Ruling],
) -> Bool {
  (every ruling: Ruling {
    applied.has(ruling) == @in_force.applies(ruling, subject, changes)
  })
    and every ruling: Ruling {
      lapsed.has(ruling) == @strict.has_lapsed(ruling, subject, changes, applied, decided)
    }
}

// Whether the outcome is required of a change or a total, given whether the tables call for it. A
// ruling that applies takes away the referral, and can only add to the filing. One that has lapsed
// adds a referral, and nothing else.
spec fn is_required(
  outcome: Outcome,
  is_called_for: Bool,
  applied: [Ruling],
  lapsed: [Ruling],
) -> Bool {
  if outcome == :specialist {
    return lapsed.size > 0 or (is_called_for and applied.size == 0)
  }

  is_called_for or any ruling in applied { ruling.outcome.as_outcome == outcome }
}

// Whether the decision honors the outcome if it's required, and asks for it only then.
pub spec fn is_exact(
  decided: Decision,
  outcome: Outcome,
  is_called_for: Bool,
  applied: [Ruling],
  lapsed: [Ruling],
) -> Bool {
  (if is_required(outcome, is_called_for, applied, lapsed) { decided.honors(outcome) })
    and (if decided.asks_for(outcome) { is_required(outcome, is_called_for, applied, lapsed) })
}

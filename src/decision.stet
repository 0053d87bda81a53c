// The answers that a market can get, and how several combine into one.

import json { Json }

// These are in rising order. `nothing` means that nothing is known to be due.
pub table Filing | rank: Int {
  nothing        | 0
  document       | 1
  notify         | 2
  seek_approval  | 3
}

pub Filing is Json

// What one row of a table says to do.
pub table Outcome | filing: Filing {
  document        | :document
  notify          | :notify
  seek_approval   | :seek_approval
  specialist      | :nothing
}

pub Outcome is Json

// A referral is a case and not a flag, so that a caller can't act on the filing and overlook it.
// It keeps what's already due, since a specialist can only add to that.
pub type Decision = settled(Filing) | specialist(at_least: Filing)

pub fn Decision.least_filing(self) -> Filing {
  match self {
    :settled(filing) | :specialist(filing) => filing
  }
}

// Whether the decision does at least what the outcome asks.
pub spec fn Decision.honors(self, outcome: Outcome) -> Bool {
  if outcome == :specialist {
    self is :specialist(_)
  } else {
    outcome.filing.rank <= @least_filing().rank
  }
}

// Whether the decision asks for just this outcome, alone or beside a referral.
pub fn Decision.asks_for(self, outcome: Outcome) -> Bool {
  if outcome == :specialist { self is :specialist(_) } else { outcome.filing == @least_filing() }
}

pub fn strictest(outcomes: [Outcome]) -> Decision {
  claim every outcome in outcomes { result.honors(outcome) }
  claim every outcome: Outcome {
    if result.asks_for(outcome) { outcomes.has(outcome) }
  }

  var filing = Filing.nothing
  for outcome in outcomes {
    if outcome.filing.rank > filing.rank { filing = outcome.filing }
  }

  if outcomes.has(:specialist) { :specialist(filing) } else { :settled(filing) }
}

// Whether the decision does all that any of the others does, and asks for nothing else.
pub spec fn Decision.combines(self, others: [Decision]) -> Bool {
  every outcome: Outcome {
    (every other in others {
      if other.honors(outcome) { @honors(outcome) }
    })
      and (if @asks_for(outcome) {
        any other in others { other.asks_for(outcome) }
      })
  }
}

// Returns the strictest filing of any of the decisions, and refers to a specialist if any does.
pub fn combine(decisions: [Decision]) -> Decision {
  claim result.combines(decisions)

  strictest(Outcome.all.filter(outcome => decisions.any(decided => decided.asks_for(outcome))))
}

expect combine([]) == :settled(:nothing)
expect combine([:specialist(:document), :settled(:notify)]) == :specialist(:notify)

expect strictest([]) == :settled(:nothing)
expect strictest([:notify, :document]) == :settled(:notify)
expect strictest([:notify, :seek_approval, :document]) == :settled(:seek_approval)
expect strictest([:specialist]) == :specialist(:nothing)
expect strictest([:specialist, :seek_approval]) == :specialist(:seek_approval)

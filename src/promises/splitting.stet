// Splitting a change into smaller steps never avoids a filing.

part of promises

// Two makers go from the same approved design to the same proposed one, under the same tables. One
// does it at once, and the other through any versions at all, with any notifications and rulings.
// The market asks no less a filing of the second, and with no rulings, decides just the same.
pub proof fn splitting_avoids_no_filing(
  at_once: Dossier,
  in_steps: Dossier,
  market: Name,
  version: Name,
) {
  require at_once.records.markets.has(market), in_steps.records.markets.has(market)
  require at_once.records.designs.has(version), in_steps.records.designs.has(version)
  require identical(at_once.records.functions, in_steps.records.functions)
  require identical(at_once.records.markets[market].tables, in_steps.records.markets[market].tables)
  require identical(approved_design(at_once, market), approved_design(in_steps, market))
  require identical(at_once.records.designs[version], in_steps.records.designs[version])
  require at_once.records.markets[market].rulings.is_empty()

  claim if at_once.assess(version) returns whole {
    if in_steps.assess(version) returns split {
      every combined in whole {
        every last_step in split {
          if combined.market == market and last_step.market == market {
            asks_no_less(last_step.review, combined.review, in_steps.records.markets[market])
          }
        }
      }
    }
  }

  direct = at_once.records.markets[market]
  stepped = in_steps.records.markets[market]
  functions = at_once.records.functions.keys()
  proposed = at_once.records.designs[version]
  if review_market(direct, at_once.records.designs, functions, proposed) returns _
      and review_market(stepped, in_steps.records.designs, functions, proposed) returns _ {
    steps_ask_no_less(
      direct, at_once.records.designs, stepped, in_steps.records.designs, functions, proposed,
    )
  }
}

spec fn asks_no_less(last_step: Review, combined: Review, stepped: Market) -> Bool {
  last_step.decision.least_filing().rank >= combined.decision.least_filing().rank
    and (if combined.decision.least_filing() == :seek_approval {
      last_step.due.least_filing() == :seek_approval
    })
    and if stepped.rulings.is_empty() { last_step.decision == combined.decision }
}

spec fn approved_design(dossier: Dossier, market: Name) -> Design? {
  dossier.records.designs.get((try dossier.records.markets.get(market)).approved)
}

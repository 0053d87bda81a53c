// Checks a device's records, and assesses a version in every market.

import json
import ./coverage { would_list }
import ./decision { Outcome }
import ./design { Design, Name }
import ./evidence { StaleTest, is_outdated, stale_tests }
import ./impact { Impact }
import ./market_review { review_market }
import ./notification { review_after_notifying }
import ./records { Market, Mistake, Records }
import ./reruns { is_relied_on, relied_on }
import ./review { Review, lists_changes, review, rulings_only_add }
import ./rulings { Ruling, Rulings }
import ./spelling
import ./tables { calls_for }

// Records that have no mistakes.
pub type Dossier { pub readonly records: Records }
  claim @records.is_sound()

pub data BadRecords { mistakes: List<Mistake> }
pub data UnknownVersion { version: Text }

pub data Assessment {
  market: Name,
  approved: Name,
  notified: Name?,  // the version that the market was last told of, if that's still in force
  review: Review,
  stale_tests: List<StaleTest>,
}

// Records no longer show how their numbers were written, so for JSON, use `from_json`.
pub fn Dossier.new(take records: Records) -> Dossier fails BadRecords {
  claim succeeds == (old records).is_sound()
  claim if succeeds { identical(result.records, old records) }

  mistakes = records.mistakes()
  if not mistakes.is_empty() { fail BadRecords { mistakes } }
  Dossier { records }
}

// Reads the records, and also refuses equal numbers that are written unalike, as 2.1 and 2.10 are.
pub fn Dossier.from_json(records_json: [u8]) -> Dossier fails json.Error | BadRecords {
  supplied = json.decode_strict<Records>(records_json)
  unalike = spelling.mistakes(records_json)
  if not unalike.is_empty() { fail BadRecords { mistakes: supplied.mistakes() + unalike } }
  Dossier(supplied)
}

// Whether this is the market's assessment, made from its own tables and its own approved version.
spec fn Assessment.is_for(self, name: Name, supplied: Records, proposed: Design) -> Bool {
  @market == name
    and supplied.markets.get(name) is some(market)
    and @approved == market.approved
    and @notified == market.notified_version()
    and review_market(market, supplied.designs, supplied.functions.keys(), proposed) returns _
    and identical(
      @review,
      review_market(market, supplied.designs, supplied.functions.keys(), proposed),
    )
}

// Returns an assessment of the version for each market, in the order of the records.
pub fn Dossier.assess(self, version: Str) -> List<Assessment> fails UnknownVersion {
  claim succeeds == @records.designs.has(version)
  claim if succeeds {
    result.map(assessment => assessment.market) == @records.markets.keys()
  }

  claim if succeeds {
    every assessment in result {
      assessment.is_for(assessment.market, @records, @records.designs[version])
    }
  }

  claim if succeeds {
    every assessment in result {
      every position, completed in @records.tests {
        if is_relied_on(position, assessment.market, @records, @records.designs[version])
            and is_outdated(
              completed,
              @records.designs[completed.version],
              @records.designs[version],
            ) {
          assessment.stale_tests.any(stale => stale.position == position)
        }
      }
    }
  }

  claim if succeeds {
    every assessment in result {
      every stale in assessment.stale_tests {
        stale.is_from(@records.tests)
          and is_relied_on(stale.position, assessment.market, @records, @records.designs[version])
          and stale.is_justified(
            @records.designs[stale.completed.version],
            @records.designs[version],
          )
      }
    }
  }

  proposed = @records.designs.get(version) else fail UnknownVersion { version }
  stale = stale_tests(@records.tests, @records.designs, proposed)
  @records.markets.keys().map(name => @assess_market(name, proposed, stale))
}

fn Dossier.assess_market(self, name: Name, proposed: Design, stale: [StaleTest]) -> Assessment {
  require @records.markets.has(name)
  proved require every found in stale { found.is_from(@records.tests) }
  claim result.is_for(name, @records, proposed)
  claim every found in stale {
    if is_relied_on(found.position, name, @records, proposed) { result.stale_tests.has(found) }
  }

  claim every found in result.stale_tests {
    stale.has(found) and is_relied_on(found.position, name, @records, proposed)
  }

  market = @records.markets[name]
  stale_studies = Set.of(stale.map(found => found.completed.name))
  relied = relied_on(stale_studies, name, @records, proposed)
  Assessment {
    market: name,
    approved: market.approved,
    notified: market.notified_version(),
    review: review_market(market, @records.designs, @records.functions.keys(), proposed),
    stale_tests: stale.filter(found => relied.has(found.position)),
  }
}

// Two makers go from the same approved design to the same proposed one, under the same tables. One
// does it at once, and the other through any versions at all, with any notifications and rulings.
// The market asks no less a filing of the second, and with no rulings, decides just the same.
pub proof fn splitting_avoids_no_filing(
  at_once: Dossier,
  in_steps: Dossier,
  market: Name,
  version: Name,
) {
  require at_once.records.markets.has(market), in_steps.records.markets.has(market)
  require at_once.records.designs.has(version), in_steps.records.designs.has(version)
  require identical(at_once.records.functions, in_steps.records.functions)
  require identical(at_once.records.markets[market].tables, in_steps.records.markets[market].tables)
  require identical(at_once.approved_design(market), in_steps.approved_design(market))
  require identical(at_once.records.designs[version], in_steps.records.designs[version])
  require at_once.records.markets[market].rulings.is_empty()

  claim if at_once.assess(version) returns whole {
    if in_steps.assess(version) returns split {
      every combined in whole {
        every last_step in split {
          if combined.market == market and last_step.market == market {
            asks_no_less(last_step.review, combined.review, in_steps.records.markets[market])
          }
        }
      }
    }
  }

  direct = at_once.records.markets[market]
  stepped = in_steps.records.markets[market]
  functions = at_once.records.functions.keys()
  proposed = at_once.records.designs[version]
  if review_market(direct, at_once.records.designs, functions, proposed) returns _
      and review_market(stepped, in_steps.records.designs, functions, proposed) returns _ {
    steps_ask_no_less(
      direct, at_once.records.designs, stepped, in_steps.records.designs, functions, proposed,
    )
  }
}

spec fn asks_no_less(last_step: Review, combined: Review, stepped: Market) -> Bool {
  last_step.decision.least_filing().rank >= combined.decision.least_filing().rank
    and (if combined.decision.least_filing() == :seek_approval {
      last_step.due.least_filing() == :seek_approval
    })
    and if stepped.rulings.is_empty() { last_step.decision == combined.decision }
}

proof fn steps_ask_no_less(
  direct: Market,
  direct_designs: Map<Name, Design>,
  stepped: Market,
  stepped_designs: Map<Name, Design>,
  functions: [Name],
  proposed: Design,
) {
  require direct.rulings.is_empty(), identical(direct.tables, stepped.tables)
  require direct_designs.has(direct.approved), stepped_designs.has(stepped.approved)
  require identical(direct_designs[direct.approved], stepped_designs[stepped.approved])
  require stepped.rulings.all(ruling => stepped_designs.has(ruling.version))
  require review_market(direct, direct_designs, functions, proposed) returns _
  require review_market(stepped, stepped_designs, functions, proposed) returns _
  claim asks_no_less(
    review_market(stepped, stepped_designs, functions, proposed),
    review_market(direct, direct_designs, functions, proposed),
    stepped,
  )

  approved = direct_designs[direct.approved]
  unruled = Rulings(direct.rulings, direct.approved, direct_designs, functions)
  ruled = Rulings(stepped.rulings, stepped.approved, stepped_designs, functions)
  plain = review(direct.tables, approved, proposed, functions, unruled)
  found = review(direct.tables, approved, proposed, functions, ruled)
  prove every outcome: Outcome {
    if (outcome != :specialist or stepped.rulings.is_empty()) and plain.decision.asks_for(outcome) {
      found.decision.honors(outcome)
    }
  } by {
    rulings_only_add(direct.tables, plain, unruled, found, ruled, outcome)
  }

  prove every outcome: Outcome {
    if stepped.rulings.is_empty() and found.decision.asks_for(outcome) {
      plain.decision.honors(outcome)
    }
  } by {
    rulings_only_add(direct.tables, found, ruled, plain, unruled, outcome)
  }
}

spec fn Dossier.approved_design(self, market: Name) -> Design? {
  @records.designs.get((try @records.markets.get(market)).approved)
}

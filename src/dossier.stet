// Checks a device's records, and assesses a version in every market.

import ./design { Design, Name }
import ./evidence { StaleTest, is_outdated, stale_tests }
import ./notification { review_after_notifying }
import ./records { Market, Mistake, Records }
import ./review { Review, review }
import ./rulings { Rulings }

// Records that have no mistakes.
pub type Dossier { pub readonly records: Records }
  claim @records.is_sound()

pub data BadRecords { mistakes: List<Mistake> }
pub data UnknownVersion { version: Text }

pub data Assessment {
  market: Name,
  approved: Name,
  notified: Name?,  // the version that the market was last told of, if that's still in force
  review: Review,
  stale_tests: List<StaleTest>,
}

pub fn Dossier.new(take records: Records) -> Dossier fails BadRecords {
  claim succeeds == (old records).is_sound()
  claim if succeeds { identical(result.records, old records) }

  mistakes = records.mistakes()
  if not mistakes.is_empty() { fail BadRecords { mistakes } }
  Dossier { records }
}

// Whether this is the market's assessment, made from its own tables and its own approved version.
spec fn Assessment.is_for(self, name: Name, supplied: Records, proposed: Design) -> Bool {
  @market == name
    and supplied.markets.get(name) is some(market)
    and @approved == market.approved
    and @notified == market.notified_version()
    and identical(
      @review,
      review_market(market, supplied.designs, supplied.functions.keys(), proposed),
    )
}

// Returns an assessment of the version for each market, in the order of the records.
pub fn Dossier.assess(self, version: Str) -> List<Assessment> fails UnknownVersion {
  claim succeeds == @records.designs.has(version)
  claim if succeeds {
    result.map(assessment => assessment.market) == @records.markets.keys()
  }

  claim if succeeds {
    every assessment in result {
      assessment.is_for(assessment.market, @records, @records.designs[version])
    }
  }

  claim if succeeds {
    every assessment in result {
      every completed in @records.tests {
        if completed.is_used_in(assessment.market)
            and is_outdated(
              completed,
              @records.designs[completed.version],
              @records.designs[version],
            ) {
          assessment.stale_tests.any(stale => stale.completed == completed)
        }
      }
    }
  }

  claim if succeeds {
    every assessment in result {
      every stale in assessment.stale_tests {
        @records.tests.has(stale.completed)
          and stale.completed.is_used_in(assessment.market)
          and stale.is_justified(
            @records.designs[stale.completed.version],
            @records.designs[version],
          )
      }
    }
  }

  proposed = @records.designs.get(version) else fail UnknownVersion { version }
  stale = stale_tests(@records.tests, @records.designs, proposed)
  @records.markets.keys().map(name => @assess_market(name, proposed, stale))
}

fn Dossier.assess_market(self, name: Name, proposed: Design, stale: [StaleTest]) -> Assessment {
  require @records.markets.has(name)
  claim result.is_for(name, @records, proposed)
  claim every found in stale {
    if found.completed.is_used_in(name) { result.stale_tests.has(found) }
  }

  claim every found in result.stale_tests { stale.has(found) and found.completed.is_used_in(name) }

  market = @records.markets[name]
  Assessment {
    market: name,
    approved: market.approved,
    notified: market.notified_version(),
    review: review_market(market, @records.designs, @records.functions.keys(), proposed),
    stale_tests: stale.filter(found => found.completed.is_used_in(name)),
  }
}

pub fn review_market(
  market: Market,
  designs: Map<Name, Design>,
  functions: [Name],
  proposed: Design,
) -> Review {
  approved = designs[market.approved]
  in_force = Rulings(market.rulings, market.approved, designs, functions)
  if market.notified_version() is some(version) {
    review_after_notifying(designs[version], market.tables, approved, proposed, functions, in_force)
  } else {
    review(market.tables, approved, proposed, functions, in_force)
  }
}

// Two makers go from the same approved design to the same proposed one, under the same tables. One
// does it at once, and the other through any versions at all. The market asks the same of both.
pub proof fn splitting_avoids_no_filing(
  at_once: Dossier,
  in_steps: Dossier,
  market: Name,
  version: Name,
) {
  require at_once.records.markets.has(market), in_steps.records.markets.has(market)
  require at_once.records.designs.has(version), in_steps.records.designs.has(version)
  require identical(at_once.records.functions, in_steps.records.functions)
  require identical(at_once.records.markets[market].tables, in_steps.records.markets[market].tables)
  require identical(at_once.approved_design(market), in_steps.approved_design(market))
  require identical(at_once.records.designs[version], in_steps.records.designs[version])

  claim every combined in at_once.assess(version) {
    every last_step in in_steps.assess(version) {
      if combined.market == market and last_step.market == market {
        last_step.review.decision == combined.review.decision
      }
    }
  }
}

spec fn Dossier.approved_design(self, market: Name) -> Design? {
  @records.designs.get((try @records.markets.get(market)).approved)
}

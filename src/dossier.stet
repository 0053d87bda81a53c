// Checks a device's records, and assesses a version in every market.

import json
import ./design { Design, Name }
import ./evidence { StaleTest, is_outdated, stale_tests }
import ./market_review { review_market }
import ./records { Mistake, Records }
import ./reruns { is_relied_on, relied_on }
import ./review { Review }
import ./spelling

// Records that have no mistakes.
pub type Dossier { pub readonly records: Records }
  claim @records.is_sound()

pub data BadRecords { mistakes: List<Mistake> }
pub data UnknownVersion { version: Text }

pub data Assessment {
  market: Name,
  approved: Name,
  notified: Name?,  // the version that the market was last told of, if that's still in force
  review: Review,
  stale_tests: List<StaleTest>,
}

// Records no longer show how their numbers were written, so for JSON, use `from_json`.
pub fn Dossier.new(take records: Records) -> Dossier fails BadRecords {
  claim succeeds == (old records).is_sound()
  claim if succeeds { identical(result.records, old records) }

  mistakes = records.mistakes()
  if not mistakes.is_empty() { fail BadRecords { mistakes } }
  Dossier { records }
}

// Reads the records, and also refuses equal numbers that are written unalike, as 2.1 and 2.10 are.
pub fn Dossier.from_json(records_json: [u8]) -> Dossier fails json.Error | BadRecords {
  supplied = json.decode_strict<Records>(records_json)
  unalike = spelling.mistakes(records_json)
  if not unalike.is_empty() { fail BadRecords { mistakes: supplied.mistakes() + unalike } }
  Dossier(supplied)
}

// Whether this is the market's assessment, made from its own tables and its own approved version.
spec fn Assessment.is_for(self, name: Name, supplied: Records, proposed: Design) -> Bool {
  @market == name
    and supplied.markets.get(name) is some(market)
    and @approved == market.approved
    and @notified == market.notified_version()
    and review_market(market, supplied.designs, supplied.functions.keys(), proposed) returns _
    and identical(
      @review,
      review_market(market, supplied.designs, supplied.functions.keys(), proposed),
    )
}

// Returns an assessment of the version for each market, in the order of the records.
pub fn Dossier.assess(self, version: Str) -> List<Assessment> fails UnknownVersion {
  claim succeeds == @records.designs.has(version)
  claim if succeeds {
    result.map(assessment => assessment.market) == @records.markets.keys()
  }

  claim if succeeds {
    every assessment in result {
      assessment.is_for(assessment.market, @records, @records.designs[version])
    }
  }

  claim if succeeds {
    every assessment in result {
      every position, completed in @records.tests {
        if is_relied_on(position, assessment.market, @records, @records.designs[version])
            and is_outdated(
              completed,
              @records.designs[completed.version],
              @records.designs[version],
            ) {
          assessment.stale_tests.any(stale => stale.position == position)
        }
      }
    }
  }

  claim if succeeds {
    every assessment in result {
      every stale in assessment.stale_tests {
        stale.is_from(@records.tests)
          and is_relied_on(stale.position, assessment.market, @records, @records.designs[version])
          and stale.is_justified(
            @records.designs[stale.completed.version],
            @records.designs[version],
          )
      }
    }
  }

  proposed = @records.designs.get(version) else fail UnknownVersion { version }
  stale = stale_tests(@records.tests, @records.designs, proposed)
  @records.markets.keys().map(name => @assess_market(name, proposed, stale))
}

fn Dossier.assess_market(self, name: Name, proposed: Design, stale: [StaleTest]) -> Assessment {
  require @records.markets.has(name)
  proved require every found in stale { found.is_from(@records.tests) }
  claim result.is_for(name, @records, proposed)
  claim every found in stale {
    if is_relied_on(found.position, name, @records, proposed) { result.stale_tests.has(found) }
  }

  claim every found in result.stale_tests {
    stale.has(found) and is_relied_on(found.position, name, @records, proposed)
  }

  market = @records.markets[name]

  // Only a stale run can be listed, so it would be wasted work, in every market, to sort out the
  // reruns of other studies. These are studies and not runs, since a rerun that isn't stale can
  // replace one that is.
  stale_studies = Set.of(stale.map(found => found.completed.name))
  relied = relied_on(stale_studies, name, @records, proposed)
  Assessment {
    market: name,
    approved: market.approved,
    notified: market.notified_version(),
    review: review_market(market, @records.designs, @records.functions.keys(), proposed),
    stale_tests: stale.filter(found => relied.has(found.position)),
  }
}

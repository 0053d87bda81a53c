// Reruns never hide that evidence is missing, and tests alter nothing but their own list.
//
// These are worded without the rule for replacing a run, so a mistake in that can't excuse itself.
// They do share `is_outdated` with the claims of evidence.stet.

part of promises

// Whether the run is the study's, is for the market, and covers the target.
spec fn is_evidence(run: CompletedTest, study: Name, market: Name, target: Name) -> Bool {
  run.name == study and run.is_used_in(market) and run.covers.has(target)
}

spec fn lists(assessment: Assessment, position: Int) -> Bool {
  assessment.stale_tests.any(stale => stale.position == position)
}

// If a study ever covered a function, or a part that's still there, for a market, then one of its
// runs that did so either still applies or is listed.
pub proof fn rerun_never_hides_missing_evidence(
  dossier: Dossier,
  version: Name,
  position: Int,
  market: Name,
  target: Name,
) {
  spec supplied = dossier.records

  require supplied.designs.has(version), 0 <= position < supplied.tests.size
  require supplied.tests[position].is_used_in(market), supplied.tests[position].covers.has(target)
  require supplied.functions.has(target) or supplied.designs[version].parts.has(target)

  claim if dossier.assess(version) returns assessments {
    every assessment in assessments {
      if assessment.market == market {
        any at, run in supplied.tests {
          is_evidence(run, supplied.tests[position].name, market, target)
            and (lists(assessment, at)
              or not is_outdated(run, supplied.designs[run.version], supplied.designs[version]))
        }
      }
    }
  }

  some_evidence_is_relied_on(supplied, supplied.designs[version], position, market, target)
}

// A part was tested, and has another name in each later run's version that lacks it. If none of
// those runs covers either name, the outdated run stays listed.
pub proof fn rerun_never_hides_a_renamed_part(
  dossier: Dossier,
  version: Name,
  position: Int,
  old_name: Name,
  new_name: Name,
  kind: Name,
) {
  spec supplied = dossier.records

  require supplied.designs.has(version), 0 <= position < supplied.tests.size

  spec run = supplied.tests[position]
  spec tested = supplied.designs[run.version]

  require run.covers.has(old_name), is_outdated(run, tested, supplied.designs[version])
  require has_kind(tested, old_name, kind), not tested.parts.has(new_name)
  require every later in position + 1..supplied.tests.size {
    rerun = supplied.tests[later]
    if rerun.name == run.name {
      not rerun.covers.has(old_name)
        and not rerun.covers.has(new_name)
        and (supplied.designs[rerun.version].parts.has(old_name)
          or has_kind(supplied.designs[rerun.version], new_name, kind))
    }
  }

  claim if dossier.assess(version) returns assessments {
    every assessment in assessments {
      if run.is_used_in(assessment.market) { lists(assessment, position) }
    }
  }
}

// So where no two tests share a name, every outdated test is listed in each market that it's for.
pub proof fn latest_run_is_never_left_out(dossier: Dossier, version: Name, position: Int) {
  spec supplied = dossier.records

  require supplied.designs.has(version), 0 <= position < supplied.tests.size

  spec run = supplied.tests[position]

  require every later in position + 1..supplied.tests.size {
    supplied.tests[later].name != run.name
  }

  require is_outdated(run, supplied.designs[run.version], supplied.designs[version])

  claim if dossier.assess(version) returns assessments {
    every assessment in assessments {
      lists(assessment, position) == run.is_used_in(assessment.market)
    }
  }
}

// Whatever versions the two ran on, and whether or not the rerun still applies.
pub proof fn repeated_run_is_never_listed(
  dossier: Dossier,
  version: Name,
  earlier: Int,
  later: Int,
) {
  spec tests = dossier.records.tests

  require 0 <= earlier < later < tests.size, tests[earlier].name == tests[later].name
  require every target in tests[earlier].covers { tests[later].covers.has(target) }

  claim if dossier.assess(version) returns assessments {
    every assessment in assessments {
      if tests[later].is_used_in(assessment.market) { not lists(assessment, earlier) }
    }
  }
}

// A review has the decision and what's due, for the market and for each change and total.
pub proof fn tests_never_alter_a_review(one: Dossier, other: Dossier, version: Name) {
  require identical(other.records, Records { ..one.records, tests: other.records.tests })
  claim if one.assess(version) returns before {
    if other.assess(version) returns after {
      every first in before {
        every second in after {
          if first.market == second.market { identical(first.review, second.review) }
        }
      }
    }
  }
}

// Finds the runs that a market still relies on, once reruns have taken the place of others.
//
// A rerun takes over only what it covers, and only in the markets that rely on it. Otherwise it
// could hide outdated evidence that nothing has replaced.

import ./design { Design, Name }
import ./evidence { CompletedTest }
import ./records { Records }

// Whether the rerun stands in for earlier runs of its study, as to this function or part.
spec fn takes_over(
  rerun: CompletedTest,
  target: Name,
  supplied: Records,
  proposed: Design,
) -> Bool {
  rerun.covers.has(target)
    or (not supplied.functions.has(target)
      and not proposed.parts.has(target)
      and supplied.designs.get(rerun.version) is some(tested)
      and not tested.parts.has(target))
}

// Whether the run at this position is one of the study's, and is for the market.
pub spec fn is_run_of(study: Name, market: Name, position: Int, tests: [CompletedTest]) -> Bool {
  0 <= position < tests.size
    and tests[position].name == study
    and tests[position].is_used_in(market)
}

// Whether one of the study's runs for the market, from this position on, takes the target over.
spec fn is_taken_over(
  target: Name,
  study: Name,
  market: Name,
  from: Int,
  supplied: Records,
  proposed: Design,
) -> Bool {
  any later in from..supplied.tests.size {
    is_run_of(study, market, later, supplied.tests)
      and takes_over(supplied.tests[later], target, supplied, proposed)
  }
}

// Whether the run at this position is for the market, and covers something that no rerun for that
// market has taken over.
pub spec fn is_relied_on(position: Int, market: Name, supplied: Records, proposed: Design) -> Bool {
  opaque
  supplied.tests.get(position) is some(run)
    and run.is_used_in(market)
    and any target in run.covers {
      not is_taken_over(target, run.name, market, position + 1, supplied, proposed)
    }
}

// What some runs of one study cover between them, and the versions that they ran on.
type Runs { covered: Set<Name> = Set(), versions: Set<Name> = Set() }

// A rerun can't cover a part that its version lacks, and needn't if the proposed one lacks it too.
fn Runs.take_over(self, target: Name, supplied: Records, proposed: Design) -> Bool {
  proved require every version in @versions { supplied.designs.has(version) }
  claim never panics

  @covered.has(target)
    or (not supplied.functions.has(target)
      and not proposed.parts.has(target)
      and @versions.any(version => not supplied.designs[version].parts.has(target)))
}

fn Runs.add(edit self, run: CompletedTest) {
  claim every target: Name {
    @covered.has(target) == ((old @covered).has(target) or run.covers.has(target))
  }

  claim every version: Name {
    @versions.has(version) == ((old @versions).has(version) or version == run.version)
  }

  @covered.extend(run.covers)
  @versions.add(run.version)
}

// Whether these are just the study's runs for the market, from this position on.
spec fn Runs.are_from(self, from: Int, study: Name, market: Name, tests: [CompletedTest]) -> Bool {
  opaque
  (every target: Name {
    @covered.has(target) == any later in from..tests.size {
      is_run_of(study, market, later, tests) and tests[later].covers.has(target)
    }
  })
    and every version: Name {
      @versions.has(version) == any later in from..tests.size {
        is_run_of(study, market, later, tests) and tests[later].version == version
      }
    }
}

// Returns the positions in `supplied.tests` of those runs of the studies that the market relies on.
pub fn relied_on(
  studies: Set<Name>,
  market: Name,
  supplied: Records,
  proposed: Design,
) -> Set<Int> {
  proved require every run in supplied.tests { supplied.designs.has(run.version) }
  claim every position, run in supplied.tests {
    if studies.has(run.name) {
      result.has(position) == is_relied_on(position, market, supplied, proposed)
    }
  }

  var positions = Set<Int>(), later_by_study = Map<Name, Runs>()
  for position, run in reverse supplied.tests {
    invariant every done in positions { done >= position }
    invariant every done in position..supplied.tests.size {
      if studies.has(supplied.tests[done].name) {
        positions.has(done) == is_relied_on(done, market, supplied, proposed)
      }
    }

    invariant every study in studies {
      (later_by_study.get(study) else Runs {}).are_from(position, study, market, supplied.tests)
    }

    if not studies.has(run.name) or not run.is_used_in(market) { continue }

    edit reruns = later_by_study.get_or_insert(run.name, Runs {})
    prove reruns.are_from(position + 1, run.name, market, supplied.tests)
    prove every later in position + 1..supplied.tests.size {
      if is_run_of(run.name, market, later, supplied.tests) {
        reruns.versions.has(supplied.tests[later].version)
          and every target in supplied.tests[later].covers { reruns.covered.has(target) }
      }
    }

    prove every target in run.covers {
      reruns.take_over(target, supplied, proposed)
        == is_taken_over(target, run.name, market, position + 1, supplied, proposed)
    }

    if not run.covers.all(target => reruns.take_over(target, supplied, proposed)) {
      positions.add(position)
    }

    reruns.add(run)
    prove reruns.are_from(position, run.name, market, supplied.tests)
    prove positions.has(position) == is_relied_on(position, market, supplied, proposed)
  }

  positions
}

// Finds the runs that a market still relies on, once reruns have taken the place of others.
//
// A rerun stands in only for what it covers, and only in the markets that rely on it. Otherwise it
// could hide outdated evidence that nothing has replaced.

import ./design { Design, Name }
import ./evidence { CompletedTest }
import ./records { Records }

// Whether the name could be that of a part that's gone, since it's new and of the same kind.
spec fn could_be_renamed(gone: Name, name: Name, tested: Design, retested: Design) -> Bool {
  tested.parts.get(gone) is some(was)
    and retested.parts.get(name) is some(part)
    and part.kind == was.kind
    and not tested.parts.has(name)
}

// Whether the rerun's version lacks the part, and the rerun covers every name that it may now have.
spec fn accounts_for(rerun: CompletedTest, gone: Name, tested: Design, supplied: Records) -> Bool {
  opaque
  supplied.designs.get(rerun.version) is some(retested)
    and not retested.parts.has(gone)
    and every name: Name {
      if could_be_renamed(gone, name, tested, retested) { rerun.covers.has(name) }
    }
}

// Whether the rerun stands in for a run on the `tested` design, as to this function or part.
spec fn stands_in_for(
  rerun: CompletedTest,
  target: Name,
  tested: Design,
  supplied: Records,
  proposed: Design,
) -> Bool {
  rerun.covers.has(target)
    or (not supplied.functions.has(target)
      and not proposed.parts.has(target)
      and accounts_for(rerun, target, tested, supplied))
}

// Whether the run at this position is one of the study's, and is for the market.
pub spec fn is_run_of(study: Name, market: Name, position: Int, tests: [CompletedTest]) -> Bool {
  0 <= position < tests.size
    and tests[position].name == study
    and tests[position].is_used_in(market)
}

// Whether one of the study's runs for the market, from this position on, stands in for the target.
spec fn any_run_stands_in(
  target: Name,
  tested: Design,
  study: Name,
  market: Name,
  from: Int,
  supplied: Records,
  proposed: Design,
) -> Bool {
  any later in from..supplied.tests.size {
    is_run_of(study, market, later, supplied.tests)
      and stands_in_for(supplied.tests[later], target, tested, supplied, proposed)
  }
}

// Whether the run at this position is for the market, and covers something that no rerun for that
// market stands in for.
pub spec fn is_relied_on(position: Int, market: Name, supplied: Records, proposed: Design) -> Bool {
  opaque
  supplied.tests.get(position) is some(run)
    and supplied.designs.get(run.version) is some(tested)
    and run.is_used_in(market)
    and any target in run.covers {
      not any_run_stands_in(target, tested, run.name, market, position + 1, supplied, proposed)
    }
}

// The records can't tell a renaming from a removal, so any of these could be the part that's gone.
fn possible_new_names(gone: Name, tested: Design, retested: Design) -> List<Name> {
  claim every name: Name {
    result.has(name) == could_be_renamed(gone, name, tested, retested)
  }

  was = tested.parts.get(gone) else return []
  retested.parts.filter_map(
    (name, part) => if part.kind == was.kind and not tested.parts.has(name) { name } else { none }
  )
}

// What some runs of one study cover. It's kept in two shapes, since two questions are asked of it.
type Runs {
  // Whether any of the runs covers a target. Pooling them makes that one lookup, however many there
  // are.
  covered: Set<Name> = Set(),
  // Whether one run, by itself, covers every part that could be a renamed one. The pool can't tell.
  // Those parts depend on the run's version, so they're found once for each.
  by_version: Map<Name, List<Set<Name>>> = Map(),
}

spec fn Runs.one_accounts_for(self, gone: Name, tested: Design, supplied: Records) -> Bool {
  opaque
  any version, each_covers in @by_version {
    supplied.designs.get(version) is some(retested)
      and not retested.parts.has(gone)
      and any covers in each_covers {
        every name: Name {
          if could_be_renamed(gone, name, tested, retested) { covers.has(name) }
        }
      }
  }
}

// Whether these runs can replace one on the `tested` design, as to this target. A rerun can't cover
// a part that its version lacks. It needn't if the proposed one lacks it too, so long as it covers
// every name that the part may now have.
fn Runs.can_replace(
  self,
  target: Name,
  tested: Design,
  supplied: Records,
  proposed: Design,
) -> Bool {
  proved require every version, _ in @by_version { supplied.designs.has(version) }
  claim never panics
  claim result
    == (@covered.has(target)
      or (not supplied.functions.has(target)
        and not proposed.parts.has(target)
        and @one_accounts_for(target, tested, supplied)))

  if @covered.has(target) { return true }
  if supplied.functions.has(target) or proposed.parts.has(target) { return false }
  for version, each_covers in @by_version {
    retested = supplied.designs[version]
    if retested.parts.has(target) { continue }
    names = possible_new_names(target, tested, retested)
    if each_covers.any(covers => names.all(name => covers.has(name))) { return true }
  }

  false
}

fn Runs.add(edit self, run: CompletedTest) {
  claim every target: Name {
    @covered.has(target) == ((old @covered).has(target) or run.covers.has(target))
  }

  claim every version: Name {
    @by_version.has(version) == ((old @by_version).has(version) or version == run.version)
  }

  claim every gone: Name, tested: Design, supplied: Records {
    @one_accounts_for(gone, tested, supplied)
      == ((old self).one_accounts_for(gone, tested, supplied)
        or accounts_for(run, gone, tested, supplied))
  }

  @covered.extend(run.covers)
  @by_version.get_or_insert(run.version, []).push(Set.of(run.covers))
}

// Whether these are just the study's runs for the market, from this position on.
spec fn Runs.are_from(self, from: Int, study: Name, market: Name, supplied: Records) -> Bool {
  opaque
  tests = supplied.tests
  (every target: Name {
    @covered.has(target) == any later in from..tests.size {
      is_run_of(study, market, later, tests) and tests[later].covers.has(target)
    }
  })
    and (every version: Name {
      @by_version.has(version) == any later in from..tests.size {
        is_run_of(study, market, later, tests) and tests[later].version == version
      }
    })
    and every gone: Name, tested: Design {
      @one_accounts_for(gone, tested, supplied) == any later in from..tests.size {
        is_run_of(study, market, later, tests)
          and accounts_for(tests[later], gone, tested, supplied)
      }
    }
}

// Returns the positions in `supplied.tests` of those runs of the studies that the market relies on.
pub fn relied_on(
  studies: Set<Name>,
  market: Name,
  supplied: Records,
  proposed: Design,
) -> Set<Int> {
  proved require every run in supplied.tests { supplied.designs.has(run.version) }
  claim every position, run in supplied.tests {
    if studies.has(run.name) {
      result.has(position) == is_relied_on(position, market, supplied, proposed)
    }
  }

  var positions = Set<Int>(), later_by_study = Map<Name, Runs>()
  for position, run in reverse supplied.tests {
    invariant every done in positions { done >= position }
    invariant every done in position..supplied.tests.size {
      if studies.has(supplied.tests[done].name) {
        positions.has(done) == is_relied_on(done, market, supplied, proposed)
      }
    }

    invariant every study in studies {
      (later_by_study.get(study) else Runs {}).are_from(position, study, market, supplied)
    }

    if not studies.has(run.name) or not run.is_used_in(market) { continue }

    tested = supplied.designs[run.version]
    edit reruns = later_by_study.get_or_insert(run.name, Runs {})
    prove reruns.are_from(position + 1, run.name, market, supplied)
    prove every later in position + 1..supplied.tests.size {
      if is_run_of(run.name, market, later, supplied.tests) {
        reruns.by_version.has(supplied.tests[later].version)
          and every target in supplied.tests[later].covers { reruns.covered.has(target) }
      }
    }

    prove every target in run.covers {
      reruns.can_replace(target, tested, supplied, proposed)
        == any_run_stands_in(target, tested, run.name, market, position + 1, supplied, proposed)
    }

    if not run.covers.all(target => reruns.can_replace(target, tested, supplied, proposed)) {
      positions.add(position)
    }

    reruns.add(run)
    prove reruns.are_from(position, run.name, market, supplied)
    prove positions.has(position) == is_relied_on(position, market, supplied, proposed)
  }

  positions
}

// Finds the completed tests that say nothing about the proposed design.
//
// A test is measured from the version that it ran on, and not from a market's approved one. So a
// rerun on a later version counts, and an old test doesn't come back to life at an approval.

import json { Json }
import ./design { Design, Name, Place }
import ./links { Links, leads_to }

pub type Names = List<Name> where it.size > 0, "can't be empty"

pub data CompletedTest {
  name: Name,
  version: Name,           // the design that it ran on
  covers: Names,           // functions or parts
  markets: Names? = none,  // the markets that rely on it, if not all do
}

pub CompletedTest is Json

pub fn CompletedTest.is_used_in(self, market: Name) -> Bool {
  if @markets is some(markets) { markets.has(market) } else { true }
}

// `changed_parts` are those that lead to what the test covers.
pub data StaleTest { completed: CompletedTest, changed_parts: List<Name> }

// Whether anything that the test depends on differs between the two designs.
pub spec fn is_outdated(completed: CompletedTest, tested: Design, proposed: Design) -> Bool {
  any place: Place, target: Name {
    tested.value(place) != proposed.value(place)
      and completed.covers.has(target)
      and leads_to(place.part, target, tested, proposed)
  }
}

fn changed_parts(tested: Design, proposed: Design) -> Set<Name> {
  claim every place: Place {
    if tested.value(place) != proposed.value(place) { result.has(place.part) }
  }

  Set.of(design.changes(tested, proposed).map(change => change.place.part))
}

// Returns the tests that no longer apply, among some that all ran on the `tested` design.
fn stale_among(tests: [CompletedTest], tested: Design, proposed: Design) -> List<StaleTest> {
  claim every completed in tests {
    if is_outdated(completed, tested, proposed) {
      result.any(stale => stale.completed == completed)
    }
  }

  both = Links(tested, proposed)
  changed = changed_parts(tested, proposed)
  tests
    .map(completed => StaleTest {
      completed,
      changed_parts: changed.intersection(both.upstream(completed.covers)).keys(),
    })
    .filter(stale => not stale.changed_parts.is_empty())
}

// Returns the tests that no longer apply, in the order of their versions in `designs`.
pub fn stale_tests(
  tests: [CompletedTest],
  designs: Map<Name, Design>,
  proposed: Design,
) -> List<StaleTest> {
  require tests.all(completed => designs.has(completed.version))
  claim every completed in tests {
    if is_outdated(completed, designs[completed.version], proposed) {
      result.any(stale => stale.completed == completed)
    }
  }

  var found = List<StaleTest>()
  for version, tested in designs {
    invariant every completed in tests {
      if not _rest.has(completed.version)
          and is_outdated(completed, designs[completed.version], proposed) {
        found.any(stale => stale.completed == completed)
      }
    }

    ran_on_it = tests.filter(completed => completed.version == version)
    if not ran_on_it.is_empty() { found += stale_among(ran_on_it, tested, proposed) }
  }

  found
}

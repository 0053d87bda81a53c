// Finds the completed tests that say nothing about the proposed design.
//
// A test is measured from the version that it ran on, and not from a market's approved one. So a
// rerun on a later version counts, and an old test doesn't come back to life at an approval.

import json { Json }
import ./design { Design, Name, Place }
import ./links { Links, leads_to }

pub type Names = List<Name> where it.size > 0, "can't be empty"

pub data CompletedTest {
  name: Name,
  version: Name,           // the design that it ran on
  covers: Names,           // functions or parts
  markets: Names? = none,  // the markets that rely on it, if not all do
}

pub CompletedTest is Json

pub fn CompletedTest.is_used_in(self, market: Name) -> Bool {
  claim result == (@markets is none or (@markets is some(named) and named.has(market)))

  if @markets is some(markets) { markets.has(market) } else { true }
}

pub data StaleTest {
  position: Int,  // in the records' `tests`, since two runs can be just alike
  completed: CompletedTest,
  changed_parts: List<Name>,  // those that lead to what the test covers
}

pub spec fn StaleTest.is_from(self, tests: [CompletedTest]) -> Bool {
  0 <= @position < tests.size and tests[@position] == @completed
}

spec fn has_changed(part: Name, tested: Design, proposed: Design) -> Bool {
  any place: Place {
    place.part == part and tested.value(place) != proposed.value(place)
  }
}

// Whether the part has changed, and leads to something that the test covers.
spec fn spoils(part: Name, completed: CompletedTest, tested: Design, proposed: Design) -> Bool {
  opaque
  has_changed(part, tested, proposed)
    and any target in completed.covers { leads_to(part, target, tested, proposed) }
}

// Whether anything that the test depends on differs between the two designs.
pub spec fn is_outdated(completed: CompletedTest, tested: Design, proposed: Design) -> Bool {
  any part: Name { spoils(part, completed, tested, proposed) }
}

// Whether the test is outdated, and is blamed on just the parts that spoil it.
pub spec fn StaleTest.is_justified(self, tested: Design, proposed: Design) -> Bool {
  is_outdated(@completed, tested, proposed) and every part: Name {
    @changed_parts.has(part) == spoils(part, @completed, tested, proposed)
  }
}

fn changed_parts(tested: Design, proposed: Design) -> Set<Name> {
  claim every part: Name { result.has(part) == has_changed(part, tested, proposed) }

  Set.of(design.changes(tested, proposed).map(change => change.place.part))
}

fn spoilers(completed: CompletedTest, changed: Set<Name>, both: Links) -> List<Name> {
  proved require every part: Name {
    changed.has(part) == has_changed(part, both.before, both.after)
  }

  claim every part: Name {
    result.has(part) == spoils(part, completed, both.before, both.after)
  }

  claim result.is_empty() == not is_outdated(completed, both.before, both.after)

  changed.intersection(both.upstream(completed.covers)).keys()
}

// Returns the tests that no longer apply, among those at some positions that all ran on the
// `tested` design.
fn stale_among(
  tests: [CompletedTest],
  positions: [Int],
  tested: Design,
  proposed: Design,
) -> List<StaleTest> {
  claim every position in positions {
    if is_outdated(tests[position], tested, proposed) {
      result.any(stale => stale.position == position)
    }
  }

  claim every stale in result {
    positions.has(stale.position) and stale.is_from(tests) and stale.is_justified(tested, proposed)
  }

  both = Links(tested, proposed)
  changed = changed_parts(tested, proposed)
  positions
    .map(position => StaleTest {
      position,
      completed: tests[position],
      changed_parts: spoilers(tests[position], changed, both),
    })
    .filter(stale => not stale.changed_parts.is_empty())
}

// Returns the tests that no longer apply, in the order of their versions in `designs`.
pub fn stale_tests(
  tests: [CompletedTest],
  designs: Map<Name, Design>,
  proposed: Design,
) -> List<StaleTest> {
  require tests.all(completed => designs.has(completed.version))
  claim every position, completed in tests {
    if is_outdated(completed, designs[completed.version], proposed) {
      result.any(stale => stale.position == position)
    }
  }

  claim every stale in result {
    stale.is_from(tests) and stale.is_justified(designs[stale.completed.version], proposed)
  }

  positions = List.filled_by(tests.size, position => position)
  var found = List<StaleTest>()
  for version, tested in designs {
    invariant every position, completed in tests {
      if not _rest.has(completed.version)
          and is_outdated(completed, designs[completed.version], proposed) {
        found.any(stale => stale.position == position)
      }
    }

    ran_on_it = positions.filter(position => tests[position].version == version)
    if not ran_on_it.is_empty() { found += stale_among(tests, ran_on_it, tested, proposed) }
  }

  found
}

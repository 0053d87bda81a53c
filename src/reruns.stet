// Finds the runs that a market still relies on, once reruns have taken the place of others.
//
// A rerun takes over only what it covers, and only in the markets that rely on it. Otherwise it
// could hide outdated evidence that nothing has replaced.

import ./design { Design, Name }
import ./evidence { CompletedTest }
import ./records { Records }

// Whether the rerun stands in for earlier runs of its study, as to this function or part.
spec fn takes_over(
  rerun: CompletedTest,
  target: Name,
  supplied: Records,
  proposed: Design,
) -> Bool {
  rerun.covers.has(target)
    or (not supplied.functions.has(target)
      and not proposed.parts.has(target)
      and not supplied.designs[rerun.version].parts.has(target))
}

// Whether the run at this position is for the market, and covers something that no rerun for that
// market has taken over.
pub spec fn is_relied_on(position: Int, market: Name, supplied: Records, proposed: Design) -> Bool {
  supplied.tests.get(position) is some(run)
    and run.is_used_in(market)
    and any target in run.covers {
      every later, rerun in supplied.tests {
        if later > position and rerun.name == run.name and rerun.is_used_in(market) {
          not takes_over(rerun, target, supplied, proposed)
        }
      }
    }
}

// What some runs of one study cover between them, and the versions that they ran on.
type Runs { covered: Set<Name> = Set(), versions: Set<Name> = Set() }

fn Runs.add(edit self, run: CompletedTest) {
  @covered.extend(run.covers)
  @versions.add(run.version)
}

// A rerun can't cover a part that its version lacks, and needn't if the proposed one lacks it too.
fn Runs.take_over(self, target: Name, supplied: Records, proposed: Design) -> Bool {
  @covered.has(target)
    or (not supplied.functions.has(target)
      and not proposed.parts.has(target)
      and @versions.any(version => not supplied.designs[version].parts.has(target)))
}

// Returns the positions in `supplied.tests` of those runs of the studies that the market relies on.
pub fn relied_on(
  studies: Set<Name>,
  market: Name,
  supplied: Records,
  proposed: Design,
) -> Set<Int> {
  var positions = Set<Int>(), later_by_name = Map<Name, Runs>()
  for position, run in reverse supplied.tests {
    if not studies.has(run.name) or not run.is_used_in(market) { continue }

    edit reruns = later_by_name.get_or_insert(run.name, Runs {})
    if not run.covers.all(target => reruns.take_over(target, supplied, proposed)) {
      positions.add(position)
    }

    reruns.add(run)
  }

  positions
}

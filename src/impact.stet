// What each change touches: the facts that a market's tables ask about.

import ./design { Change, Design, Name }
import ./links { Links, leads_to }

// A changed part is in at least one of the two designs.
pub type Kinds = List<Name> where it.size > 0

pub data Impact {
  change: Change,
  kinds: Kinds,  // the part's kind, or both if that changed, so relabelling it avoids no rule
  functions: List<Name>,
}

fn kinds_of(part: Name, before: Design, after: Design) -> Kinds {
  claim every kind: Name {
    result.has(kind) == (has_kind(before, part, kind) or has_kind(after, part, kind))
  }

  var kinds = List<Name>()
  if before.parts.get(part) is some(found) { kinds.push(found.kind) }
  if after.parts.get(part) is some(found) { kinds.push_unique(found.kind) }
  kinds
}

// Whether the impact names the part's kind in each design, and each function that it leads to, and
// nothing else. One name too many could bring in a row, and settle a change that no row classifies.
pub spec fn is_exactly_traced(
  impact: Impact,
  before: Design,
  after: Design,
  functions: [Name],
) -> Bool {
  part = impact.change.place.part
  (every kind: Name {
    impact.kinds.has(kind) == (has_kind(before, part, kind) or has_kind(after, part, kind))
  })
    and every function: Name {
      impact.functions.has(function)
        == (functions.has(function) and leads_to(part, function, before, after))
    }
}

pub spec fn has_kind(within: Design, part: Name, kind: Name) -> Bool {
  within.parts.get(part) is some(found) and found.kind == kind
}

// Returns each change between the designs, with those of the device's functions that it affects.
pub fn trace_changes(before: Design, after: Design, functions: [Name]) -> List<Impact> {
  claim design.lists_each_change_once(result.map(impact => impact.change), before, after)
  claim every impact in result { is_exactly_traced(impact, before, after, functions) }

  both = Links(before, after)
  upstream = functions.map(function => Upstream { function, parts: both.upstream([function]) })

  prove every part: Name, function: Name {
    (any entry in upstream { entry.function == function and entry.parts.has(part) })
      == (functions.has(function) and leads_to(part, function, before, after))
  }

  design.changes(before, after).map(change => Impact {
    change,
    kinds: kinds_of(change.place.part, before, after),
    functions: functions_of(change.place.part, upstream),
  })
}

// A function, and all the parts that affect it.
type Upstream { function: Name, parts: Set<Name> }

fn functions_of(part: Name, upstream: [Upstream]) -> List<Name> {
  claim every function: Name {
    result.has(function)
      == any entry in upstream { entry.function == function and entry.parts.has(part) }
  }

  upstream.filter_map(entry => if entry.parts.has(part) { entry.function } else { none })
}

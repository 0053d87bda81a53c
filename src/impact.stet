// What each change touches: the facts that a market's tables ask about.

import ./design { Change, Design, Name }
import ./links { Links, leads_to }

// A changed part is in at least one of the two designs.
pub type Kinds = List<Name> where it.size > 0

pub data Impact {
  change: Change,
  kinds: Kinds,  // the part's kind, or both if that changed, so relabelling it avoids no rule
  functions: List<Name>,
  // The kinds as which the part affects no function, going by each design's own links. `functions`
  // can't tell, since it pools the two designs.
  idle_kinds: List<Name>,
}

fn kinds_of(part: Name, before: Design, after: Design) -> Kinds {
  claim every kind: Name {
    result.has(kind) == (has_kind(before, part, kind) or has_kind(after, part, kind))
  }

  var kinds = List<Name>()
  if before.parts.get(part) is some(found) { kinds.push(found.kind) }
  if after.parts.get(part) is some(found) { kinds.push_unique(found.kind) }
  kinds
}

// Whether the impact names the part's kind in each design, and each function that it leads to, and
// nothing else. One name too many could bring in a row, and settle a change that no row classifies.
pub spec fn is_exactly_traced(
  impact: Impact,
  before: Design,
  after: Design,
  functions: [Name],
) -> Bool {
  part = impact.change.place.part
  (every kind: Name {
    impact.kinds.has(kind) == (has_kind(before, part, kind) or has_kind(after, part, kind))
  })
    and every function: Name {
      impact.functions.has(function)
        == (functions.has(function) and leads_to(part, function, before, after))
    }
    and every kind: Name {
      impact.idle_kinds.has(kind)
        == (impact.kinds.has(kind)
          and not is_active(before, part, kind, functions)
          and not is_active(after, part, kind, functions))
    }
}

// Whether the part is of this kind in the design, and leads to a function by its links alone.
spec fn is_active(within: Design, part: Name, kind: Name, functions: [Name]) -> Bool {
  has_kind(within, part, kind)
    and any function in functions { leads_to(part, function, within, within) }
}

pub spec fn has_kind(within: Design, part: Name, kind: Name) -> Bool {
  within.parts.get(part) is some(found) and found.kind == kind
}

// Returns each change between the designs, with those of the device's functions that it affects.
pub fn trace_changes(before: Design, after: Design, functions: [Name]) -> List<Impact> {
  claim design.lists_each_change_once(result.map(impact => impact.change), before, after)
  claim every impact in result { is_exactly_traced(impact, before, after, functions) }

  both = Links(before, after)
  upstream = functions.map(function => Upstream { function, parts: both.upstream([function]) })

  prove every part: Name, function: Name {
    (any entry in upstream { entry.function == function and entry.parts.has(part) })
      == (functions.has(function) and leads_to(part, function, before, after))
  }

  active_before = active_parts(before, functions)
  active_after = active_parts(after, functions)
  design.changes(before, after).map(change => {
    part = change.place.part
    kinds = kinds_of(part, before, after)
    idle_kinds = other_kinds(kinds, active_before.get(part), active_after.get(part))
    Impact { change, kinds, functions: functions_of(part, upstream), idle_kinds }
  })
}

fn other_kinds(kinds: [Name], first: Name?, second: Name?) -> List<Name> {
  claim every kind: Name {
    result.has(kind) == (kinds.has(kind) and first != kind and second != kind)
  }

  kinds.filter(kind => first != kind and second != kind)
}

// Returns the kind of each part that affects a function by the links of this design alone.
fn active_parts(within: Design, functions: [Name]) -> Map<Name, Name> {
  claim every part: Name, kind: Name {
    (result.get(part) == kind) == is_active(within, part, kind, functions)
  }

  upstream = Links(within, within).upstream(functions)
  var kinds = Map<Name, Name>()
  for name, part in within.parts {
    invariant every other: Name, kind: Name {
      (kinds.get(other) == kind)
        == (has_kind(within, other, kind) and upstream.has(other) and not _rest.has(other))
    }

    if upstream.has(name) { kinds[name] = part.kind }
  }

  kinds
}

// A function, and all the parts that affect it.
type Upstream { function: Name, parts: Set<Name> }

fn functions_of(part: Name, upstream: [Upstream]) -> List<Name> {
  claim every function: Name {
    result.has(function)
      == any entry in upstream { entry.function == function and entry.parts.has(part) }
  }

  upstream.filter_map(entry => if entry.parts.has(part) { entry.function } else { none })
}

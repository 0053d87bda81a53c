// Whether a notification or a ruling, which was about one version, speaks for a change in another.

import ./design { Design, Name, Place }
import ./impact { Impact, has_kind, trace_changes }
import ./links { leads_to }

// The changes that checking a version would list.
pub type Coverage {
  pub readonly impacts: List<Impact>,
  positions: Map<Place, Int>,  // in `impacts`
}

pub fn Coverage.new(approved: Design, version: Design, functions: [Name]) -> Coverage {
  claim result.is_of(approved, version, functions)

  impacts = trace_changes(approved, version, functions)
  positions = Map.of_pairs(List.filled_by(impacts.size, at => (impacts[at].change.place, at)))
  prove every place: Place {
    positions.has(place) == (approved.value(place) != version.value(place))
  }

  prove every place, at in positions {
    impacts.get(at) is some(found)
      and found.change.place == place
      and found.change.after == version.value(place)
      and impact.is_exactly_traced(found, approved, version, functions)
  }

  Coverage { impacts, positions }
}

pub fn Coverage.covers(self, change: Impact) -> Bool {
  claim result == @has(change)

  at = @positions.get(change.change.place) else return false
  listed = @impacts[at]
  listed.change.after == change.change.after
    and Set.of(listed.kinds) == Set.of(change.kinds)
    and Set.of(listed.functions) == Set.of(change.functions)
}

// What covering means, for the claims.

pub spec fn Coverage.is_of(self, approved: Design, version: Design, functions: [Name]) -> Bool {
  trace_changes(approved, version, functions) returns _
    and identical(@impacts, trace_changes(approved, version, functions))
    and every change: Impact {
      @has(change) == would_list(change, approved, version, functions)
    }
}

pub spec fn Coverage.has(self, change: Impact) -> Bool {
  @positions.get(change.change.place) is some(at)
    and @impacts.get(at) is some(listed)
    and listed.change.after == change.change.after
    and (every kind: Name { listed.kinds.has(kind) == change.kinds.has(kind) })
    and every function: Name {
      listed.functions.has(function) == change.functions.has(function)
    }
}

// Whether checking the version would list the same part, attribute, new value, kinds and functions.
pub spec fn would_list(
  change: Impact,
  approved: Design,
  version: Design,
  functions: [Name],
) -> Bool {
  place = change.change.place
  version.value(place) != approved.value(place)
    and version.value(place) == change.change.after
    and (every kind: Name {
      change.kinds.has(kind)
        == (has_kind(approved, place.part, kind) or has_kind(version, place.part, kind))
    })
    and every function: Name {
      change.functions.has(function)
        == (functions.has(function) and leads_to(place.part, function, approved, version))
    }
}

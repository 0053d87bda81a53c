// Whether a notification or a ruling, which was about one version, speaks for a change in another.

import ./design { Design, Name, Place }
import ./impact { Impact, has_kind, trace_changes }
import ./links { leads_to }
import ./review { Finding }
import ./tables { Table }

// The changes that checking a version would list.
pub type Coverage { listed: Map<Place, Impact> }

pub fn Coverage.new(approved: Design, version: Design, functions: [Name]) -> Coverage {
  claim every change: Impact {
    result.covers(change) == would_list(change, approved, version, functions)
  }

  impacts = trace_changes(approved, version, functions)
  Coverage { listed: Map.of(impacts, listed => (listed.change.place, listed)) }
}

pub fn Coverage.covers(self, change: Impact) -> Bool {
  listed = @listed.get(change.change.place) else return false
  listed.change.after == change.change.after
    and Set.of(listed.kinds) == Set.of(change.kinds)
    and Set.of(listed.functions) == Set.of(change.functions)
}

// Whether it covers every change that the table's totals count.
pub fn Coverage.covers_totals(self, counted: Table, findings: [Finding]) -> Bool {
  findings.all(finding => @covers(finding.impact) or not counted.applies_to(finding.impact))
}

// Whether checking the version would list the same part, attribute, new value, kinds and functions.
pub spec fn would_list(
  change: Impact,
  approved: Design,
  version: Design,
  functions: [Name],
) -> Bool {
  place = change.change.place
  version.value(place) != approved.value(place)
    and version.value(place) == change.change.after
    and (every kind: Name {
      change.kinds.has(kind)
        == (has_kind(approved, place.part, kind) or has_kind(version, place.part, kind))
    })
    and every function: Name {
      change.functions.has(function)
        == (functions.has(function) and leads_to(place.part, function, approved, version))
    }
}

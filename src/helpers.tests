// The sample records, and short ways to build designs in tests.

import ./design { Design, Name, Part, Value }

pub const sample: Str = embed "../examples/meter.json"

pub fn part(kind: Name, affects: [Name], attributes: List<(Name, Value)> = []) -> Part {
  Part { kind, affects: Set.of(affects), attributes: Map.of_pairs(attributes) }
}

pub fn design_of(parts: List<(Name, Part)>) -> Design { Design { parts: Map.of_pairs(parts) } }

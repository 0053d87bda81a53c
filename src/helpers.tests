// The sample records, and short ways to build and review designs in tests.

import ./design { Design, Name, Part, Value }
import ./review { Review, review }
import ./rulings { Rulings }
import ./tables { Table }

pub const sample: Str = embed "../examples/meter.json"

pub fn part(kind: Name, affects: [Name], attributes: List<(Name, Value)> = []) -> Part {
  Part { kind, affects: Set.of(affects), attributes: Map.of_pairs(attributes) }
}

pub fn design_of(parts: List<(Name, Part)>) -> Design { Design { parts: Map.of_pairs(parts) } }

pub fn review_without_rulings(
  market_tables: [Table],
  approved: Design,
  proposed: Design,
  functions: [Name],
) -> Review {
  designs = Map<Name, Design>.of_pairs([("A", approved)])
  review(market_tables, approved, proposed, functions, Rulings([], "A", designs, functions))
}

// Random devices, which are small enough for their parts, rows and tests to meet often.

import random { Rng }
import ./decision { Outcome }
import ./design { Design, Name, Number, Part, Place }
import ./evidence { CompletedTest }
import ./helpers { review_without_rulings }
import ./notification { Notification }
import ./records { Market, Records }
import ./rulings { Ruling, Verdict }
import ./size { Direction, Limit, SizeRange, Unit }
import ./tables { Action, Row, Table, Total }

// Parts and attributes are in the order that a review lists them.
pub const parts: List<Name> = ["board", "chip", "port", "screen"]
pub const attributes: List<Name> = ["affects", "kind", "material", "width"]
pub const kinds: List<Name> = ["hardware", "software"]
pub const functions: List<Name> = ["measure", "display"]
const versions: List<Name> = ["A", "B", "C", "D"]
pub const markets: List<Name> = ["US", "EU"]

fn pick<T: Copy + Owned>(edit rng: Rng, choices: [T]) -> T { choices[rng.below(choices.size)] }

fn maybe<T: Copy + Owned>(edit rng: Rng, choices: [T]) -> T? {
  if rng.below(3) == 0 { pick(edit rng, choices) } else { none }
}

fn rename(edit version: Design, from: Name, to: Name) {
  if version.parts.swap_remove(from) is some(part) { version.parts[to] = part }
}

fn random_edit(edit rng: Rng, edit version: Design) {
  name = pick(edit rng, parts)
  edit part = version.parts.get_or_insert(name, Part { kind: "hardware", affects: Set() })
  match rng.below(13) {
    0 => part.kind = pick(edit rng, kinds)
    1 => part.attributes.swap_remove(pick(edit rng, attributes))
    2 => part.attributes["material"] = :text(pick(edit rng, ["ABS", "PC"]))
    3 => part.affects.clear()
    4..=6 => part.affects.add(pick(edit rng, parts + functions))
    7 => version.parts.swap_remove(name)
    8 => rename(
      edit version,
      name,
      parts.first_where(other => not version.parts.has(other)) else name,
    )
    else => part.attributes["width"] = :number(Number(pick(edit rng, [-10, 0, 9, 10, 11, 12, 15])))
  }
}

// Each version is the one before it with a few edits.
fn random_designs(edit rng: Rng) -> Map<Name, Design> {
  var designs = Map<Name, Design>(), current = Design { parts: Map() }
  for _ in 0..30 { random_edit(edit rng, edit current) }
  for version in versions {
    for _ in 0..rng.below(4) { random_edit(edit rng, edit current) }
    targets = current.parts.keys() + functions
    for _, edit part in current.parts { part.affects.retain(target => targets.has(target)) }
    designs[version] = current
  }

  designs
}

fn random_size(edit rng: Rng) -> SizeRange? {
  unit = try maybe(edit rng, Unit.all)
  over = pick(edit rng, [0, 1, 10])
  up_to = maybe(edit rng, [over + 1, over + 10]).map(top => Limit(top))
  SizeRange { unit, over: Limit(over), up_to, direction: maybe(edit rng, Direction.all) }
}

fn random_table(edit rng: Rng, name: Name) -> Table {
  rows = List.filled_by(rng.below(5), _ => Row {
    kind: maybe(edit rng, kinds),
    attribute: maybe(edit rng, attributes),
    function: maybe(edit rng, functions),
    action: maybe(edit rng, Action.all),
    size: random_size(edit rng),
    outcome: pick(edit rng, Outcome.all),
  })

  totals = List.filled_by(rng.below(3), _ => Total {
    at_least: 1 + rng.below(4),
    outcome: pick(edit rng, Outcome.all),
  })

  Table { name, rows, totals }
}

// Most entries are from the approved version, and so are in force.
fn random_from(edit rng: Rng, approved: Name) -> Name { maybe(edit rng, versions) else approved }

fn random_ruling(edit rng: Rng, market: Market, designs: Map<Name, Design>) -> Ruling {
  ruling = Ruling {
    from: random_from(edit rng, market.approved),
    version: pick(edit rng, versions),
    reference: "SR-{rng.below(20)}",
    outcome: pick(edit rng, Verdict.all),
  }

  changed = parts
    .flat_map(part => attributes.map(attribute => Place { part, attribute }))
    .filter(place => designs[ruling.from].value(place) != designs[ruling.version].value(place))
  if changed.is_empty() or rng.below(4) == 0 {
    return Ruling { ..ruling, table: pick(edit rng, market.tables).name }
  }

  place = pick(edit rng, changed)
  Ruling { ..ruling, part: place.part, attribute: place.attribute }
}

fn random_test(edit rng: Rng, name: Name, version: Name, tested: Design) -> CompletedTest {
  CompletedTest {
    name,
    version,
    covers: List.filled_by(2, _ => pick(edit rng, tested.parts.keys() + functions)),
    markets: maybe(edit rng, markets).map(market => [market]),
  }
}

// Most reruns cover all of the earlier run that their own version has.
fn random_rerun(
  edit rng: Rng,
  earlier: CompletedTest,
  designs: Map<Name, Design>,
) -> CompletedTest {
  version = pick(edit rng, versions)
  rerun = random_test(edit rng, earlier.name, version, designs[version])
  same =
    earlier.covers.filter(target => functions.has(target) or designs[version].parts.has(target))
  if same.is_empty() or rng.below(3) == 0 { rerun } else { CompletedTest { ..rerun, covers: same } }
}

// These may have rulings on tables whose totals aren't reached.
pub fn drafted_records(seed: u32) -> Records {
  var rng = random.new(seed)
  designs = random_designs(edit rng)
  var tests =
    versions.map(version => random_test(edit rng, "test of {version}", version, designs[version]))

  var by_market = Map.of(
    markets,
    name => (
      name,
      Market {
        approved: pick(edit rng, versions),
        tables: [random_table(edit rng, "first"), random_table(edit rng, "second")],
      },
    ),
  )
  for _, edit market in by_market {
    count = pick(edit rng, [0, 2, 8])
    market.rulings = List.filled_by(count, _ => random_ruling(edit rng, market, designs))
    if rng.below(4) > 0 {
      from = random_from(edit rng, market.approved)
      market.notified = Notification { from, version: pick(edit rng, versions) }
    }
  }

  for _ in 0..pick(edit rng, [0, 2, 5]) {
    earlier = pick(edit rng, tests)
    tests.push(random_rerun(edit rng, earlier, designs))
  }

  Records {
    kinds: Set.of(kinds),
    attributes: Set.of(attributes),
    functions: Set.of(functions),
    designs,
    tests,
    markets: by_market,
  }
}

// Takes out the rulings in force on tables whose totals aren't reached, which are mistakes.
pub fn without_idle_rulings(take supplied: Records) -> Records {
  for _, edit market in supplied.markets {
    approved = supplied.designs[market.approved]
    market.rulings = market.rulings.filter(ruling => {
      if ruling.table is none or ruling.from != market.approved { return true }
      ruled = supplied.designs[ruling.version]
      review_without_rulings(market.tables, approved, ruled, functions).totals
        .any(reached => reached.table == ruling.table)
    })
  }

  supplied
}

pub fn random_records(seed: u32) -> Records { without_idle_rulings(drafted_records(seed)) }

// What the regulatory staff supply, and the mistakes that it may have.
//
// Kinds, attributes and functions have to be declared. A strict row with a misspelled name would
// otherwise never apply, and nobody would notice.

import json { Json }
import ./design { Design, Name, Part, Place, Value }
import ./evidence { CompletedTest }
import ./impact { trace_changes }
import ./in_force { trace_versions }
import ./notification { Notification }
import ./rulings { Ruling }
import ./tables { Row, Table }

pub data Market {
  approved: Name,
  tables: List<Table>,
  notified: Notification? = none,
  rulings: List<Ruling> = [],
}

// Returns the version that the market was last told of, unless it has approved another since.
pub fn Market.notified_version(self) -> Name? {
  claim every version: Name {
    (result == version) == (@notified == Notification { from: @approved, version })
  }

  latest = try @notified
  if latest.from == @approved { latest.version } else { none }
}

// With no market, a check would seem to say that nothing has to be filed.
pub type Markets = Map<Name, Market> where it.size > 0, "can't be empty"

pub data Records {
  kinds: Set<Name>,
  attributes: Set<Name>,
  functions: Set<Name>,
  designs: Map<Name, Design>,  // by version
  tests: List<CompletedTest> = [],
  markets: Markets,
}

pub Records is Json

// `path` is where the mistake is in the JSON, as in markets.EU.tables[0].rows[2].
pub data Mistake { path: Text, message: Text }

type Mistakes { found: List<Mistake> = [] }

spec fn Mistakes.is_empty(self) -> Bool { @found.size == 0 }

fn Mistakes.add(edit self, path: Str, message: Str) { @found.push(Mistake { path, message }) }

fn Mistakes.add_unknown(edit self, path: Str, what: Str, name: Str) {
  @add(path, "there is no {what} named {json.quote(name)}")
}

pub fn Records.mistakes(self) -> List<Mistake> {
  claim result.is_empty() == @is_sound()

  var mistakes = Mistakes {}
  for version, each_design in @designs {
    invariant mistakes.is_empty()
      == every other, checked in @designs { _rest.has(other) or @is_sound_design(checked) }

    @check_design(each_design, "designs.{version}", edit mistakes)
  }

  spec designs_are_sound = mistakes.is_empty()
  for index, completed in @tests {
    invariant mistakes.is_empty()
      == (designs_are_sound and every checked in @tests[..index] { @is_sound_test(checked) })

    @check_test(completed, "tests[{index}]", edit mistakes)
  }

  spec was_empty = mistakes.is_empty()
  for name, market in @markets {
    invariant mistakes.is_empty()
      == (was_empty
        and every other, checked in @markets { _rest.has(other) or @is_sound_market(checked) })

    @check_market(market, "markets.{name}", edit mistakes)
  }

  mistakes.found
}

fn Records.check_design(self, checked: Design, path: Str, edit mistakes: Mistakes) {
  claim mistakes.is_empty() == ((old mistakes).is_empty() and @is_sound_design(checked))

  for name, part in checked.parts {
    part_path = "{path}.parts.{name}"
    if @functions.has(name) { mistakes.add(part_path, "a function has the same name") }
    @check_part(part, checked, part_path, edit mistakes)
  }
}

fn Records.check_part(self, part: Part, within: Design, path: Str, edit mistakes: Mistakes) {
  claim mistakes.is_empty() == ((old mistakes).is_empty() and @is_sound_part(part, within))

  if not @kinds.has(part.kind) { mistakes.add_unknown(path, "kind", part.kind) }
  @check_targets(part.affects.keys(), within, path, edit mistakes)

  spec was_empty = mistakes.is_empty()
  for attribute, value in part.attributes {
    invariant mistakes.is_empty()
      == (was_empty and every other, done in part.attributes {
        _rest.has(other) or @is_sound_attribute(other, done)
      })

    if not @attributes.has(attribute) { mistakes.add_unknown(path, "attribute", attribute) }

    // A list is read as a set, so a change to its order would be missed.
    if value is :names(_) {
      mistakes.add(path, "{json.quote(attribute)} must be a number or a text")
    }
  }
}

fn Records.check_targets(
  self,
  targets: [Name],
  within: Design,
  path: Str,
  edit mistakes: Mistakes,
) {
  claim mistakes.is_empty()
    == ((old mistakes).is_empty() and every target in targets { @is_target(target, within) })

  for target in targets {
    if not @functions.has(target) and not within.parts.has(target) {
      mistakes.add_unknown(path, "function, or part of that version,", target)
    }
  }
}

fn Records.check_test(self, completed: CompletedTest, path: Str, edit mistakes: Mistakes) {
  claim mistakes.is_empty() == ((old mistakes).is_empty() and @is_sound_test(completed))

  if @designs.get(completed.version) is some(tested) {
    @check_targets(completed.covers, tested, path, edit mistakes)
  } else {
    mistakes.add_unknown(path, "version", completed.version)
  }

  if completed.markets is some(markets) {
    for market in markets {
      if not @markets.has(market) { mistakes.add_unknown(path, "market", market) }
    }
  }
}

fn Records.check_market(self, market: Market, path: Str, edit mistakes: Mistakes) {
  claim mistakes.is_empty() == ((old mistakes).is_empty() and @is_sound_market(market))

  @check_version(market.approved, path, edit mistakes)
  @check_tables(market.tables, path, edit mistakes)
  if market.notified is some(latest) {
    @check_version(latest.from, "{path}.notified", edit mistakes)
    @check_version(latest.version, "{path}.notified", edit mistakes)
  }

  @check_rulings(market, path, edit mistakes)
}

fn Records.check_tables(self, market_tables: [Table], path: Str, edit mistakes: Mistakes) {
  claim mistakes.is_empty()
    == ((old mistakes).is_empty()
      and every at in 0..market_tables.size { @is_sound_table(market_tables, at) })

  var names = Set<Name>()
  for index, each_table in market_tables {
    invariant every name: Name {
      names.has(name) == any at in 0..index { market_tables[at].name == name }
    }

    table_path = "{path}.tables[{index}]"
    if not names.add(each_table.name) {
      mistakes.add(table_path, "another table has the same name")
    }

    @check_rows(each_table.rows, table_path, edit mistakes)
  }
}

fn Records.check_version(self, version: Name, path: Str, edit mistakes: Mistakes) {
  claim mistakes.is_empty() == ((old mistakes).is_empty() and @designs.has(version))

  if not @designs.has(version) { mistakes.add_unknown(path, "version", version) }
}

fn Records.check_rulings(self, market: Market, path: Str, edit mistakes: Mistakes) {
  claim mistakes.is_empty()
    == ((old mistakes).is_empty()
      and (every ruling in market.rulings { @is_sound_ruling(ruling, market.tables) })
      and every ruling in market.rulings { @has_its_total(ruling, market) })

  for index, ruling in market.rulings {
    @check_ruling(ruling, market.tables, "{path}.rulings[{index}]", edit mistakes)
  }

  // A ruling in force on a table would be ignored if its version reached no total there.
  approved = @designs.get(market.approved) else return
  on_tables = market.rulings.filter(ruling => @ruled_table(ruling, market) is not none)
  traced = trace_versions(on_tables, approved, @designs, @functions.keys())
  spec was_empty = mistakes.is_empty()
  for index, ruling in market.rulings {
    invariant mistakes.is_empty()
      == (was_empty and every done in market.rulings[..index] { @has_its_total(done, market) })

    counted = @ruled_table(ruling, market) else continue
    if not counted.has_total_reached_by(traced[ruling.version].impacts) {
      named = "the table {json.quote(counted.name)}"
      mistakes.add(
        "{path}.rulings[{index}]",
        "version {json.quote(ruling.version)} reaches no total of {named}",
      )
    }
  }
}

// Returns the table that a ruling in force is about, if that and the ruling's version exist.
fn Records.ruled_table(self, ruling: Ruling, market: Market) -> read Table? {
  if ruling.table is none or ruling.from != market.approved { return none }
  if not @designs.has(ruling.version) { return none }
  some(:totals(name)) = ruling.subject() else return none
  market.tables.first_where(each_table => each_table.name == name)
}

fn Records.check_ruling(
  self,
  ruling: Ruling,
  market_tables: [Table],
  path: Str,
  edit mistakes: Mistakes,
) {
  claim mistakes.is_empty()
    == ((old mistakes).is_empty() and @is_sound_ruling(ruling, market_tables))

  @check_version(ruling.from, path, edit mistakes)
  @check_version(ruling.version, path, edit mistakes)
  match ruling.subject() {
    none => mistakes.add(path, "must name either a part and an attribute, or a table")
    some(:totals(name)) => if not market_tables.any(each_table => each_table.name == name) {
      mistakes.add_unknown(path, "table", name)
    }
    some(:change(place)) => if @designs.get(ruling.from) is some(before)
        and @designs.get(ruling.version) is some(after)
        and before.value(place) == after.value(place) {
      named = "{json.quote(place.attribute)} of {json.quote(place.part)}"
      mistakes.add(path, "{named} is the same in both versions")
    }
  }
}

fn Records.check_rows(self, rows: [Row], path: Str, edit mistakes: Mistakes) {
  claim mistakes.is_empty()
    == ((old mistakes).is_empty() and every row in rows { @is_sound_row(row) })

  for index, row in rows { @check_row(row, "{path}.rows[{index}]", edit mistakes) }
}

fn Records.check_row(self, row: Row, path: Str, edit mistakes: Mistakes) {
  claim mistakes.is_empty() == ((old mistakes).is_empty() and @is_sound_row(row))

  if row.kind is some(kind) and not @kinds.has(kind) { mistakes.add_unknown(path, "kind", kind) }
  if row.function is some(function) and not @functions.has(function) {
    mistakes.add_unknown(path, "function", function)
  }

  if row.attribute is some(attribute)
      and not @attributes.has(attribute)
      and not design.built_in_attributes.has(attribute) {
    mistakes.add_unknown(path, "attribute", attribute)
  }
}

// What it means to have no mistakes, for the claims.

pub spec fn Records.is_sound(self) -> Bool {
  (every _, each_design in @designs { @is_sound_design(each_design) })
    and (every completed in @tests { @is_sound_test(completed) })
    and every _, market in @markets { @is_sound_market(market) }
}

spec fn Records.is_sound_design(self, each_design: Design) -> Bool {
  every name, part in each_design.parts {
    not @functions.has(name) and @is_sound_part(part, each_design)
  }
}

spec fn Records.is_sound_part(self, part: Part, within: Design) -> Bool {
  @kinds.has(part.kind)
    and (every target in part.affects { @is_target(target, within) })
    and every attribute, value in part.attributes { @is_sound_attribute(attribute, value) }
}

spec fn Records.is_target(self, name: Name, within: Design) -> Bool {
  @functions.has(name) or within.parts.has(name)
}

spec fn Records.is_sound_attribute(self, attribute: Name, value: Value) -> Bool {
  @attributes.has(attribute) and value is :number(_) | :text(_)
}

spec fn Records.is_sound_test(self, completed: CompletedTest) -> Bool {
  @designs.get(completed.version) is some(tested)
    and (every target in completed.covers { @is_target(target, tested) })
    and if completed.markets is some(markets) {
      every market in markets { @markets.has(market) }
    }
}

spec fn Records.is_sound_market(self, market: Market) -> Bool {
  @designs.has(market.approved)
    and (every at in 0..market.tables.size { @is_sound_table(market.tables, at) })
    and (if market.notified is some(latest) {
      @designs.has(latest.from) and @designs.has(latest.version)
    })
    and (every ruling in market.rulings { @is_sound_ruling(ruling, market.tables) })
    and every ruling in market.rulings { @has_its_total(ruling, market) }
}

// Whether the ruling's version reaches a total, if it's a ruling in force on a table. Names that
// don't exist are other mistakes.
spec fn Records.has_its_total(self, ruling: Ruling, market: Market) -> Bool {
  if ruling.from == market.approved
      and ruling.subject() is some(:totals(name))
      and market.tables.first_where(each_table => each_table.name == name) is some(counted)
      and @designs.get(ruling.from) is some(approved)
      and @designs.get(ruling.version) is some(ruled) {
    trace_changes(approved, ruled, @functions.keys()) returns _
      and counted.has_total_reached_by(trace_changes(approved, ruled, @functions.keys()))
  }
}

spec fn Records.is_sound_ruling(self, ruling: Ruling, market_tables: [Table]) -> Bool {
  @designs.get(ruling.from) is some(before)
    and @designs.get(ruling.version) is some(after)
    and if ruling.table is some(name) {
      ruling.part is none
        and ruling.attribute is none
        and any each_table in market_tables { each_table.name == name }
    } else {
      ruling.part is some(part)
        and ruling.attribute is some(attribute)
        and before.value(Place { part, attribute }) != after.value(Place { part, attribute })
    }
}

spec fn Records.is_sound_table(self, market_tables: [Table], at: Int) -> Bool {
  market_tables.get(at) is some(checked)
    and (every earlier in 0..at { market_tables[earlier].name != checked.name })
    and every row in checked.rows { @is_sound_row(row) }
}

spec fn Records.is_sound_row(self, row: Row) -> Bool {
  (if row.kind is some(kind) { @kinds.has(kind) })
    and (if row.function is some(function) { @functions.has(function) })
    and if row.attribute is some(attribute) {
      @attributes.has(attribute) or attribute == "kind" or attribute == "affects"
    }
}

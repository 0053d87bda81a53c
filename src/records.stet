// What the regulatory staff supply, and the mistakes that it may have.
//
// Kinds, attributes and functions have to be declared. A strict row with a misspelled name would
// otherwise never apply, and nobody would notice.

import json { Json }
import ./design { Design, Name, Part }
import ./evidence { CompletedTest }
import ./tables { Row, Table }

pub data Market { approved: Name, tables: List<Table> }

// With no market, a check would seem to say that nothing has to be filed.
pub type Markets = Map<Name, Market> where it.size > 0, "can't be empty"

pub data Records {
  kinds: Set<Name>,
  attributes: Set<Name>,
  functions: Set<Name>,
  designs: Map<Name, Design>,  // by version
  tests: List<CompletedTest> = [],
  markets: Markets,
}

pub Records is Json

// `path` is where the mistake is in the JSON, as in markets.EU.tables[0].rows[2].
pub data Mistake { path: Text, message: Text }

type Mistakes { found: List<Mistake> = [] }

fn Mistakes.add(edit self, path: Str, message: Str) { @found.push(Mistake { path, message }) }

fn Mistakes.add_unknown(edit self, path: Str, what: Str, name: Str) {
  @add(path, "there is no {what} named {json.quote(name)}")
}

pub fn Records.mistakes(self) -> List<Mistake> {
  var mistakes = Mistakes {}
  for version, each_design in @designs {
    for name, part in each_design.parts {
      path = "designs.{version}.parts.{name}"
      if @functions.has(name) { mistakes.add(path, "a function has the same name") }
      @check_part(part, each_design, path, edit mistakes)
    }
  }

  for index, completed in @tests { @check_test(completed, "tests[{index}]", edit mistakes) }
  for name, market in @markets { @check_market(market, "markets.{name}", edit mistakes) }
  mistakes.found
}

fn Records.check_part(self, part: Part, within: Design, path: Str, edit mistakes: Mistakes) {
  if not @kinds.has(part.kind) { mistakes.add_unknown(path, "kind", part.kind) }
  for target in part.affects { @check_target(target, within, path, edit mistakes) }
  for attribute, value in part.attributes {
    if not @attributes.has(attribute) { mistakes.add_unknown(path, "attribute", attribute) }

    // A list is read as a set, so a change to its order would be missed.
    if value is :names(_) {
      mistakes.add(path, "{json.quote(attribute)} must be a number or a text")
    }
  }
}

fn Records.check_target(self, target: Name, within: Design, path: Str, edit mistakes: Mistakes) {
  if not @functions.has(target) and not within.parts.has(target) {
    mistakes.add_unknown(path, "function, or part of that version,", target)
  }
}

fn Records.check_test(self, completed: CompletedTest, path: Str, edit mistakes: Mistakes) {
  if @designs.get(completed.version) is some(tested) {
    for target in completed.covers { @check_target(target, tested, path, edit mistakes) }
  } else {
    mistakes.add_unknown(path, "version", completed.version)
  }

  if completed.markets is some(markets) {
    for market in markets {
      if not @markets.has(market) { mistakes.add_unknown(path, "market", market) }
    }
  }
}

fn Records.check_market(self, market: Market, path: Str, edit mistakes: Mistakes) {
  if not @designs.has(market.approved) { mistakes.add_unknown(path, "version", market.approved) }

  var names = Set<Name>()
  for table_index, each_table in market.tables {
    table_path = "{path}.tables[{table_index}]"
    if not names.add(each_table.name) {
      mistakes.add(table_path, "another table has the same name")
    }

    for index, row in each_table.rows {
      @check_row(row, "{table_path}.rows[{index}]", edit mistakes)
    }
  }
}

fn Records.check_row(self, row: Row, path: Str, edit mistakes: Mistakes) {
  if row.kind is some(kind) and not @kinds.has(kind) { mistakes.add_unknown(path, "kind", kind) }
  if row.function is some(function) and not @functions.has(function) {
    mistakes.add_unknown(path, "function", function)
  }

  if row.attribute is some(attribute)
      and not @attributes.has(attribute)
      and not design.built_in_attributes.has(attribute) {
    mistakes.add_unknown(path, "attribute", attribute)
  }
}

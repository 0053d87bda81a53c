import ./helpers { design_of, part }

fn meter(firmware: Str, font: Str) -> Design {
  design_of([
    ("firmware", part("software", ["board"], [("version", :text(firmware))])),
    ("board", part("hardware", ["measure"])),
    ("carton", part("label", ["inform"], [("font", :text(font))])),
  ])
}

// Returns the parts that spoil a test of `covered` that ran on the given version.
fn spoiled_by(version: Name, covered: Name, proposed: Design) -> List<Name> {
  designs = Map<Name, Design>.of_pairs([("A", meter("1", "serif")), ("B", meter("2", "serif"))])
  stale_tests([CompletedTest { name: "test", version, covers: [covered] }], designs, proposed)
    .flat_map(stale => stale.changed_parts)
}

test "a test is spoiled by a change to what it covers, or to anything that leads there" {
  expect spoiled_by("A", each("firmware", "board", "measure"), meter("2", "serif")) == ["firmware"]
}

test "a test outlives a change elsewhere" {
  expect spoiled_by("A", "measure", meter("1", "sans")).is_empty()
}

test "a test is measured from the version that it ran on" {
  expect spoiled_by("B", "measure", meter("2", "sans")).is_empty()
  expect spoiled_by("B", "measure", meter("1", "serif")) == ["firmware"]
}

test "a test is spoiled when a part that it depends on comes or goes" {
  var proposed = meter("1", "serif")
  proposed.parts["heater"] = part("hardware", ["measure"])
  proposed.parts.swap_remove("firmware")
  expect spoiled_by("A", "measure", proposed) == ["firmware", "heater"]
}

test "a test is used in every market, unless it names some" {
  completed = CompletedTest { name: "test", version: "A", covers: ["measure"] }
  expect completed.is_used_in("US")
  expect CompletedTest { ..completed, markets: ["EU", "US"] }.is_used_in("US")
  expect not CompletedTest { ..completed, markets: ["EU"] }.is_used_in("US")
}

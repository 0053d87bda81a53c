import ./design { Part }
import ./helpers { design_of, part }

fn chip(version: Str, affects: [Name]) -> (Name, Part) {
  ("chip", part("software", affects, [("version", :text(version))]))
}

fn functions_reached(before: List<(Name, Part)>, after: List<(Name, Part)>) -> List<List<Name>> {
  trace_changes(design_of(before), design_of(after), ["measure", "display"])
    .map(impact => impact.functions)
}

test "a change is followed through other parts, and not backward" {
  board: (Name, Part) = ("board", part("hardware", ["measure"]))
  screen: (Name, Part) = ("screen", part("hardware", ["display", "chip"]))
  expect functions_reached(
    [chip("1", ["board"]), board, screen],
    [chip("2", ["board"]), board, screen],
  ) == [["measure"]]
}

test "parts may affect each other in a circle" {
  board: (Name, Part) = ("board", part("hardware", ["chip", "display"]))
  expect functions_reached([chip("1", ["board"]), board], [chip("2", ["board"]), board])
    == [["display"]]
}

test "moving a link doesn't hide what the part used to affect" {
  expect functions_reached([chip("1", ["measure"])], [chip("2", ["display"])])
    == [["measure", "display"], ["measure", "display"]]
}

test "a removed part affects what it used to" {
  expect functions_reached([chip("1", ["measure"])], []) == [["measure"], ["measure"], ["measure"]]
}

test "a part whose kind changed counts as both kinds" {
  before = design_of([("guide", part("software", []))])
  after = design_of([("guide", part("label", []))])
  expect trace_changes(before, after, []).map(impact => impact.kinds) == [["software", "label"]]
}

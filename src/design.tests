fn design(parts: Str) -> Design { json.decode_strict<Design>("\{\"parts\": {parts}\}") }

fn housing(attributes: Str) -> Design {
  design(
    "\{\"housing\": \{\"kind\": \"hardware\", \"affects\": [], \"attributes\": {attributes}\}\}"
  )
}

fn changed_attributes(before: Design, after: Design) -> List<Text> {
  changes(before, after).map(change => change.place.attribute)
}

test "added, modified and removed attributes are listed in order, with their values" {
  before = housing(`{"wall_mm": 1.2, "material": "ABS", "finish": "matt"}`)
  after = housing(`{"wall_mm": 1.25, "material": "ABS", "colour": "blue"}`)
  expect changes(before, after).map(change => (change.place.attribute, change.before, change.after))
    == [
      ("colour", none, some(Value.text("blue"))),
      ("finish", some(Value.text("matt")), none),
      ("wall_mm", some(Value.number(1.2)), some(Value.number(1.25))),
    ]
}

test "numbers are compared by value, and texts exactly" {
  expect changes(housing(`{"wall_mm": 1.2}`), housing(`{"wall_mm": 1.20}`)).is_empty()
  expect changes(housing(`{"version": "1.2"}`), housing(`{"version": "1.20"}`)).size == 1
}

test "a number that can't be held exactly is refused, and not rounded" {
  expect housing(`{"wall_mm": 1.0000001}`) fails json.Error { .. }
  expect housing(`{"wall_mm": 1e13}`) fails json.Error { .. }
}

test "a part with no attributes is still noticed when it comes or goes" {
  expect changed_attributes(design("\{\}"), housing("\{\}")) == ["affects", "kind"]
  expect changed_attributes(housing("\{\}"), design("\{\}")) == ["affects", "kind"]
}

test "a part's kind and links are attributes, and the order of links doesn't matter" {
  before = design(`{"chip": {"kind": "software", "affects": ["a", "b"]}}`)
  reordered = design(`{"chip": {"kind": "software", "affects": ["b", "a"]}}`)
  edited = design(`{"chip": {"kind": "label", "affects": ["a"]}}`)
  expect changes(before, reordered).is_empty()
  expect changed_attributes(before, edited) == ["affects", "kind"]
}

test "an attribute can't hide behind a built-in name, or be given twice" {
  expect housing(each(`{"kind": "x"}`, `{"affects": "x"}`, `{"a": 1, "a": 2}`)) fails json.Error {
    ..,
  }
}

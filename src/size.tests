import ./design { Place, Value }

fn change(before: Value?, after: Value?) -> Change {
  Change { place: Place { part: "housing", attribute: "wall_mm" }, before, after }
}

fn SizeRange.holds(self, before: Number, after: Number) -> Bool {
  @fit(change(:number(before), :number(after))) == :inside
}

test "a change of exactly the limit is up to it, and not over it" {
  mild = SizeRange { unit: :percent, up_to: 10 }
  severe = SizeRange { unit: :percent, over: 10 }
  expect mild.holds(1.1, 1.21) and not severe.holds(1.1, 1.21)
  expect mild.holds(1.1, 0.99) and not severe.holds(1.1, 0.99)
  expect severe.holds(1.1, 1.210001) and not mild.holds(1.1, 1.210001)
}

test "a percentage is of the approved value, even a negative one or 0" {
  expect SizeRange { unit: :percent, over: 10 }.holds(100, 111)
  expect SizeRange { unit: :percent, up_to: 10 }.holds(111, 100)
  expect SizeRange { unit: :percent, over: 20, up_to: 25 }.holds(-20, -25)
  expect SizeRange { unit: :percent, over: 1_000_000 }.holds(0, 0.000001)
}

test "an absolute range is in the attribute's own unit, and may go one way" {
  longer = SizeRange { unit: :absolute, over: 3, up_to: 6, direction: :up }
  expect longer.holds(18, 24)
  expect not longer.holds(18, 21) and not longer.holds(18, 25) and not longer.holds(24, 18)
  expect SizeRange { ..longer, direction: :down }.holds(24, 18)
}

test "the largest numbers can be compared" {
  most = Number.units(Int.max_value())
  expect SizeRange { unit: :percent, over: 199, up_to: most }.holds(
    Number.units(Int.min_value()),
    most,
  )
}

test "only a change from one number to another has a size" {
  range = SizeRange { unit: :absolute }
  other: Value? = each(none, some(Value.text("2")))
  expect range.fit(change(:number(1), other)) == :unmeasurable
  expect range.fit(change(other, :number(1))) == :unmeasurable
}

test "a range that is empty or negative is refused" {
  text = each(`{"unit": "percent", "over": 5, "up_to": 5}`, `{"unit": "percent", "over": -1}`)
  expect json.decode_strict<SizeRange>(text) fails json.Error { .. }
}

test "two rows that share a limit cover each change once" (
  unit: Unit,
  limit: Limit,
  before: Number,
  after: Number,
) {
  if limit == 0 or before == after { return }
  expect SizeRange { unit, up_to: limit }.holds(before, after)
    != SizeRange { unit, over: limit }.holds(before, after)
}

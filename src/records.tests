import ./helpers { sample }

fn mistakes_in(records_json: Str) -> List<Text> {
  json.decode_strict<Records>(records_json)
    .mistakes()
    .map(mistake => "{mistake.path}: {mistake.message}")
}

// Returns the mistakes in the sample, after its first `right` is replaced with `wrong`.
fn mistakes_after(right: Str, wrong: Str) -> List<Text> {
  (start, some(rest)) = sample.cut_text(right) else panic("the sample has that text")
  mistakes_in("{start}{wrong}{rest}")
}

expect json.decode_strict<Records>(sample).mistakes().is_empty()

test "a design's mistakes are found" {
  expect mistakes_after(`"kind": "label"`, `"kind": "Label"`)
    == [`designs.A.parts.carton: there is no kind named "Label"`]
  expect mistakes_after(`"font": "serif"`, `"typeface": "serif"`)
    == [`designs.A.parts.carton: there is no attribute named "typeface"`]
  expect mistakes_after(`"font": "serif"`, `"font": ["serif"]`)
    == [`designs.A.parts.carton: "font" must be a number or a text`]
  expect mistakes_after(`["sensor board"]`, `["board"]`)
    == [`designs.A.parts.strip port: there is no function, or part of that version, named "board"`]
  expect mistakes_after(`"carton"`, `"show result"`)
    == ["designs.A.parts.show result: a function has the same name"]
}

test "a test's mistakes are found" {
  expect mistakes_after(`"version": "A"`, `"version": "Z"`)
    == [`tests[0]: there is no version named "Z"`]
  expect mistakes_after(`["EU"]`, `["UK"]`) == [`tests[2]: there is no market named "UK"`]
  expect mistakes_after(`["strip port"]`, `["port"]`)
    == [`tests[2]: there is no function, or part of that version, named "port"`]
}

test "a market's mistakes are found" {
  expect mistakes_after(`"approved": "A"`, `"approved": "Z"`)
    == [`markets.US: there is no version named "Z"`]
  expect mistakes_after(`"Labels"`, `"Hardware"`)
    == ["markets.US.tables[1]: another table has the same name"]
  expect mistakes_after(
    `"kind": "label", "attribute": "font"`,
    `"kind": "lable", "attribute": "fnot"`,
  )
    == [
      `markets.US.tables[1].rows[0]: there is no kind named "lable"`,
      `markets.US.tables[1].rows[0]: there is no attribute named "fnot"`,
    ]
  expect mistakes_after(`"function": "measure glucose"`, `"function": "measure"`)
    == [`markets.US.tables[0].rows[2]: there is no function named "measure"`]
}

test "mistakes are found in every design, and in every market's rows" {
  expect mistakes_in(sample.replace(`"kind": "software"`, `"kind": "code"`)) == [
    `designs.A.parts.display driver: there is no kind named "code"`,
    `designs.B.parts.display driver: there is no kind named "code"`,
    `designs.C.parts.display driver: there is no kind named "code"`,
    `markets.EU.tables[0].rows[2]: there is no kind named "code"`,
  ]
  expect mistakes_after(`{"kind": "hardware", "outcome"`, `{"kind": "hardwear", "outcome"`)
    == [`markets.Japan.tables[0].rows[0]: there is no kind named "hardwear"`]
}

test "a name that is misspelled in any one place is found" {
  name = each("hardware", "label", "material", "wall_mm", "font", "measure glucose", "show result")
  pieces = sample.split_text(json.quote(name)).list()
  expect pieces.size > 2

  // The first mention declares the name.
  for at in 2..pieces.size {
    start = pieces[..at].join(json.quote(name))
    rest = pieces[at..].join(json.quote(name))
    found = mistakes_in("{start}\"typo\"{rest}")
    expect found.size == 1 and found[0].ends_with(`named "typo"`)
  }
}

test "a row may name a built-in attribute" {
  expect mistakes_after(
    `"attribute": "font"`,
    each(`"attribute": "kind"`, `"attribute": "affects"`),
  ).is_empty()
}

test "a misspelled condition is refused, and doesn't leave its row applying to everything" {
  expect mistakes_after(`"attribute": "font"`, `"atribute": "font"`) fails json.Error { .. }
}

test "a part has to say what it affects, and a test what it covers" {
  expect mistakes_after(`"affects": [],`, "") fails json.Error { .. }
  expect mistakes_after(`["strip port"]`, "[]") fails json.Error { .. }
}

// What a ruling settles, and which rulings are refused. Those that lapse are in lapses.tests.

import server/scenarios { run_command }
import ./command { decided, decision_and_due, printed, refusal, with_tool }
import ./meters { device, four_rows, market, meter, notice, on_changes, on_mah, ruling, total }

test "a ruling settles only the very change that it was about" with scenarios {
  designs = [
    meter(),
    meter(mah: 225),
    meter(mah: 225, colour: "grey"),
    meter(mah: 230),
    meter(mah: 225, affects: `["measure", "display"]`),
  ]
  rows = four_rows + `, {"attribute": "affects", "outcome": "document"}`
  eu = market(rows: rows, rulings: [ruling(on_mah, "document")])
  input = device(designs, [eu, market(rows: four_rows)])
  with_tool(() => {
    expect decision_and_due(input, "B") == ("document", "document")
    expect decision_and_due(input, "C") == ("document", "document")
    expect decision_and_due(input, "D") == ("specialist", "specialist")
    expect decision_and_due(input, "E") == ("specialist", "specialist")
    expect decision_and_due(input, "B", position: 1) == ("specialist", "specialist")
  })
}

test "neither a ruling nor a notification avoids an approval" with scenarios {
  eu = market(
    rows: four_rows + `, {"attribute": "wall_mm", "outcome": "specialist"}`,
    rulings: [ruling(`"part": "case", "attribute": "wall_mm"`, "document")],
    notified: notice("B"),
  )
  input = device([meter(), meter(wall_mm: "1.08")], [eu])
  with_tool(() => {
    expect decision_and_due(input, "B") == ("seek_approval", "seek_approval")
  })
}

test "a ruling on a table settles its total while it covers every change" with scenarios {
  rulings = [ruling(on_changes, "document")]
  input = device(
    [meter(), meter(colour: "grey", wall_mm: "1.02"), meter(colour: "grey", wall_mm: "1.04")],
    [market(rows: four_rows, totals: total(2, "specialist"), rulings: rulings)],
  )
  with_tool(() => {
    expect decision_and_due(input, "B") == ("document", "document")
    expect decision_and_due(input, "C") == ("specialist", "specialist")
    expect printed(input, "B").ends_with(
      "  Changes, total of 2 or more (2 changes): ask a specialist\n"
        + "    ruling SR-1: document internally\n"
    )
  })
}

test "rulings that share a reference are each listed, and the strictest wins" with scenarios {
  rulings = [ruling(on_mah, "notify"), ruling(on_mah, "document")]
  input = device([meter(), meter(mah: 225)], [market(rulings: rulings)])
  with_tool(() => {
    expect decided(input, "B") == ("notify", "notify")
    expect printed(input, "B")
      .ends_with("    ruling SR-1: notify\n    ruling SR-1: document internally\n")
  })
}

// Rulings that are refused.

test "a ruling with a mistake is refused, even if it has no effect" with scenarios {
  not_one = ": must name either a part and an attribute, or a table"
  (wrong, message) = each(
    (
      ruling(`"part": "case", "attribute": "colour"`, "document"),
      `: "colour" of "case" is the same in both versions`,
    ),
    (
      ruling(`"part": "lid", "attribute": "mah"`, "document"),
      `: "mah" of "lid" is the same in both versions`,
    ),
    (ruling(`"table": "Labels"`, "document"), `: there is no table named "Labels"`),
    (ruling("{on_changes}, {on_mah}", "document"), not_one),
    (ruling(on_changes + `, "part": "battery"`, "document"), not_one),
    (ruling(on_changes + `, "attribute": "mah"`, "document"), not_one),
    (ruling(`"part": "battery"`, "document"), not_one),
    (ruling(`"attribute": "mah"`, "document"), not_one),
    (ruling(`"table": null`, "document"), not_one),
    (ruling(on_mah, "specialist"), `.outcome: must be document, notify or seek_approval`),
    (ruling(on_mah, "nothing"), `.outcome: must be document, notify or seek_approval`),
    (ruling(on_mah, "document", reference: ""), ".reference: can't be blank"),
    (ruling(on_mah, "document", reference: " "), ".reference: can't be blank"),
    (ruling(on_mah, "document", version: "Z"), `: there is no version named "Z"`),
    (ruling(on_changes, "document").replace(`"A"`, `"Z"`), `: there is no version named "Z"`),
  )
  eu = market(each("A", "B"), four_rows, rulings: [ruling(on_mah, "document"), wrong])
  input = device([meter(), meter(mah: 225)], [eu])
  with_tool(() => {
    expect run_command("- B", input: input) == refusal(["markets.EU.rulings[1]{message}"])
  })
}

test "a ruling on a table is refused if its version reaches no total" with scenarios {
  rulings = [ruling(on_changes, each("seek_approval", "document"))]
  eu = market(totals: each("", total(2, "notify")), rulings: rulings)
  input = device([meter(), meter(mah: 225)], [eu])
  version = each("A", "B")
  with_tool(() => {
    expect run_command("- {version}", input: input)
      == refusal([`markets.EU.rulings[0]: version "B" reaches no total of the table "Changes"`])
  })
}

test "a ruling on a table is accepted if a total is reached, or another version is approved"
    with scenarios {
  designs = [meter(), meter(mah: 225)]
  rulings = [ruling(on_changes, "seek_approval")]
  reached = device(designs, [market(totals: total(1, "notify"), rulings: rulings)])
  since_approved = device(designs, [market("B", rulings: rulings)])
  with_tool(() => {
    expect decided(reached, "B") == ("seek_approval", "seek_approval")
    expect printed(since_approved, "B") == "EU (B -> B): nothing to file\n"
  })
}

test "a total that isn't reached is reported after the rulings' other mistakes" with scenarios {
  rulings = [ruling(on_changes, "notify"), ruling(on_mah, "notify", "Z")]
  input = device([meter(), meter(mah: 225)], [market(rulings: rulings)])
  with_tool(() => {
    expect run_command("- B", input: input) == refusal([
      `markets.EU.rulings[1]: there is no version named "Z"`,
      `markets.EU.rulings[0]: version "B" reaches no total of the table "Changes"`,
    ])
  })
}

// What's due after a notification, and when it has to be corrected or withdrawn.

import json
import server/scenarios { run_command }
import ./command { check, decided, decision_and_due, listed, printed, refusal, with_tool }
import ./meters { device, four_rows, market, meter, notice, on_changes, on_mah, ruling, total }

test "a notified change isn't due again, in that market" with scenarios {
  designs = [meter(), meter(supplier: "S2"), meter(supplier: "S2", colour: "grey")]
  input = device(designs, [market(rows: four_rows, notified: notice("B")), market(rows: four_rows)])
  since_approved = device(designs, [market("B", four_rows, notified: notice("B"))])
  with_tool(() => {
    expect decision_and_due(input, "B") == ("notify", "nothing")
    expect decision_and_due(input, "C") == ("notify", "document")
    expect decision_and_due(input, "B", position: 1) == ("notify", "notify")
    expect decision_and_due(input, "C", position: 1) == ("notify", "notify")
    expect decision_and_due(since_approved, "C") == ("document", "document")
    expect not printed(since_approved, "C").contains("Due now")
  })
}

test "a total is due unless the notification covers every change" with scenarios {
  input = device(
    [meter(), meter(colour: "grey", wall_mm: "1.02"), meter(colour: "grey", wall_mm: "1.04")],
    [market(rows: four_rows, totals: total(2, "notify"), notified: notice("B"))],
  )
  with_tool(() => {
    expect decision_and_due(input, "B") == ("notify", "nothing")
    expect decision_and_due(input, "C") == ("notify", "notify")
    expect listed(input, "C", "changes", "due") == ["nothing", "notify"]
    expect listed(input, "C", "totals", "due") == ["notify"]
    expect printed(input, "C")
      .contains("    Changes, row 3: document internally\n    corrects the notification\n")
  })
}

test "a notification with an unknown version is refused, even if it has no effect" with scenarios {
  wrong = each(notice("Z"), notice("B", from: "Z"))
  input = device([meter(), meter(mah: 225)], [market(each("A", "B"), four_rows, notified: wrong)])
  with_tool(() => {
    expect run_command("- B", input: input)
      == refusal([`markets.EU.notified: there is no version named "Z"`])
  })
}

// Corrections and withdrawals.

fn withdrawn(input: Str, version: Str) -> Text {
  json.encode(check(input, version).at("withdrawn").tree())
}

test "a new value corrects the one that was notified" with scenarios {
  both = [ruling(on_mah, "notify"), ruling(on_mah, "document", "C", "SR-2")]
  input = device(
    [meter(), meter(mah: 225), meter(mah: 222)],
    [market(rows: four_rows, rulings: both, notified: notice("B"))],
  )
  with_tool(() => {
    expect decision_and_due(input, "B") == ("notify", "nothing")
    expect decision_and_due(input, "C") == ("document", "notify")
    expect withdrawn(input, "C") == "[]"
    expect printed(input, "C")
      .ends_with("    ruling SR-2: document internally\n    corrects the notification\n")
  })
}

test "undoing a change that had to be notified is a withdrawal" with scenarios {
  designs = [meter(), meter(supplier: "S2"), meter(), meter(colour: "grey")]
  input = device(designs, [market(rows: four_rows, notified: notice("B"))])
  told_of_colour = device(designs, [market(rows: four_rows, notified: notice("D"))])
  supplier = `[{"part":"battery","attribute":"supplier","told":"S2"}]`
  with_tool(() => {
    expect decision_and_due(input, "D") == ("document", "notify")
    expect listed(input, "D", "changes", "attribute") == ["colour"]
    expect withdrawn(input, "D") == supplier
    expect decision_and_due(input, "A") == ("nothing", "notify")
    expect withdrawn(input, "A") == supplier
    expect decision_and_due(told_of_colour, "A") == ("nothing", "nothing")
    expect withdrawn(told_of_colour, "A") == "[]"
  })
}

test "a removal that's withdrawn has no told value" with scenarios {
  designs = [meter(), meter().replace(`"supplier": "S1", `, "")]
  input = device(designs, [market(rows: four_rows, notified: notice("B"))])
  with_tool(() => {
    expect withdrawn(input, "A") == `[{"part":"battery","attribute":"supplier"}]`
    expect printed(input, "A")
      .ends_with("  Withdrawn, so notify:\n    battery, supplier: (none) -> \"S1\"\n")
  })
}

test "a market can be told that it's back at its approved version" with scenarios {
  input = device([meter(), meter(supplier: "S2")], [market(rows: four_rows, notified: notice("A"))])
  with_tool(() => {
    expect printed(input, "A")
      == "EU (A -> A): nothing to file\n  Due now, after notifying A: nothing to file\n"
    expect decision_and_due(input, "B") == ("notify", "notify")
  })
}

const withdrawal_report = `
  EU (A -> C): notify
    Due now, after notifying B: notify
    battery, mah: 220 -> 225
      affects measure
      no row fits this change to a hardware part that affects measure: ask a specialist
      ruling SR-1: notify
      already notified
    case, colour: "white" -> "grey"
      Changes, row 2: document internally
    Withdrawn, so notify:
      battery, supplier: "S2" -> "S1"
  `

test "the text shows what's notified, what's new and what's withdrawn" with scenarios {
  input = device(
    [meter(), meter(supplier: "S2", mah: 225), meter(mah: 225, colour: "grey")],
    [market(rows: four_rows, rulings: [ruling(on_mah, "notify")], notified: notice("B"))],
  )
  with_tool(() => { expect printed(input, "C") == "{withdrawal_report}\n" })
}

fn told_of_total(outcome: Str, rulings: [Text] = []) -> Text {
  designs = [
    meter(),
    meter(mah: 225, colour: "grey"),
    meter(mah: 225),
    meter(mah: 226, colour: "grey"),
  ]
  device(designs, [market(totals: total(2, outcome), rulings: rulings, notified: notice("B"))])
}

// Returns what's due, and the attributes that are withdrawn.
fn due_and_withdrawn(input: Str, version: Str) -> (Text, Text) {
  (
    check(input, version).at("due").text(),
    listed(input, version, "withdrawn", "attribute").join(" "),
  )
}

const corrected_total_report = `
  EU (A -> D): notify
    Due now, after notifying B: notify
    battery, mah: 220 -> 226
      affects measure
      Changes, row 1: document internally
      corrects the notification
    case, colour: "white" -> "grey"
      Changes, row 1: document internally
      already notified
    Changes, total of 2 or more (2 changes): notify
  `

test "the changes of a notified total have to be corrected or withdrawn" with scenarios {
  input = told_of_total("notify")
  with_tool(() => {
    expect due_and_withdrawn(input, "B") == ("nothing", "")
    expect decided(input, "A") == ("nothing", "nothing")
    expect due_and_withdrawn(input, "A") == ("notify", "mah colour")
    expect decided(input, "C") == ("document", "document")
    expect due_and_withdrawn(input, "C") == ("notify", "colour")
    expect listed(input, "C", "changes", "due") == ["nothing"]
    expect printed(input, "D") == "{corrected_total_report}\n"
    expect listed(input, "D", "changes", "due") == ["notify", "nothing"]
    expect listed(input, "D", "totals", "due") == ["notify"]
  })
}

test "nothing is withdrawn if the total, with rulings, was only to be documented" with scenarios {
  settled = told_of_total("specialist", [ruling(on_changes, "document")])
  raised = told_of_total("document", [ruling(on_changes, "notify")])
  with_tool(() => {
    expect due_and_withdrawn(told_of_total("document"), "A") == ("nothing", "")
    expect due_and_withdrawn(settled, "A") == ("nothing", "")
    expect due_and_withdrawn(told_of_total("specialist"), "A") == ("notify", "mah colour")
    expect due_and_withdrawn(raised, "A") == ("notify", "mah colour")
  })
}

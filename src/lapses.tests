// When a ruling to notify or seek approval lapses, and sends its change or total to a specialist.

import server/scenarios
import ./command { check, decided, listed, printed, with_tool }
import ./meters {
  device, document_all, market, meter, notice, on_changes, on_mah, ruling, total,
  with_battery_renamed, with_part,
}

// Returns the references that have lapsed on each change, and then on each total.
fn lapsed(input: Str, version: Str) -> List<Text> {
  entry = check(input, version)
  ["changes", "totals"].flat_map(
    list => entry.at(list)
      .items()
      .map(item => item.at("lapsed_rulings").items().map(reference => reference.text()).join(" "))
  )
}

const lapse_report = `
  EU (A -> C): ask a specialist, and at least document internally
    battery, mah: 220 -> 226
      affects measure
      Changes, row 1: document internally
      ruling SR-1 (seek approval) has lapsed: ask a specialist
  `

test "a strict ruling lapses when the value moves again" with scenarios {
  designs = [meter(), meter(mah: 225), meter(mah: 226)]
  strict = ruling(on_mah, "seek_approval")
  input = device(designs, [market(rulings: [strict])])
  again = device(designs, [market(rulings: [strict, ruling(on_mah, "document", "C", "SR-2")])])
  strict_row = device(designs, [market(rows: `{"outcome": "seek_approval"}`, rulings: [strict])])
  with_tool(() => {
    expect printed(input, "C") == "{lapse_report}\n"
    expect check(input, "C").at("changes").item(0).at("rulings").json() == "[]"
    expect lapsed(input, "C") == ["SR-1"]
    expect decided(input, "B") == ("seek_approval", "seek_approval") and lapsed(input, "B") == [""]
    expect decided(again, "C") == ("document", "document") and lapsed(again, "C") == [""]
    expect decided(strict_row, "C") == ("seek_approval", "seek_approval")
    expect lapsed(strict_row, "C") == [""]
  })
}

test "a strict ruling outlasts an approval that leaves its attribute alone" with scenarios {
  designs = [
    meter(),
    meter(colour: "grey"),
    meter(mah: 225, colour: "grey"),
    meter(mah: 230, colour: "grey"),
  ]
  rulings = [ruling(on_mah, "seek_approval", "C")]
  unrelated = device(designs, [market("B", rulings: rulings)])
  granted = device(designs, [market("C", rulings: rulings)])
  with_tool(() => {
    for version in ["C", "D"] {
      expect decided(unrelated, version) == ("specialist", "document")
      expect lapsed(unrelated, version) == ["SR-1"]
    }

    expect decided(granted, "D") == ("document", "document") and lapsed(granted, "D") == [""]
  })
}

fn through_board(mah: Int, affects: Str = `["measure"]`) -> Text {
  with_part(meter(mah: mah, affects: `["board"]`), "board", "hardware", affects)
}

test "a strict ruling lapses when its change affects one more function" with scenarios {
  designs = [through_board(220), through_board(225), through_board(225, `["measure", "display"]`)]
  input = device(designs, [market(rulings: [ruling(on_mah, "seek_approval")])])
  with_tool(() => {
    expect decided(input, "C") == ("specialist", "document")
    expect listed(input, "C", "changes", "part") == ["battery", "board"]
    expect listed(input, "C", "changes", "decision") == ["specialist", "document"]
    expect lapsed(input, "C") == ["SR-1", ""]
  })
}

test "a strict ruling lapses when its total gains a change" with scenarios {
  designs = [
    meter(),
    meter(supplier: "S2", mah: 225),
    meter(supplier: "S2", mah: 225, colour: "grey"),
    meter(colour: "grey", wall_mm: "1.02"),
  ]
  totals = total(2, "notify")
  rulings = [ruling(on_changes, "seek_approval")]
  input = device(designs, [market(totals: totals, rulings: rulings)])
  told = device(designs, [market(totals: totals, rulings: rulings, notified: notice("C"))])
  with_tool(() => {
    expect decided(input, "B") == ("seek_approval", "seek_approval")
    expect decided(input, "C") == ("specialist", "notify")
    expect listed(input, "C", "changes", "decision") == ["document", "document", "document"]
    expect lapsed(input, "C") == ["", "", "", "SR-1"]
    expect check(told, "C").at("due").text() == "specialist"
    expect decided(input, "D") == ("notify", "notify") and lapsed(input, "D") == ["", "", ""]
  })
}

test "each total is weighed by itself, and lapsed rulings keep the records' order" with scenarios {
  rulings = [
    ruling(on_changes, "notify", reference: "SR-3"),
    ruling(on_changes, "document", reference: "SR-2"),
    ruling(on_changes, "seek_approval"),
  ]
  totals = ["specialist", "notify", "seek_approval"].map(outcome => total(1, outcome)).join(", ")
  designs = [meter(), meter(mah: 225), meter(mah: 226)]
  input = device(designs, [market(totals: totals, rulings: rulings)])
  with_tool(() => {
    expect lapsed(input, "C") == ["", "SR-3 SR-1", "SR-1", ""]
    expect listed(input, "C", "totals", "decision") == ["specialist", "specialist", "seek_approval"]
  })
}

test "a ruling lapses even if another change already needs approval" with scenarios {
  rows = document_all + `, {"attribute": "supplier", "outcome": "seek_approval"}`
  input = device(
    [meter(), meter(mah: 225), meter(supplier: "S2", mah: 226)],
    [market(rows: rows, rulings: [ruling(on_mah, "seek_approval")])],
  )
  with_tool(() => {
    expect decided(input, "C") == ("specialist", "seek_approval")
    expect listed(input, "C", "changes", "attribute") == ["mah", "supplier"]
    expect listed(input, "C", "changes", "decision") == ["specialist", "seek_approval"]
    expect lapsed(input, "C") == ["SR-1", ""]
  })
}

const corrected_lapse_report = `
  EU (A -> C): ask a specialist, and at least document internally
    Due now, after notifying B: ask a specialist, and at least notify
    battery, mah: 220 -> 226
      affects measure
      Changes, row 1: document internally
      ruling SR-1 (notify) has lapsed: ask a specialist
      corrects the notification
  `

test "a change whose ruling has lapsed still corrects the notification" with scenarios {
  input = device(
    [meter(), meter(mah: 225), meter(mah: 226)],
    [market(rulings: [ruling(on_mah, "notify")], notified: notice("B"))],
  )
  with_tool(() => { expect printed(input, "C") == "{corrected_lapse_report}\n" })
}

test "when a part is renamed, its ruling lapses on the removal of the old name" with scenarios {
  input = device(
    [meter(), meter(mah: 225), with_battery_renamed(meter(mah: 225))],
    [market(rulings: [ruling(on_mah, "seek_approval")])],
  )
  with_tool(() => {
    expect decided(input, "C") == ("specialist", "document")
    expect printed(input, "C").contains("  battery, mah: 220 -> (none)\n")
    expect listed(input, "C", "changes", "part")[2] == "battery"
    expect listed(input, "C", "changes", "attribute")[2] == "mah"
    expect lapsed(input, "C") == ["", "", "SR-1", "", "", "", "", ""]
    expect listed(input, "C", "changes", "decision")
      == List.filled_by(8, at => Text(if at == 2 { "specialist" } else { "document" }))
  })
}

// Equal numbers that are written in different ways.

import random { Rng }
import server/scenarios { CommandResult, run_command }
import ./command { decided, listed, printed, refusal, with_tool }
import ./meters { device, market, meter }

test "equal numbers that are written with different decimal places are refused" with scenarios {
  (designs, message) = each(
    (
      [meter(), meter(version: "2.10")],
      `designs.B.parts.lcd: "version" of "lcd" is 2.1 in "A" and 2.10 in "B"`,
    ),
    (
      [meter(wall_mm: "1.5"), meter(wall_mm: "1.50")],
      `designs.B.parts.case: "wall_mm" of "case" is 1.5 in "A" and 1.50 in "B"`,
    ),
  )
  arguments = each("A", "B", "B --json")
  with_tool(() => {
    expect run_command("- {arguments}", input: device(designs))
      == refusal(["{message}: write them alike, or in quotes"])
  })
}

test "texts, and whole numbers, may be written in any way" with scenarios {
  quoted = device([meter(version: `"2.1"`), meter(version: `"2.10"`)])
  whole = device([meter(), meter(version: " 2.1\n ", wall_mm: "1.00")])
  with_tool(() => {
    expect decided(quoted, "B") == ("document", "document")
    expect listed(quoted, "B", "changes", "attribute") == ["version"]
    expect printed(whole, "B") == "EU (A -> B): nothing to file\n"
  })
}

test "numbers are compared only within an attribute, and beside any other mistake" with scenarios {
  apart = device([meter(version: "1.5"), meter(version: "1.5", wall_mm: "1.50")])
  both = device([meter(), meter(version: "2.9"), meter(version: "2.10")], [market("Z")])
  with_tool(() => {
    expect decided(apart, "B") == ("document", "document")
    expect run_command("- B", input: both) == refusal([
      `markets.EU: there is no version named "Z"`,
      `designs.C.parts.lcd: "version" of "lcd" is 2.1 in "A" and 2.10 in "C": write them alike, or in quotes`,
    ])
  })
}

test "each version is compared with the first to have that value" with scenarios {
  input = device(["2.1", "2.10", "2.100", "2.1"].map(version => meter(version: version)))
  with_tool(() => {
    expect run_command("- A", input: input) == refusal([
      `designs.B.parts.lcd: "version" of "lcd" is 2.1 in "A" and 2.10 in "B": write them alike, or in quotes`,
      `designs.C.parts.lcd: "version" of "lcd" is 2.1 in "A" and 2.100 in "C": write them alike, or in quotes`,
    ])
  })
}

test "2.9 to 2.10 is shown and measured as a fall to 2.1" with scenarios {
  on_a_fall = `
    {"attribute": "version", "size": {"unit": "absolute", "direction": "down"}, "outcome": "notify"}
    `
  input = device([meter(version: "2.9"), meter(version: "2.10")], [market(rows: on_a_fall)])
  with_tool(() => {
    expect decided(input, "B") == ("notify", "notify")
    expect printed(input, "B").contains("  lcd, version: 2.9 -> 2.1\n")
  })
}

// A number, and one way to write it with that many decimal places.
data Written { hundredths: Int, places: Int, text: Text }

fn random_number(edit rng: Rng) -> Written {
  hundredths = [210, 210, 211, 200, -210][rng.below(5)]
  needed = if hundredths % 100 == 0 { 0 } else if hundredths % 10 == 0 { 1 } else { 2 }
  places = needed + [0, 0, 0, 0, 1, 7][rng.below(6)]
  digits = "{hundredths.abs() * 10.pow(places) / 100}"
  unsigned = match rng.below(4) {
    0 => "{digits}e-{places}"
    1 => "0.{digits}E+1"
    else => "{digits[..1]}.{digits[1..]}".trim_suffix(".")
  }

  Written { hundredths, places, text: if hundredths < 0 { "-{unsigned}" } else { unsigned } }
}

fn could_hide_a_release(numbers: [Written]) -> Bool {
  numbers.any(
    one => one.hundredths % 100 != 0
      and numbers.any(other => one.hundredths == other.hundredths and one.places != other.places)
  )
}

test "records are refused exactly when the way that a number is written could hide a release" (
  seed: u32,
) with scenarios {
  var rng = random.new(seed)
  versions = List.filled_by(4, _ => random_number(edit rng))
  walls = List.filled_by(4, _ => random_number(edit rng))
  designs = List.filled_by(4, at => meter(version: versions[at].text, wall_mm: walls[at].text))
  with_tool(() => {
    ended = run_command("- B", input: device(designs))
    expect ended.stderr.contains(`"version" of "lcd"`) == could_hide_a_release(versions)
    expect ended.stderr.contains(`"wall_mm" of "case"`) == could_hide_a_release(walls)
    if could_hide_a_release(versions) or could_hide_a_release(walls) {
      expect ended is CommandResult { exit_code: 1, stdout: "", .. }
    } else {
      expect ended is CommandResult { exit_code: 0, stderr: "", .. }
    }
  })
}

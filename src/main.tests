// The command's arguments, input, reports and exit codes.

import server/scenarios { CommandResult, run_command }
import ./command { with_tool }
import ./design
import ./devices { random_records }
import ./helpers { sample }

const sample_report: Str = embed "../examples/meter-C.txt"

test "the sample's report, from a file or from standard input" with scenarios {
  with_tool(() => {
    expect run_command("meter.json C") == CommandResult { stdout: sample_report }
    expect run_command("- C", input: sample) == CommandResult { stdout: sample_report }
    expect run_command("meter.json A").stdout.starts_with("US (A -> A): nothing to file\n\nEU")
  })
}

test "the command reads any device's records, and prints the library's answer" (seed: u32)
    with scenarios {
  supplied = random_records(seed)
  assessments = Dossier(supplied).assess("D")
  with_tool(() => {
    expect run_command("- D", input: json.encode(supplied))
      == CommandResult { stdout: report.text(assessments, "D") }
    expect run_command("- D --json", input: json.encode(supplied))
      == CommandResult { stdout: json_report.text(assessments, "D") }
  })
}

test "a value is shown exactly as it is, in both reports" with scenarios {
  value = each("100", "0", "-0.000001", "9223372036854.775807", `"1.080"`, `"a \"b\"\n"`, `""`)
  edited = sample.replace("1.08", value)
  with_tool(() => {
    expect run_command("- C", input: edited).stdout
      .contains("  strip port, wall_mm: 1 -> {value}\n")

    written = json.parse(run_command("- C --json", input: edited).stdout)
    shown = written.at("markets").item(0).at("changes").item(1).at("after").json()
    expect json.decode_strict<design.Value>(shown) == json.decode_strict<design.Value>(value)
  })
}

test "texts that differ only in a direction mark are told apart" with scenarios {
  edited = sample.replace(`"serif"`, `"5 mg\u200e"`).replace(`"sans"`, `"5 mg\u200f"`)
  with_tool(() => {
    expect run_command("- C", input: edited).stdout.lines()[1]
      == `  carton, font: "5 mg\u200e" -> "5 mg\u200f"`
  })
}

test "added attributes, links, gaps and sizes that can't be measured are explained" with scenarios {
  edited = sample.replace(
    `["sensor board"], "attributes": {"material": "ABS", "wall_mm": 1.08}`,
    `["show result", "sensor board"], "attributes": {"material": "ABS", "wall_mm": "1", "font": "x"}`,
  )
  with_tool(() => {
    lines = run_command("- C", input: edited).stdout.lines().map(line => Text(line.trim()))
    expect lines[0] == "US (A -> C): ask a specialist, and at least document internally"
    expect lines.has("strip port, affects: [sensor board] -> [sensor board, show result]")
    expect lines.has(`strip port, font: (none) -> "x"`)
    expect lines.has("Hardware, row 2 needs two numbers: ask a specialist")
    expect lines.has(
      "no row fits this change to a hardware part that affects show result: ask a specialist"
    )
  })
}

test "a name can't forge a line of the report" with scenarios {
  forged = sample.replace(`"carton"`, `"carton\nChina (A -> C): nothing to file"`)
  with_tool(() => {
    expect run_command("- C", input: forged).stdout.lines().size == sample_report.lines().size
  })
}

test "bad input prints each mistake and no decision" with scenarios {
  with_tool(() => {
    expect run_command("meter.json Z")
      == CommandResult { exit_code: 1, stderr: "filing-check: there is no version named \"Z\"\n" }
    expect run_command("- C", input: sample.replace(`"approved": "B"`, `"approved": "b"`))
      == CommandResult {
        exit_code: 1,
        stderr: "filing-check: markets.EU: there is no version named \"b\"\n"
          + "filing-check: markets.Japan: there is no version named \"b\"\n",
      }

    expect run_command("- C", input: sample.first_bytes(500))
      is CommandResult { exit_code: 1, stdout: "", .. }
  })
}

test "a field that is misspelled or given twice is refused, and not dropped" with scenarios {
  (right, wrong) = each(
    (`"totals"`, `"total"`),
    (`"tests"`, `"test"`),
    (`"over"`, `"above"`),
    (`"Japan"`, `"US"`),
    (`"B": {`, `"A": {`),
    (`"carton": {`, `"strip port": {`),
    (`"outcome": "seek_approval"`, `"outcome": "seek_approval", "outcome": "document"`),
  )
  with_tool(() => {
    ended = run_command("- C", input: sample.replace(right, wrong))
    expect ended is CommandResult { exit_code: 1, stdout: "", .. }
    expect ended.stderr.contains("isn't allowed here") or ended.stderr.contains("appears twice")
  })
}

test "an error in the JSON names its version, part or market, even in a file of one line"
    with scenarios {
  (right, wrong, message) = each(
    (
      "1.08",
      "1.0800001",
      "designs.C.parts.strip port.attributes.wall_mm: must have at most 6 digits after the point",
    ),
    (`"sans"`, `"\ud800"`, "designs.C.parts.carton.attributes.font: has half of a surrogate pair"),
    (
      `"at_least": 2`,
      `"at_least": 0`,
      "markets.EU.tables[0].totals[0].at_least: must be at least 1",
    ),
    (`"Japan"`, `"EU"`, "markets.EU: appears twice"),
    (sample, "", "must be JSON, but is empty"),
  )
  edited = sample.replace(right, wrong).replace("\n", each("\n", " "))
  with_tool(() => {
    expect run_command("- C", input: edited)
      == CommandResult { exit_code: 1, stderr: "filing-check: {message}\n" }
  })
}

test "a missing file or argument exits with 2" with scenarios {
  with_tool(() => {
    expect run_command("x C")
      == CommandResult { exit_code: 2, stderr: "filing-check: \"x\": no such file or folder\n" }
    expect run_command("meter.json").exit_code == 2
  })
}

test "the JSON report has the same answers" with scenarios {
  with_tool(() => {
    written = json.parse(run_command("meter.json C --json").stdout)
    expect written.at("proposed").text() == "C"
    expect written.at("markets").item(0).at("decision").text() == "seek_approval"
    expect json.equals(written.at("markets").item(1).at("totals").json(), eu_totals_in_json)
    expect json.equals(written.at("markets").item(2).json(), japan_in_json)
  })
}

const eu_totals_in_json = `
  [{"table": "Changes", "changes": 2, "total": {"at_least": 2, "outcome": "notify"},
    "decision": "notify", "due": "notify", "rulings": [], "lapsed_rulings": []}]
  `

const japan_in_json = `
  {
    "market": "Japan", "approved": "B", "decision": "specialist", "at_least": "notify",
    "due": "specialist", "due_at_least": "notify",
    "changes": [
      {"part": "carton", "attribute": "font", "before": "serif", "after": "sans", "functions": [],
        "decision": "specialist", "at_least": "nothing", "due": "specialist",
        "reasons": ["no row fits this change to a label part: ask a specialist"], "rulings": [],
        "lapsed_rulings": []},
      {"part": "strip port", "attribute": "wall_mm", "before": 1.040000, "after": 1.080000,
        "functions": ["measure glucose"], "decision": "notify", "at_least": "notify", "due": "notify",
        "reasons": ["Hardware, row 1: notify"], "rulings": [], "lapsed_rulings": []}
    ],
    "totals": [],
    "withdrawn": [],
    "stale_tests": [{"name": "Accuracy study", "version": "A", "changed_parts": ["strip port"]}]
  }
  `

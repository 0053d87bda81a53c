# Device Change Filing Check

Decides which markets must approve or be told about a change to a medical device. It compares the
proposed design with the one that each market last approved, so small changes add up. For each market
it answers **document internally**, **notify** or **seek approval**, or sends the change to a
**specialist**. It lists each changed attribute, the functions that it affects and the rows that
decided it, and the completed tests that no longer apply.

It has no regulations of its own, and the tables in examples/ are made up.

## The command

    stet build
    tmp/main examples/meter.json C
    tmp/main examples/meter.json C --json

In the sample, a wall grew by 4% in version B, and by about as much again in C. The EU approved B,
but the US last approved A, so it sees 8%. The [whole report](examples/meter-C.txt) begins:

    US (A -> C): seek approval
      carton, font: "serif" -> "sans"
        Labels, row 1: document internally
      strip port, wall_mm: 1 -> 1.08
        affects measure glucose
        Hardware, row 2: seek approval
      Tests that no longer apply:
        Accuracy study, run on A (changed since: strip port)

In JSON, `decision` is `nothing`, `document`, `notify`, `seek_approval` or `specialist`, and
`at_least` is the filing that's due whatever a specialist finds.

Give `-` as the file to read standard input. The exit code is 0 for a report, whatever it decides, 1
for a mistake in the records or an unknown version, 2 for bad arguments or a file that can't be read,
and 3 if the report couldn't be written.

## The records

They're one JSON file, like [examples/meter.json](examples/meter.json).

| Field | What it holds |
|-|-|
| `kinds`, `attributes`, `functions` | The names that designs, tests and rows may use. Any other is refused as a misspelling. |
| `designs` | Each version's `parts`. A part has a `kind`, the parts and functions that it directly `affects`, and optionally `attributes`, which are numbers or texts. |
| `tests` | Optional. Each has a `name`, the `version` that it ran on, the functions or parts that it `covers`, and the `markets` that rely on it, if not all do. |
| `markets` | Each market's `approved` version and its `tables`. A table has a `name`, `rows`, and optionally `totals`. |

A row has an `outcome`, which is `document`, `notify`, `seek_approval` or `specialist`, and any of
these conditions.

| Condition | It holds if |
|-|-|
| `kind` | the changed part is of this kind |
| `attribute` | this attribute changed. A part's `kind` and `affects` count as attributes too. |
| `function` | the part affects this function, directly or through other parts |
| `action` | the attribute was `added`, `removed` or `modified` |
| `size` | the number has moved from its approved value by more than `over` and at most `up_to`. The `unit` is `percent` or `absolute`, and a `direction` is `up` or `down`. Only `unit` is required. |

Every row whose conditions all hold counts, and the strictest wins. A change is classified only if
each function that it affects has such a row. A row that names no function does for them all.

A total, such as `{"at_least": 2, "outcome": "notify"}`, applies once that many changed attributes
fall under the table's rows. NOTES.md has the finer rules.

## The library

It's the modules in src/, and src/dossier.stet is the way in. It reads no files and prints nothing.
Decode the `Records` from JSON, or build them in code.

```stet
import json
import ./dossier { Dossier }
import ./records { Records }

fn markets_to_hold(records_json: Str, version: Str) -> List<Text> {
  dossier = Dossier(json.decode_strict<Records>(records_json))
  dossier.assess(version).filter_map(assessment => match assessment.review.decision {
    :settled(:seek_approval) | :specialist(_) => assessment.market
    :settled(_) => none
  })
}
```

## What's proved, and what's tested

These are proved for every assessment that the library returns.

- Each market gets one assessment, made from its own tables and its own approved version.
- Given those and the proposed design, the decision is the same whatever versions lie between. So the
  last of several steps is asked for the same filing as the combined change, unless the market has
  approved one of the steps.
- Each changed attribute is listed exactly once per market, with its two values, and no other is.
- A change is followed to every function that it affects.
- A change that no row classifies goes to a specialist, and a changed design never gets "nothing to
  file".
- A decision is at least as strict as every row and total that applies, and asks for nothing that
  the tables or their gaps don't call for. Sizes are compared exactly.
- A test is listed in the markets that rely on it if anything that it depends on has changed.

These are only tested, by examples, and most also against a slow model on random devices: that no
function, kind or test is listed needlessly; which parts are blamed for a stale test; the row numbers
that are cited; the small definitions that the proofs share with the code (looking up an attribute,
the order of the filings, and which markets use a test); reading the JSON and finding its mistakes;
and the text and JSON reports. That every approved or tested version exists is checked at run time.

A test also runs the command on 5,000 parts in 5 versions and 20 markets, which takes under two
seconds.

# Device Change Filing Check

This program tells a maker of medical devices which markets must approve a change to a design, or be
told about it. It's a library, with a small command that drives it.

You give it each version of the design, the tests that you've completed, and each market's approved
version and decision tables. It compares a proposed version with the one that each market last
approved, so small changes add up. For each market it answers **document internally**, **notify** or
**seek approval**, or it sends the change to a **specialist**. It also lists the tests that no longer
apply.

It has no regulations of its own, and the tables in examples/ are made up. Before you rely on it, read
[what to watch for](#what-to-watch-for).

## Checking a version

From this folder, build the command, and check version C of the sample glucose meter.

    stet build
    tmp/main examples/meter.json C

It prints this report.

    US (A -> C): seek approval
      carton, font: "serif" -> "sans"
        Labels, row 1: document internally
      strip port, wall_mm: 1 -> 1.08
        affects measure glucose
        Hardware, row 2: seek approval
      Tests that no longer apply:
        Accuracy study, run on A (changed since: strip port)

    EU (B -> C): notify
      carton, font: "serif" -> "sans"
        Changes, row 4: document internally
      strip port, wall_mm: 1.04 -> 1.08
        affects measure glucose
        Changes, row 1: document internally
      Changes, total of 2 or more (2 changes): notify
      Tests that no longer apply:
        Accuracy study, run on A (changed since: strip port)
        Drop test, run on B (changed since: strip port)

    Japan (B -> C): ask a specialist, and at least notify
      carton, font: "serif" -> "sans"
        no row fits this change to a label part: ask a specialist
      strip port, wall_mm: 1.04 -> 1.08
        affects measure glucose
        Hardware, row 1: notify
      Tests that no longer apply:
        Accuracy study, run on A (changed since: strip port)

Each market's first line gives its decision. Under that come the changed attributes, the functions that
each one affects, and the rows that decided it.

In the sample, a wall grew by 4% in version B, and by about as much again in C. The US last approved A,
so it sees 8%, and has to approve that. The EU approved B, and sees two small changes, which together
have to be notified. Japan's table has no row for a label, so that change goes to a specialist.

Add `--json` to get [a report for another program](#the-json-report), and give `-` as the file to read
standard input.

The exit code is 0 for a report, whatever it decides. It's 1 for a mistake in the records or an unknown
version, and 2 for bad arguments or a file that can't be read. It's 3 if the report couldn't be written
in full, even if that's because its reader stopped early.

## Writing the records

The records are one JSON file, like [examples/meter.json](examples/meter.json).

| Field | What it holds |
|-|-|
| `kinds`, `attributes`, `functions` | The names that designs, tests and rows may use. Any other is refused as a misspelling. |
| `designs` | Each version's `parts`. A part has a `kind`, the parts and functions that it directly `affects`, and optionally `attributes`, which are numbers or texts. |
| `tests` | Optional. Each has a `name`, the `version` that it ran on, the functions or parts that it `covers`, and the `markets` that rely on it, if not all do. A rerun has the same name as an earlier test. |
| `markets` | Each market's `approved` version and its `tables`, and optionally `notified` and `rulings`. A table has a `name`, `rows`, and optionally `totals`. |

A row has an `outcome`, which is `document`, `notify`, `seek_approval` or `specialist`, and any of
these conditions.

| Condition | It holds if |
|-|-|
| `kind` | the changed part is of this kind |
| `attribute` | this attribute changed. A part's `kind` and `affects` count as attributes too. |
| `function` | the part affects this function, directly or through other parts |
| `action` | the attribute was `added`, `removed` or `modified` |
| `size` | the number has moved from its approved value by more than `over` and at most `up_to`. The `unit` is `percent` or `absolute`, and a `direction` is `up` or `down`. Only `unit` is required. |

Every row whose conditions all hold counts, and the strictest wins. A change is classified only if
each function that it affects has such a row. A row that names no function counts for them all. A change
that isn't classified goes to a specialist.

A total, such as `{"at_least": 2, "outcome": "notify"}`, applies once that many changed attributes
fall under the table's rows.

## Recording a notification or a ruling

Once you've notified a market, or a specialist has ruled on a change, add that to the market's records.
The report then says what's still due. In [examples/notified.json](examples/notified.json), the EU was
told of B while A was approved. No row fits the battery's new capacity, so a specialist has ruled on it.

```json
{
  "kinds": ["hardware"],
  "attributes": ["supplier", "mah"],
  "functions": ["measure"],
  "designs": {
    "A": {"parts": {"battery": {"kind": "hardware", "affects": ["measure"],
      "attributes": {"supplier": "S1", "mah": 220}}}},
    "B": {"parts": {"battery": {"kind": "hardware", "affects": ["measure"],
      "attributes": {"supplier": "S2", "mah": 225}}}}
  },
  "markets": {
    "EU": {
      "approved": "A",
      "tables": [{"name": "Changes", "rows": [{"attribute": "supplier", "outcome": "notify"}]}],
      "notified": {"from": "A", "version": "B"},
      "rulings": [{"from": "A", "version": "B", "reference": "SR-1", "outcome": "document",
        "part": "battery", "attribute": "mah"}]
    }
  }
}
```

Check version B.

    tmp/main examples/notified.json B

The decision is still to notify, but the report shows that nothing is left to do.

    EU (A -> B): notify
      Due now, after notifying B: nothing to file
      battery, mah: 220 -> 225
        affects measure
        no row fits this change to a hardware part that affects measure: ask a specialist
        ruling SR-1: document internally
        already notified
      battery, supplier: "S1" -> "S2"
        affects measure
        Changes, row 1: notify
        already notified

A market has one `notified`, which is its latest. A ruling's `outcome` is `document`, `notify` or
`seek_approval`. To rule on a table's totals, give `table` in place of `part` and `attribute`. When a
market approves a version, change its `approved`.

## Recording a rerun

When you run a test again, keep the old run, and add the new one further down `tests`. Give it exactly
the same name, and the version that it ran on. For example, add this to the end of the sample's `tests`.

    {"name": "Accuracy study", "version": "C", "covers": ["measure glucose"]}

The run on A is then *replaced*, and is left out of both reports. The rerun is judged like any other
test, so it's listed if something that it depends on differs from C. It alters no decision, and nothing
that's due.

## Using the library

Add it to your own project with `stet add FOLDER maker/filing_check`, where FOLDER is this one and
`maker` is any scope. [filing_check.stet](filing_check.stet) lists what you can import. It reads no
files and prints nothing. `Dossier.from_json` makes every check that the command does. You can also
decode or build the `Records` yourself, and call `Dossier(records)`. That makes every check but one:
**it can't tell 2.1 from 2.10**, since `Records` keep only a number's value.

```stet
import maker/filing_check { Dossier }

fn markets_to_hold(records_json: Str, version: Str) -> List<Text> {
  dossier = Dossier.from_json(records_json)
  dossier.assess(version).filter_map(assessment => match assessment.review.decision {
    :settled(:seek_approval) | :specialist(_) => assessment.market
    :settled(_) => none
  })
}
```

## What to watch for

The program gives no warning of most of these.

- **A renamed part counts as one removed and one added.** So it escapes the rows for `modified`, and
  their sizes, however much its attributes have changed. The same goes for a renamed attribute.
- **Don't edit a version once a notification, ruling or test names it.** They would vouch for the new
  values. Add a new version instead.
- **A row that fits every change hides gaps.** A change that falls in a hole between the size rows, or
  whose part's link to a function was forgotten, gets that row's outcome and doesn't go to a specialist.
- **A ruling goes by names.** It doesn't follow a part, attribute or table that's renamed.
- **Write a software version in quotes.** As a number, 2.10 is the same as 2.1, and
  [the check for that](#numbers) has limits.
- **Renaming thousands of parts is slow.** Renaming 5,000 tested parts at once, in 20 markets, takes
  about 15 seconds.

## The rules in detail

You need these only when an answer surprises you. [NOTES.md](NOTES.md) has the rules that must always
hold, and a few finer ones.

### What a notification or ruling covers

A notification or ruling applies while its `from` is the approved version, and only to the changes that
it *covers*. Those are the ones that its own version has too, with the same new value, kinds and
affected functions. It covers a total if it covers every change that the total counts.

- A ruling takes the place of "ask a specialist". It can raise the filing, and never lowers it.
- While its `from` is the approved version, a ruling on a table is refused unless its `version` reaches
  a total of that table.
- A notification alters no decision. But what it covers is no longer due, if the decision on that is
  to document or notify.
- If the market was told of a change that needed more than documenting, by itself or in a total that
  counted it, and the value is now another, at least "notify" is due. If it's back at the approved
  value, it's listed as withdrawn.

### When a ruling lapses

A ruling of `notify` or `seek_approval` has *lapsed* on the change that it names, or on a reached
total of its table, when all of these hold:

- No ruling applies to that change or total.
- The attribute differs between the ruling's `from` and `version`, and the approved version has
  `from`'s value. For a total, that's so of some attribute that it counts.
- The ruling is stricter than the filing that the change or total otherwise requires.

That change or total goes to a specialist, with its filing as the "at least", until a new ruling
applies. Here the ruling was on a capacity of 225, which has since become 226.

    battery, mah: 220 -> 226
      affects measure
      Changes, row 1: document internally
      ruling SR-1 (seek approval) has lapsed: ask a specialist

### When a rerun replaces a run

If an old run is still listed, compare its `markets` and `covers` with the rerun's.

- A rerun replaces a run only in the markets that rely on the rerun.
- It has to cover every function and part that the old run does, alone or with other reruns.
- It can leave out a part that's in neither its own version nor the proposed one, but only if it covers,
  by name, every *new* part of the kind that the gone part had. A new part is one that the rerun's
  version has, and the old run's version lacks. One rerun has to cover them all by itself.

That's because the records can't tell a renaming from a removal. So an unrelated new part of that kind
has to be covered too. And a renaming still passes for a removal if the part also changes its kind,
takes a name that the old run's version already had, or only comes back after the rerun's version.

### Numbers

The records are refused if any two versions give the same part's attribute equal numbers that aren't
whole, written with different numbers of decimal places, such as 2.1 and 2.10. Write them alike, or in
quotes. That check has these limits.

- Whole numbers pass, so 2.0 to 2.00 is no change.
- Unequal numbers pass too. Going from 2.9 to 2.10 is a change, but it's shown and measured as a fall
  to 2.1.
- An exponent moves the point, so 21e-1 and 2.1 are written alike.
- It needs the JSON as staff wrote it. A program that saves the file again may drop or add zeros.
  Records that a caller of the library decodes or builds aren't checked.

### The JSON report

A market's `decision` is `nothing`, `document`, `notify`, `seek_approval` or `specialist`, and its
`at_least` is the filing that's required whatever a specialist finds. `due` and `due_at_least` say the
same of what's left to do after the market's notification.

Each change and total has its own `decision` and `due`. Its `rulings` are the references that apply, and
its `lapsed_rulings` are those that have lapsed, both in the records' order. A market's `withdrawn`
gives each `part`, `attribute` and the value `told`, which is left out if the market was told that the
attribute was removed.

## What's proved, and what's tested

The rules by which the library decides are proved. Reading the JSON and wording the reports are only
tested. `stet prove` checks the proofs, and `stet test --scripts` runs the tests.
[src/promises.stet](src/promises.stet) leads from each rule that must always hold to its claims.

These are proved of the library, for all records.

**Records and changes**

- Once they've been read, records are refused exactly when they have a mistake, in any design, test or
  market. A mistake is an undeclared kind, attribute or function, a version, part or market that doesn't
  exist, a list as an attribute's value, a part with a function's name, or a market's two tables with
  one name. So is a ruling that doesn't name exactly one of the market's tables, or one attribute that
  differs between its versions. And so is a ruling on a table, from the approved version, if its own
  version reaches no total of that table.
- Each market gets one assessment, made from its own tables, approved version, notification and
  rulings.
- Each changed attribute is listed exactly once per market, with its two values, and no other is. If a
  part differs in any way, it's listed, and the market's decision isn't "nothing to file". That a value
  is looked up under its right name is only tested.
- A change is followed to every function that it affects, and to no other. It's judged as its part's
  kind in each design, and as no other.

**Decisions**

- Until a market approves a new version, small steps need at least the filing that its tables require
  of the combined change. No notification or ruling lowers that decision, and a required approval stays
  due. With no rulings, the decision is the same as for one step.
- A change that no row classifies goes to a specialist, unless a ruling applies to it. A row isn't
  enough if it only fits by mixing the two designs, such as the part's old kind with its new links.
- A decision is at least as strict as every row, total and ruling that applies, but a ruling takes the
  place of "ask a specialist". It asks for nothing more than those, any unclassified change and any
  lapsed ruling call for.
- Sizes are compared exactly. If a row has a `size` and either value isn't a number, the row says "ask
  a specialist" in place of its own outcome. So a ruling can then settle the change for less.
- A ruling applies to a change or total exactly when its `from` is the approved version, and it names
  and covers that change or total.
- A ruling of `notify` or `seek_approval` has lapsed exactly when the three conditions above hold, and
  no other ever has. Its change or total then goes to a specialist, with its filing unaltered, and a
  specialist is due whatever the market was told.
- A specialist's filing never just vanishes. While the attribute that was ruled on is changed, and its
  approved value is the one that the ruling started from, the market gets that filing or goes to a
  specialist, unless a ruling applies to the new change. So too for a total, while it's reached and
  counts such an attribute.

**What's due**

- A notification alters no decision.
- A change or total has nothing due only if the market's notification covers it, and its decision is to
  document or notify. For any other, at least its decision is due.
- A change is marked as a correction, or listed as withdrawn, exactly when the market was told of
  another value that needed more than documenting, by itself or in a total that counted it. At least
  "notify" is then due.
- What's due in a market is the strictest of what's due for its changes, totals and withdrawals.

**Tests and reruns**

- A test is listed in a market exactly when it's for that market, hasn't been replaced there, and
  something that it depends on has changed. It's blamed on just the changed parts that lead to what it
  covers. The last test of each name is never replaced, so none is if no two share a name.
- Reruns never hide that a function lacks evidence: if a study has covered it for a market, one of the
  runs that did so either still applies or is listed. The same goes for a part that keeps its name.
- If a covered part keeps its kind in the reruns' versions, under a name that the old run's version
  lacks, and no rerun covers either name, the outdated run stays listed.
- The tests, and so reruns, alter no decision and nothing that's due.

Of the command, it's proved that it exits with 0 only after it has written all of the report that it
made, unless it was asked for help.

**Where the proofs stop.** They begin once the JSON has been read, and end at the library's answer.
They don't rule out a crash. They know only the links that are recorded: "affects" and "depends on"
mean a chain whose links may each come from either of the two designs. And they compare numbers by
value, so to them 2.1 and 2.10 are the same.

**These are only tested.**

- The text and JSON reports show the library's answer, in the right words. Only the text says
  which version was notified, and which changes correct it. Both are compared in full on random
  devices, for each possible decision, and on a device with long lists. Any character of a text can be
  read back from either.
- The JSON is read correctly. A misspelled or repeated field is refused, and so are equal numbers
  that are written with different decimal places.
- The right rows and gaps are cited for a change, and the right tables and counts are given for totals.
  The changes, rulings, withdrawals and tests are in order, and no function, kind, total, ruling,
  withdrawal or test is listed twice. These are compared with a slow model on random devices, as are
  the decisions and what's due.
- Mistakes have the right wording and paths, and are all reported at once. The other exit codes are as
  given above.

**These are checked at run time,** as records are read or built. No name or reference is blank, there's
a market, a test's lists aren't empty, no attribute is named `kind` or `affects`, and sizes and totals
are in range.

Scripts run the built command with its output lost in several ways, and on 5,000 parts in 5 versions
and 20 markets, where a report takes under two seconds, or about three with 40,000 rulings. With 55,000
more runs in `tests`, it takes about six.

# Device Change Filing Check

Decides which markets must approve or be told about a change to a medical device. It compares the
proposed design with the one that each market last approved, so small changes add up. For each market
it answers **document internally**, **notify** or **seek approval**, or sends the change to a
**specialist**. It lists each changed attribute, the functions that it affects and the rows that
decided it, and the completed tests that no longer apply. Staff can record their notifications and
specialists' rulings, and it then says what's still due.

It has no regulations of its own, and the tables in examples/ are made up.

## The command

    stet build
    tmp/main examples/meter.json C
    tmp/main examples/meter.json C --json

In the sample, a wall grew by 4% in version B, and by about as much again in C. The EU approved B,
but the US last approved A, so it sees 8%. The [whole report](examples/meter-C.txt) begins:

    US (A -> C): seek approval
      carton, font: "serif" -> "sans"
        Labels, row 1: document internally
      strip port, wall_mm: 1 -> 1.08
        affects measure glucose
        Hardware, row 2: seek approval
      Tests that no longer apply:
        Accuracy study, run on A (changed since: strip port)

In JSON, `decision` is `nothing`, `document`, `notify`, `seek_approval` or `specialist`, and
`at_least` is the filing that's required whatever a specialist finds. `due` and `due_at_least` say the
same of what's left to do after the market's notification.

Give `-` as the file to read standard input. The exit code is 0 for a report, whatever it decides, 1
for a mistake in the records or an unknown version, 2 for bad arguments or a file that can't be read,
and 3 if the report couldn't be written in full, even if that's because its reader stopped early.

## The records

They're one JSON file, like [examples/meter.json](examples/meter.json).

| Field | What it holds |
|-|-|
| `kinds`, `attributes`, `functions` | The names that designs, tests and rows may use. Any other is refused as a misspelling. |
| `designs` | Each version's `parts`. A part has a `kind`, the parts and functions that it directly `affects`, and optionally `attributes`, which are numbers or texts. |
| `tests` | Optional. Each has a `name`, the `version` that it ran on, the functions or parts that it `covers`, and the `markets` that rely on it, if not all do. A rerun has the same name as an earlier test. |
| `markets` | Each market's `approved` version and its `tables`, and optionally `notified` and `rulings`. A table has a `name`, `rows`, and optionally `totals`. |

A row has an `outcome`, which is `document`, `notify`, `seek_approval` or `specialist`, and any of
these conditions.

| Condition | It holds if |
|-|-|
| `kind` | the changed part is of this kind |
| `attribute` | this attribute changed. A part's `kind` and `affects` count as attributes too. |
| `function` | the part affects this function, directly or through other parts |
| `action` | the attribute was `added`, `removed` or `modified` |
| `size` | the number has moved from its approved value by more than `over` and at most `up_to`. The `unit` is `percent` or `absolute`, and a `direction` is `up` or `down`. Only `unit` is required. |

Every row whose conditions all hold counts, and the strictest wins. A change is classified only if
each function that it affects has such a row. A row that names no function does for them all.

A total, such as `{"at_least": 2, "outcome": "notify"}`, applies once that many changed attributes
fall under the table's rows. NOTES.md has the finer rules.

**Write a software version in quotes.** As a number, 2.10 is the same as 2.1. So the records are refused
if any two versions give the same part's attribute equal numbers that aren't whole, written with
different numbers of decimal places. Write them alike, or in quotes. That check has limits:

- Whole numbers pass, so 2.0 to 2.00 is no change.
- So do unequal ones. 2.9 to 2.10 is a change, but is shown and measured as a fall to 2.1.
- An exponent moves the point, so 21e-1 and 2.1 are written alike.
- It needs the JSON as staff wrote it. A program that saves the file again may drop or add zeros.
  Records that a caller of the library decodes or builds aren't checked.

## Reruns

To record a rerun, keep the old run, and add the new one further down `tests`. Give it exactly the
same name, and the version that it ran on.

    "tests": [
      {"name": "Accuracy study", "version": "A", "covers": ["measure glucose"]},
      {"name": "Accuracy study", "version": "C", "covers": ["measure glucose"]}
    ]

The run on A is then *replaced*, and is left out of both reports. The rerun is judged like any other
test, so it's listed if something that it depends on differs from C. It alters no decision, and nothing
that's due.

If an old run is still listed, compare its `markets` and `covers` with the rerun's.

- A rerun replaces a run only in the markets that rely on the rerun.
- It has to cover every function and part that the old run does, alone or with other reruns.
- It can leave out a part that's in neither its own version nor the proposed one, but only if it covers,
  by name, every *new* part of the kind that the gone part had. A new part is one that the rerun's
  version has, and the old run's version lacks. One rerun has to cover them all by itself.

That's because the records can't tell a renaming from a removal. So an unrelated new part of that kind
has to be covered too. And a renaming still passes for a removal if the part also changes its kind,
takes a name that the old run's version already had, or only comes back after the rerun's version.

## Notifications and rulings

This market was last told of C while B was approved, and a specialist has ruled on one of C's changes.

    "Japan": {"approved": "B", "tables": [...],
      "notified": {"from": "B", "version": "C"},
      "rulings": [{"from": "B", "version": "C", "reference": "SR-1", "outcome": "document",
        "part": "carton", "attribute": "font"}]}

A ruling's `outcome` is `document`, `notify` or `seek_approval`. To rule on a table's totals, give
`table` in place of `part` and `attribute`. While its `from` is the approved version, such a ruling is
refused unless its `version` reaches a total of that table.

An entry applies while its `from` is the approved version, and only to the changes that it *covers*:
those that its own version has too, with the same new value, kinds and affected functions. It covers a
total if it covers every change that the total counts.

- A ruling takes the place of "ask a specialist". It can raise the filing, and never lowers it.
- A notification alters no decision. But what it covers is no longer due, if the decision on that is
  to document or notify.
- If the market was told of a change that needed more than documenting, by itself or in a total that
  counted it, and the value is now another, at least "notify" is due. If it's back at the approved
  value, it's listed as withdrawn.

With those entries, the sample's report on C says:

    Japan (B -> C): notify
      Due now, after notifying C: nothing to file
      carton, font: "serif" -> "sans"
        no row fits this change to a label part: ask a specialist
        ruling SR-1: document internally
        already notified

A ruling of `notify` or `seek_approval` has *lapsed* on the change that it names, or on a reached
total of its table, when all of these hold:

- No ruling applies to that change or total.
- The attribute differs between the ruling's `from` and `version`, and the approved version has
  `from`'s value. For a total, that's so of some attribute that it counts.
- The ruling is stricter than the filing that the change or total otherwise requires.

That change or total goes to a specialist, with its filing as the "at least", until a new ruling
applies. A ruling goes by names, so it doesn't follow a part, attribute or table that's renamed.

    battery, mah: 220 -> 226
      affects measure
      Changes, row 1: document internally
      ruling SR-1 (seek approval) has lapsed: ask a specialist

In JSON, each change and total has its own `decision` and `due`. Its `rulings` are the references that
apply, and its `lapsed_rulings` those that have lapsed, both in the records' order. A market's
`withdrawn` gives each `part`, `attribute` and the value `told`, which is left out if the market was
told that the attribute was removed.

## The library

Add it to your own project with `stet add FOLDER maker/filing_check`, where FOLDER is this one and
`maker` is any scope. [filing_check.stet](filing_check.stet) lists what you can import. It reads no
files and prints nothing. `Dossier.from_json` makes every check that the command does. You can also
decode or build the `Records` yourself, and call `Dossier(records)`. That makes every check but one:
**it can't tell 2.1 from 2.10**, since `Records` keep only a number's value.

```stet
import maker/filing_check { Dossier }

fn markets_to_hold(records_json: Str, version: Str) -> List<Text> {
  dossier = Dossier.from_json(records_json)
  dossier.assess(version).filter_map(assessment => match assessment.review.decision {
    :settled(:seek_approval) | :specialist(_) => assessment.market
    :settled(_) => none
  })
}
```

## What's proved, and what's tested

These are proved of the library, for all records.

**Records and changes**

- Once they've been read, records are refused exactly when they have a mistake, in any design, test or
  market. A mistake is an undeclared kind, attribute or function, a version, part or market that doesn't
  exist, a list as an attribute's value, a part with a function's name, or a market's two tables with
  one name. So is a ruling that doesn't name exactly one of the market's tables, or one attribute that
  differs between its versions. And so is a ruling on a table, from the approved version, if its own
  version reaches no total of that table.
- Each market gets one assessment, made from its own tables, approved version, notification and
  rulings.
- Each changed attribute is listed exactly once per market, with its two values, and no other is. If a
  part differs in any way, it's listed, and the market's decision isn't "nothing to file". That a value
  is looked up under its right name is only tested.
- A change is followed to every function that it affects, and to no other. It's judged as its part's
  kind in each design, and as no other.

**Decisions**

- Until a market approves a new version, small steps need at least the filing that its tables require
  of the combined change. No notification or ruling lowers that decision, and a required approval stays
  due. With no rulings, the decision is the same as for one step.
- A change that no row classifies goes to a specialist, unless a ruling applies to it. A row isn't
  enough if it only fits by mixing the two designs, such as the part's old kind with its new links.
- A decision is at least as strict as every row, total and ruling that applies, but a ruling takes the
  place of "ask a specialist". It asks for nothing more than those, any unclassified change and any
  lapsed ruling call for.
- Sizes are compared exactly. If a row has a `size` and either value isn't a number, the row says "ask
  a specialist" in place of its own outcome. So a ruling can then settle the change for less.
- A ruling applies to a change or total exactly when its `from` is the approved version, and it names
  and covers that change or total.
- A ruling of `notify` or `seek_approval` has lapsed exactly when the three conditions above hold, and
  no other ever has. Its change or total then goes to a specialist, with its filing unaltered, and a
  specialist is due whatever the market was told.
- A specialist's filing never just vanishes. While the attribute that was ruled on is changed, and its
  approved value is the one that the ruling started from, the market gets that filing or goes to a
  specialist, unless a ruling applies to the new change. So too for a total, while it's reached and
  counts such an attribute.

**What's due**

- A notification alters no decision.
- A change or total has nothing due only if the market's notification covers it, and its decision is to
  document or notify. For any other, at least its decision is due.
- A change is marked as a correction, or listed as withdrawn, exactly when the market was told of
  another value that needed more than documenting, by itself or in a total that counted it. At least
  "notify" is then due.
- What's due in a market is the strictest of what's due for its changes, totals and withdrawals.

**Tests and reruns**

- A test is listed in a market exactly when it's for that market, hasn't been replaced there, and
  something that it depends on has changed. It's blamed on just the changed parts that lead to what it
  covers. The last test of each name is never replaced, so none is if no two share a name.
- Reruns never hide that a function lacks evidence: if a study has covered it for a market, one of the
  runs that did so either still applies or is listed. The same goes for a part that keeps its name.
- If a covered part keeps its kind in the reruns' versions, under a name that the old run's version
  lacks, and no rerun covers either name, the outdated run stays listed.
- The tests, and so reruns, alter no decision and nothing that's due.

Of the command, it's proved that it exits with 0 only after it has written all of the report that it
made, unless it was asked for help.

**Where the proofs stop.** They begin once the JSON has been read, and end at the library's answer.
They don't rule out a crash. They know only the links that are recorded: "affects" and "depends on"
mean a chain whose links may each come from either of the two designs. And they compare numbers by
value, so to them 2.1 and 2.10 are the same.

**Only tested.**

- That the text and JSON reports show the library's answer, in the right words. Only the text says
  which version was notified, and which changes correct it. Both are compared in full on random
  devices, for each possible decision, and on a device with long lists. Any character of a text can be
  read back from either.
- Reading the JSON, including that a misspelled or repeated field is refused, and so are equal numbers
  that are written with different decimal places.
- The rows and gaps that are cited for a change, the tables and counts that are given for totals, the
  order of the changes, rulings, withdrawals and tests, and that no function, kind, total, ruling,
  withdrawal or test is listed twice. These are compared with a slow model on random devices, as are
  the decisions and what's due.
- The wording and paths of mistakes, that all are reported at once, and the other exit codes.

**Checked at run time,** as records are read or built: that no name or reference is blank, that there's
a market, that a test's lists aren't empty, that no attribute is named `kind` or `affects`, and that
sizes and totals are in range.

Scripts run the built command with its output lost in several ways, and on 5,000 parts in 5 versions
and 20 markets, where a report takes under two seconds, or about three with 40,000 rulings. With 55,000
more runs in `tests`, it takes about six.

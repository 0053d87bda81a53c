# Notes

## Open questions about the spec

- **May several reruns share the new parts that could be a renamed one?** The ticket says that a rerun
  may leave out a part that's gone only if "it covers" every such part. That's taken to mean one rerun
  by itself. So if `battery` becomes `cell` and `spare`, and each has a rerun of its own, the old run
  stays listed until one rerun covers both.

## Rules that must always hold

1. Splitting a change into smaller steps never avoids a filing that the combined change requires.
2. Each market is compared with its own approved version. Only an approval moves that starting point.
3. Every changed attribute is listed exactly once per market, and nothing else is listed as a change.
4. A change that a market's tables don't classify always goes to a specialist, unless a ruling applies
   to it. A row that only fits with some facts from each design isn't enough.
5. A decision never asks for less of a filing than a row of the market's tables requires.
6. A change is followed to every function that it affects, however many parts lie between, and to no
   other. It's judged as no kind but its part's own.
7. A test that a market relies on is never left standing after something that it depends on has
   changed, and no other test is listed. A market relies on a run until reruns have taken its place.
8. Records with a mistake get no decision, wherever the mistake is.
9. Both reports show every decision, change, function, row, total, ruling, lapse, withdrawal and test
   in the library's answer, and what's due. The command never exits with 0 if its report was lost.
10. A notification or ruling excuses only the very changes that it covered, in its own market.
11. No series of notifications or rulings avoids an approval that the tables require for the combined
    change.
12. A notification that's required stays due until the market's latest one covers it.
13. A notification never alters a decision.
14. A rerun never alters a decision, or what's due.
15. Where no two tests share a name, none is replaced.
16. A lapsed ruling always sends its change or total to a specialist, and never lowers a filing.
17. While an approval stands, a required notification is never left out of date with nothing due.

## Other rules

- The strictest row wins, wherever it stands. So a row can't make an exception to a stricter one:
  narrow the stricter row instead.
- A test stops applying when any attribute of a part that leads to what it covers differs between the
  version that was tested and the proposed one. So a new colour spoils it as a new material would.
- The links of both designs are followed, even in a chain that takes some from each. So deleting a
  link doesn't hide a change. A report can then name a function that the part affects in neither
  design, and ask for the filing of that function's rows.
- A part whose kind changed is judged as both kinds, and each needs a row.
- If a part affects no function while it's of some kind, going by each design's own links, then that
  kind needs a row that names no function.
- A part that's added or removed is listed as a change to each of its attributes, its `kind` and its
  `affects`, and each counts toward a total. A renamed part or attribute is one removed and one added.
- A change that was made and then undone is no change, though it may have to be withdrawn.
- If a row has a `size` and its other conditions hold, but the attribute was added, removed or isn't
  a number, the change goes to a specialist. Give the row `"action": "modified"` to leave additions
  and removals to other rows.
- A percentage is of the approved value, and any move away from 0 is over every percentage.
- Numbers are exact, with up to 6 decimal places, and up to about 9.2 trillion either side of 0.
  Others are refused, and never rounded. Units aren't converted, so put them in the attribute's name.
- Names and texts are compared exactly, including their case. 1.2 and 1.20 are the same number.
- Where versions write an attribute's number unalike, each that differs from the first version to
  have that value is one mistake.
- The text report writes control characters and direction marks as JSON's escapes, such as `\u200f`.
  It doesn't quote names, so where a name has a comma, only the JSON report shows where it ends.
- A row's condition that's `null` is the same as one that's left out, so it always holds.
- Versions have no order. Proposing one that's older than a market's approved version is a change.
- A test that no longer applies is listed even if the market has nothing to file. It doesn't alter
  the decision.
- A mistake anywhere in the records stops the whole check, even if it's in a version that isn't used.
  Records need at least one market, a market's tables need different names, and a part can't share a
  function's name.

### Reruns

- A run's reruns are the tests that come later in `tests` and have exactly its name, whichever versions
  they ran on. In each market, only those that the market relies on count.
- A run is replaced once its reruns, between them, cover every function and part that it covers, by
  name. Until then it's judged and listed whole, as if it had no rerun, even if the study was narrowed
  on purpose.
- They needn't cover a part that's in neither a rerun's version nor the proposed one, if that rerun
  covers every part of its version that the old run's version lacks, and that's of the kind that the
  gone part had there. It has to name them: covering a function that they affect isn't enough.
- A replaced run stays out even if it still applies and its rerun doesn't. It's still checked for
  mistakes.
- Tests are listed in the order of their versions in `designs`, and then in their order in `tests`.

### Notifications and rulings

- An entry whose `from` isn't the market's approved version covers nothing, but is still checked for
  mistakes, and a ruling can still lapse. Any other covers a change if checking its `version` would
  list the same part, attribute, new value, kinds and affected functions. It covers a total if it
  covers every change that's counted.
- A ruling applies to the change that it names, or to its table's totals, while it covers them. They
  then get the strictest of the rulings and the filing that they already required, and no specialist.
  A ruling on a table settles none of its changes, and rulings on the changes don't settle a total.
- A ruling is weighed against the filing of its own change or total, and of each total by itself. So
  it can lapse even if the market has to seek approval for something else.
- A covered change or total has nothing due if its decision is "document internally" or "notify". For
  any other, its decision is due.
- If the notified version, with rulings, gives a change anything but "document internally", and the
  proposed design has another value there, at least "notify" is due. If that's the approved value,
  the attribute is listed as withdrawn. So too if it counts the change in a reached total whose decision
  isn't "document internally", even if the total would still be reached without that change.
- A market may be notified of its approved version, which records that everything was withdrawn.
- A ruling also settles a change whose size couldn't be measured. That row's outcome isn't a filing
  that the change already required, so only the ruling and the other rows count.
- Rulings may share a reference, and each is listed by itself.
- These are mistakes: an unknown version or table, a blank reference, a ruling's outcome other than
  `document`, `notify` or `seek_approval`, a ruling that doesn't name exactly one change or table, and
  a ruling on an attribute that's the same in its two versions, or is in neither.
- A ruling in force on a table is a mistake if its version reaches no total there, whatever its outcome.

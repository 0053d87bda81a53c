# Notes

## Rules that must always hold

The top of [src/promises.stet](src/promises.stet) goes by these numbers, so keep the two in step.

1. Splitting a change into smaller steps never avoids a filing that the combined change requires. Nor
   does any series of notifications or rulings avoid an approval that the tables require for it.
2. Each market is compared with its own approved version. Only an approval moves that starting point.
3. Every changed attribute is listed exactly once per market, and nothing else is listed as a change.
4. A change is followed to every function that it affects, however many parts lie between, and to no
   other. It's judged as no kind but its part's own.
5. A change that a market's tables don't classify always goes to a specialist, unless a ruling applies
   to it. A row that only fits with some facts from each design isn't enough.
6. A decision never asks for less of a filing than a row of the market's tables requires.
7. A notification or ruling excuses only the very changes that it covered, in its own market. So a
   notification that's required stays due until the market's latest one covers it.
8. A lapsed ruling always sends its change or total to a specialist, and never lowers a filing.
9. While an approval stands, a required notification is never left out of date with nothing due.
10. A test that a market relies on is never left standing after something that it depends on has
    changed, and no other test is listed. A market relies on a run until reruns have taken its place.
11. No notification, test or rerun alters a decision, and no test or rerun alters what's due.
12. Records with a mistake get no decision, wherever the mistake is, even in a version that isn't used.
13. Both reports show every decision, change, function, row, total, ruling, lapse, withdrawal and test
    in the library's answer, and what's due. The command never exits with 0 if its report was lost.

## Other rules

- A row can't make an exception to a stricter one, wherever it stands. Narrow the stricter row instead.
- A test stops applying when any attribute of a part that leads to what it covers differs between the
  version that was tested and the proposed one. So a new colour spoils it as a new material would.
- The links of both designs are followed, even in a chain that takes some from each. So deleting a
  link doesn't hide a change. A report can then name a function that the part affects in neither
  design, and ask for the filing of that function's rows.
- A part whose kind changed is judged as both kinds, and each needs a row.
- If a part affects no function while it's of some kind, going by each design's own links, then that
  kind needs a row that names no function.
- A part that's added or removed is listed as a change to each of its attributes, its `kind` and its
  `affects`, and each counts toward a total.
- A change that was made and then undone is no change, though it may have to be withdrawn.
- An attribute that was added or removed has no size, so a row with a `size` sends it to a specialist,
  unless the row has `"action": "modified"`.
- A percentage is of the approved value, and any move away from 0 is over every percentage.
- Numbers are exact, with up to 6 decimal places, and up to about 9.2 trillion either side of 0.
  Others are refused, and never rounded. Units aren't converted, so put them in the attribute's name.
- Names and texts are compared exactly, including their case.
- Where versions write an attribute's number unalike, each that differs from the first version to
  have that value is one mistake.
- The text report writes control characters and direction marks as JSON's escapes, such as `\u200f`.
  It doesn't quote names, so where a name has a comma, only the JSON report shows where it ends.
- A row's condition that's `null` is the same as one that's left out, so it always holds.
- Versions have no order. Proposing one that's older than a market's approved version is a change.
- A test that no longer applies is listed even if the market has nothing to file.

### Reruns

- Only the order of `tests` says which run is the rerun, whichever versions they ran on.
- Until a run is replaced, it's judged and listed whole, even if the study was narrowed on purpose. A
  rerun on a function doesn't cover the parts that affect it.
- A replaced run stays out even if it still applies and its rerun doesn't.
- Tests are listed in the order of their versions in `designs`, and then in their order in `tests`.

### Notifications and rulings

- An entry whose `from` is no longer approved is still checked for mistakes, and can still lapse if
  it's a ruling.
- A ruling on a table settles none of its changes, and rulings on the changes don't settle a total.
- A ruling is weighed against the filing of its own change or total, and of each total by itself. So
  it can lapse even if the market has to seek approval for something else.
- Rulings may share a reference, and each is listed by itself.
- Whether a notified change or total needed more than documenting goes by the notified version's
  decisions, with rulings. Each change of such a total has to be corrected or withdrawn if its value
  moves, even if the total would still be reached without it.
- A market may be notified of its approved version, which records that everything was withdrawn.

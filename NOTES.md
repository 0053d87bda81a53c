# Notes

## Open questions about the spec

1. **Does telling a market move its starting point?** We assume not. Only an approval does, so a
   change that was notified is listed again in each check until a version that has it is approved.
   And going back to the approved design is "nothing to file", even if the market was told of the
   change. The alternative is to record each market's last notified version too.
2. **What if several rows of a market's tables fit one change?** The strictest wins, wherever it
   stands. So a row can't make an exception to a stricter one: narrow the stricter row instead.
3. **The spec has three answers, and also a specialist.** We return "specialist" as an answer of its
   own, with the least filing that the tables already require. It's also possible that nothing
   changed, and then there's nothing to file or document.
4. **When does a test stop applying?** When any attribute of a part that leads to what it covers
   differs between the version that was tested and the proposed one. That's cautious: a new colour
   on a part spoils its tests as a new material would.
5. **Should a chain count if neither design has all of its links?** We follow it, so that moving links
   can't hide a strict row, and it never saves a change from a specialist. But a report can then name a
   function that the part affects in neither design, and ask for the filing of that function's rows.
   The alternative is to follow each design by itself, which would sometimes file less.

## Rules that must always hold

1. Splitting a change into smaller steps never avoids a filing that the combined change requires.
2. Each market is compared with its own approved version.
3. Every changed attribute is listed exactly once per market, and nothing else is listed.
4. A change that a market's tables don't classify always goes to a specialist. A row that only fits
   with some facts from each design isn't enough.
5. We're never told to file less than a row of the market's tables requires.
6. A change is followed to every function that it affects, however many parts lie between, and to no
   other. It's judged as no kind but its part's own.
7. A test is never left standing after something that it depends on has changed, and no other test
   is listed.
8. Records with a mistake get no decision, wherever the mistake is.
9. Both reports show every decision, change, function, row, total and test in the library's answer,
   and the command never exits with 0 if its report was lost.

## Other rules

- The links of both designs are followed, even in a chain that takes some from each. So deleting a
  link doesn't hide a change.
- A part whose kind changed is judged as both kinds, and each needs a row.
- If a part affects no function while it's of some kind, going by each design's own links, then that
  kind needs a row that names no function.
- A part that's added or removed is listed as a change to each of its attributes, its `kind` and its
  `affects`, and each counts toward a total. A renamed part or attribute is one removed and one added.
- A change that was made and then undone is no change.
- If a row has a `size` and its other conditions hold, but the attribute was added, removed or isn't
  a number, the change goes to a specialist. Give the row `"action": "modified"` to leave additions
  and removals to other rows.
- A percentage is of the approved value, and any move away from 0 is over every percentage.
- Numbers are exact, with up to 6 decimal places, and up to about 9.2 trillion either side of 0.
  Others are refused, and never rounded. Units aren't converted, so put them in the attribute's name.
- Names and texts are compared exactly, including their case. 1.2 and 1.20 are the same number.
- The text report writes control characters and direction marks as JSON's escapes, such as `\u200f`.
  It doesn't quote names, so where a name has a comma, only the JSON report shows where it ends.
- A row's condition that's `null` is the same as one that's left out, so it always holds.
- Tests may share a name, and each is listed by itself.
- Versions have no order. Proposing one that's older than a market's approved version is a change.
- A test that no longer applies is listed even if a later test replaces it, or the market has nothing
  to file. It doesn't alter the decision.
- A mistake anywhere in the records stops the whole check, even if it's in a version that isn't used.
  Records need at least one market, a market's tables need different names, and a part can't share a
  function's name.

# Notes

## Open questions about the spec

1. **Does telling a market move its starting point?** We assume not. Only an approval does, so a
   change that was notified is listed again in each check until a version that has it is approved.
2. **What if several rows of a market's tables fit one change?** The strictest wins, wherever it
   stands. So a row can't make an exception to a stricter one: narrow the stricter row instead.
3. **The spec has three answers, and also a specialist.** We return "specialist" as an answer of its
   own, with the least filing that the tables already require. It's also possible that nothing
   changed, and then there's nothing to file or document.
4. **When does a test stop applying?** When any attribute of a part that leads to what it covers
   differs between the version that was tested and the proposed one. That's cautious: a new colour
   on a part spoils its tests as a new material would.

## Rules that must always hold

1. Splitting a change into smaller steps never avoids a filing that the combined change requires.
2. Each market is compared with its own approved version.
3. Every changed attribute is listed exactly once per market, and nothing else is listed.
4. A change that a market's tables don't classify always goes to a specialist.
5. We're never told to file less than a row of the market's tables requires.
6. A change is followed to every function that it affects, however many parts lie between.
7. A test is never left standing after something that it depends on has changed.

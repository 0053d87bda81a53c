# Reviews

## 2027-01-09, of e50c381: no bug found

**Tried.**

- 6,000 random devices, each checked in four versions, against a separate model of README.md and
  NOTES.md. Every decision, due, total, ruling, withdrawal and listed test in the JSON report agreed.
- Sizes at and just past a limit, zero, negatives, exponents, the largest numbers, numbers in quotes,
  nulls, repeated and misspelled fields, odd Unicode, and a name that imitates a line of the report.
- A file cut short, doubled, in another encoding or behind a link, closed input and output, and the
  command piped into itself. Each gave the right report, or was refused with the right exit code.
- The library from another project, with README.md's example and with every test recorded four times.
- A chain of 300,000 parts (5 s), and a 138 MB file (3 s, 1.4 GB). The slowest was 2,000 parts, 50
  functions and 40 markets, each with rulings on all of 99 later versions: 55 s, or 6 s without the
  rulings. That's far beyond a meter, so it isn't counted as a bug.

**For the owner to decide.** Each of these follows a ticket or NOTES.md, but could hurt a user. The
first seven give no warning. The market approved A unless it says otherwise.

1. **One more change cancels a specialist's "seek approval".** Every change is "document", and a total
   of 2 says notify. B has two changes, and a ruling on the table says seek approval. C is B with a
   new colour too. B gives seek approval, but C gives notify, and doesn't mention the ruling. Likewise,
   if mah 220 -> 225 is ruled seek approval, then 226 gives the row's "document internally".
2. **A rerun can hide that a renamed part was never tested.** A study on A covers `battery` and `lcd`.
   B renames `battery` to `cell`, and raises its mah from 220 to 300. The rerun on B covers only `lcd`.
   Checking B lists no test. It's the same if the first run covered `battery` alone.
3. **A software version written as a number can hide a release.** 2.1 -> 2.10 gives "nothing to file".
   In quotes, it's a change.
4. **Renaming a part escapes its size limits.** The rows for a wall are for `modified`, as NOTES.md
   suggests, and say seek approval over 5%. Other rows say to document additions and removals. Renaming
   `port` to `Port` while its wall doubles gives "document internally".
5. **A market isn't told when a notified total is undone.** It was notified of B, where two "document"
   changes reached a total that says notify. Checking A has nothing due, and withdraws nothing.
6. **An approval drops a notification of a later version.** The market was told of C's new supplier,
   and then approved the earlier B, which has the old one. Checking B gives "nothing to file", and
   withdraws nothing.
7. **A change that no row fits counts toward no total, even once it's ruled on.** A total of 2 says
   seek approval. One change fits a "document" row, and another fits none and is ruled "document". The
   decision is "document internally".
8. **A ruling can settle a mistyped number below its row.** Over 5% says seek approval, and a wall goes
   from 1 to "1.08", in quotes. With a ruling of "document", that's the decision. The report does say
   that the row needs two numbers.
9. **Some runs stay listed after a rerun** (the open question in NOTES.md). A run on `measure` and
   `display` isn't replaced by one on `measure` alone, though only `battery` changed and it doesn't
   affect `display`. Nor is a run on `battery` replaced by one on `measure`, the function that it affects.
10. **The JSON report doesn't say that a change corrects a notification.** A market was told of mah
    225, and 222 is proposed, under a row that says notify. The JSON is the same as if it had been told
    nothing. The text says "corrects the notification".

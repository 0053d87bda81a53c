# Reviews

## 2027-01-09, of e50c381: no bug found

**Tried.**

- 6,000 random devices, each checked in four versions, against a separate model of README.md and
  NOTES.md. Every decision, due, total, ruling, withdrawal and listed test in the JSON report agreed.
- Sizes at and just past a limit, zero, negatives, exponents, the largest numbers, numbers in quotes,
  nulls, repeated and misspelled fields, odd Unicode, and a name that imitates a line of the report.
- A file cut short, doubled, in another encoding or behind a link, closed input and output, and the
  command piped into itself. Each gave the right report, or was refused with the right exit code.
- The library from another project, with README.md's example and with every test recorded four times.
- A chain of 300,000 parts (5 s), and a 138 MB file (3 s, 1.4 GB). The slowest was 2,000 parts, 50
  functions and 40 markets, each with rulings on all of 99 later versions: 55 s, or 6 s without the
  rulings. That's far beyond a meter, so it isn't counted as a bug.

**For the owner to decide.** Each of these follows a ticket or NOTES.md, but could hurt a user. The
first seven give no warning. The market approved A unless it says otherwise.

1. **One more change cancels a specialist's "seek approval".** Every change is "document", and a total
   of 2 says notify. B has two changes, and a ruling on the table says seek approval. C is B with a
   new colour too. B gives seek approval, but C gives notify, and doesn't mention the ruling. Likewise,
   if mah 220 -> 225 is ruled seek approval, then 226 gives the row's "document internally".
2. **A rerun can hide that a renamed part was never tested.** A study on A covers `battery` and `lcd`.
   B renames `battery` to `cell`, and raises its mah from 220 to 300. The rerun on B covers only `lcd`.
   Checking B lists no test. It's the same if the first run covered `battery` alone.
3. **A software version written as a number can hide a release.** 2.1 -> 2.10 gives "nothing to file".
   In quotes, it's a change.
4. **Renaming a part escapes its size limits.** The rows for a wall are for `modified`, as NOTES.md
   suggests, and say seek approval over 5%. Other rows say to document additions and removals. Renaming
   `port` to `Port` while its wall doubles gives "document internally".
5. **A market isn't told when a notified total is undone.** It was notified of B, where two "document"
   changes reached a total that says notify. Checking A has nothing due, and withdraws nothing.
6. **An approval drops a notification of a later version.** The market was told of C's new supplier,
   and then approved the earlier B, which has the old one. Checking B gives "nothing to file", and
   withdraws nothing.
7. **A change that no row fits counts toward no total, even once it's ruled on.** A total of 2 says
   seek approval. One change fits a "document" row, and another fits none and is ruled "document". The
   decision is "document internally".
8. **A ruling can settle a mistyped number below its row.** Over 5% says seek approval, and a wall goes
   from 1 to "1.08", in quotes. With a ruling of "document", that's the decision. The report does say
   that the row needs two numbers.
9. **Some runs stay listed after a rerun** (the open question in NOTES.md). A run on `measure` and
   `display` isn't replaced by one on `measure` alone, though only `battery` changed and it doesn't
   affect `display`. Nor is a run on `battery` replaced by one on `measure`, the function that it affects.
10. **The JSON report doesn't say that a change corrects a notification.** A market was told of mah
    225, and 222 is proposed, under a row that says notify. The JSON is the same as if it had been told
    nothing. The text says "corrects the notification".

## 2027-01-09, of 1cb91b5: no bug found

The code is the same as in the review above, so this one looked elsewhere.

**Tried.**

- 3,434 files, each with one value deleted or given another shape, and names repeated by way of an
  escape or among 70,000 others. Those with a mistake were refused. All of 200,000 mistakes were shown.
- 1,500 random devices. No answer changed when the records were shuffled (all but `tests`), the other
  markets were removed, or the proposed version was copied under a new name.
- From another project, 500 devices' records written out as JSON and read back, with the same answers.
- Signals while reading, working and writing, a reader that waits 40 s, nonblocking pipes, a limit on
  file size, a file replaced while in use, odd file names, and arguments in any order. Exit code 0
  always came with the whole report.
- Other large shapes: 500 parts that all affect each other, 1,000 layers of forking links, 1,000
  versions, 3,000 tables, 50,000 attributes and 20 MB texts. Each took under 3 s. The slowest was 200
  changes that each affect 1,000 functions, in 30 markets: 24 s, for a report of 173 MB.
- The rerun ticket's seven cases, and the cases below.

**For the owner to decide,** as well as the ten above. Each follows a ticket, README.md or NOTES.md.
Numbers 11 to 16 ask for too little, with no warning. The market approved A, and a row says "document"
for every change, unless it says otherwise.

11. **An unrelated approval cancels a specialist's "seek approval".** B has a new colour. C is B with
    mah 225, which is ruled seek approval, from A. Once the market approves B, checking C gives
    "document internally", and doesn't mention the ruling. The change is still 220 -> 225.
12. **So does making the same change affect more.** `battery` affects `measure` through `board`. B's
    mah of 225 is ruled seek approval. C is B with `board` affecting `display` too. B gives seek
    approval, and C gives "document internally". README.md names only the other two ways in number 1.
13. **A ruling on a table that has no totals is accepted, and never applies.** It says seek approval
    for B, and B gives "document internally". It's the same if the table's total isn't reached.
14. **Editing a version in place carries its ruling and notification over to the new values.** The only
    row says notify for `supplier`. B has mah 225, ruled "document", and supplier "S2", and was notified.
    Edit B to mah 400 and "S3", and both are "already notified", with nothing due. The records can't
    show this, and README.md doesn't say to leave a version alone once it's been used.
15. **A larger change can get a milder decision.** A second row says notify for a wall that moves over
    5% and up to 10%. Then 1 -> 1.08 gives notify, but 1 -> 2 gives "document internally".
16. **A forgotten link passes unnoticed.** A second row says seek approval for `measure`, and a study
    covers it, but no part affects it, as `port` has `"affects": []`. A new material for `port` gives
    "document internally", and lists no test.
17. **An approval can be asked for needlessly.** One new sticker with a colour counts as three changes,
    and so reaches a total of 3 by itself. And a part can fall under a strict row for `measure`, though
    it affects that in neither design: in A, `x` affects `y`, and in B, only `y` affects `measure`.
18. **A test of a removed part stays listed.** A study on A covers only `strap`, which B removes. A rerun
    on B that covers `strap` is refused, so the only way to clear it is a rerun on something else.

# Reviews

## 2027-01-08, at c472774

Three bugs were seen. None of them blames a good row or calls a bad one matched.

### What was tried
All by callers that aren't committed. No real database was tried, nor a save from an earlier release.

- 60,000 random checks with a known answer. They mixed odd keys, repeated keys, pages, short and late
  replies, giving up, retries, careless repairs, verifications, saves and changes of delay. All were
  right after a last retry, which bug 1 makes necessary.
- 10,000 checks of a live replica, with changes of delay, slow workers and resumes of older saves. No
  good row was blamed while the delay was long enough, and the damaged one was never matched.
- A million odd times and numbers, and values of up to 16 MB, for patterns. None panicked or was slow.
- Tables of 3 to 100 million rows, changing the cuts, `row_limit`, `fan_out` and `next`'s `limit`.

### Bugs
The options are the defaults, rows have versions, the clock starts at 0 s and queries take no time.

**1. A longer delay drops the wrong rows near a repeated or busy key, and doesn't read them again.**
- Input: both stores have 0 to 9. The target has 3 altered, and holds 7 twice. With a delay of 5 s,
  the check ends mismatched, with 3 altered and 7 undecided. At 100 s, call `set_delay(60s)` and
  carry on with the loop. `give_up` is never called.
- Right answer: 3 is read again at once, and is altered, as in a check that started with 60 s. The
  ticket has rows under suspicion wait for the new delay, and only excepts a range that was given up
  on. README.md's "Using it" keeps those words for `give_up`, and none of its reasons for ending
  undecided is true of row 3.
- What it did: `next` said `:done`, with no query. The status went from mismatched to unchecked, with
  nothing altered, 3 and 7 undecided, and an empty plan. `verify_again` did nothing. Only `retry`
  brought 3 back.
- A busy row does the same. Both stores have 0 to 199, with 0 to 149 altered, and 199 is written every
  second and arrives 30 s late. The check ends with 150 altered. After `set_delay(60s)` at 99 s it's
  done at once, with none altered and 151 undecided.

**2. With many cuts, or all requests taken at once, a check takes minutes where seconds would do.**
- Input: both stores have 0 to 99,999,999, with every 2,000th row altered, and the delay is 60 s. The
  replies were worked out by arithmetic, and answered in the order that `next` gave the requests.
- Right answer: about the same time for each reply, however the loop is run. README.md says that
  requests can run all at once, and test/many_ranges.stet that the work for each reply doesn't grow
  with the number of ranges.
- What it did, optimized and leaving out the stores' time. Each run found 50,000 wrong rows.

  | Even cuts | `next`'s `limit` | Queries | Time in the check |
  |-|-|-|-|
  | none | 64, the default | 1,594,179 | 4.5 s |
  | none | 1,000,000 | 1,594,179 | 227 s |
  | 10,000 | 64 | 1,100,002 | 18 s |
  | 100,000 | 64 | 1,250,002 | 232 s |

  With 3 million rows in `MemoryStore`s, every 100th altered and a `row_limit` of 16, it took 3.4 s at
  the default `limit`, and 61 s with all requests taken at once.

**3. A finding that's taken back during a verification waits out the whole new delay again.**
- Input: both stores have 0 to 9, with 3 altered. With a delay of 5 s, the check runs until it's done.
  At 100 s, with 3 unchanged, call `verify_again` and then `set_delay(60s)`, which is the order that
  README.md advises.
- Right answer: done at 100 s, with 3 altered. NOTES.md and README.md say that such a row waits from
  its first reading, which was at 0 s, and that a row that's just as it was takes no new wait. NOTES.md
  only starts the delay again for a row that was already under suspicion when it was verified again.
- What it did: it read the same two rows, left 3 undecided and out of the plan, and waited until just
  past 160 s. With the two calls swapped, it's done at 100 s.

### Gaps for the owner to decide
README.md or NOTES.md allows or warns of the first two, but they could hurt a user.

- **A copy can end matched, though the check's last reading showed damage.** A recheck reads a whole
  range, and ignores all but the rows that differed before. Both stores have 0 to 9, with a write to 3
  in transit. During the wait, that write arrives and the target loses its other nine rows. The
  recheck counts 10 rows against 1 and reads them all, and the report says matched, with 1 caught up.
  Should a row that's seen to differ there come under suspicion?
- **A longer delay between a repair and its verification skips the verification, with no warning.**
  With a delay of 5 s, 3 is found altered. A careless repair puts 3 right and alters 4. At 100 s the
  caller sets the delay to 60 s, and then verifies again. The check ends matched, with 1 caught up and
  none mended, though 4 is damaged. That's the ticket's case 8, with a longer delay for a shorter one.
  Should a verification also take up a range whose findings were taken back?
- **A key that gains many copies while it's under suspicion is fetched in full,** since a query by key
  has no limit. When the target's altered row 3 gained 5,000 copies during the wait, each of the five
  rechecks fetched them all. NOTES.md's "never fetched in full" only holds for copies that were there
  when the range was first read.

## 2027-01-09, at d1534f0

This looked where the review above didn't, and saw three small bugs. None of them blames a good row
or calls a bad one matched. The code hasn't changed, so the three above still stand.

### What was tried
All by callers that aren't committed.

- 60,000 saves made partway by five earlier releases, on stores with pages and repeated keys. Each was
  resumed as it was, with a shorter delay, with a longer one, and with a verification. All were right
  after retries, apart from the first release's on stores that return pages (the first gap below).
- 30,000 random checks that never change the delay, run by this release and the one before. They took
  the same queries and gave the same reports.
- A real database, SQLite, from a project that took the package by `stet add`. The keys had two
  columns, with odd texts and the extreme numbers, and the target ran 4 s behind. Three checks were
  saved after every batch, repaired as README.md says and verified again, and all were right.
- 3,000 checks whose samples of keys were random or off by one, options at their limits, and saves
  with a million wrong rows. All were right, and none was slow.
- About 80 pairs of values with a known pattern, and the limits that README.md and NOTES.md name.

### Bugs
The options are the defaults, the delay is 5 s, rows have versions and the clock starts at 0 s.

**1. A recheck that's due waits until the ranges with lower keys are nearly finished.**
- Input: both stores have 0 to 1,000,009, and every row whose key ends in 05 is altered. There's one
  cut, at 1,000,000. The caller runs README.md's loop, and each query takes 10 ms.
- Right answer: 1,000,005 is first read by 0.39 s, so it's rechecked at about 6 or 7 s. NOTES.md says
  that while other ranges have work to do, a recheck that's due "may wait up to a second longer".
- What it did: the recheck's first query ran at 245 s, in a check that took 257 s. Until then the row
  is undecided, so a report or a plan that's taken along the way leaves it out.

**2. Applying a plan to a large `MemoryStore` takes minutes.**
- Input: the source has 0 to 2,999,999, and the target lacks every 150th row. Run the check, and then
  README.md's loop of `target.apply(repair)`, which has 20,000 inserts in key order.
- Right answer: seconds. The store is meant for demos and tests, but README.md times a check of this
  size, with as many wrong rows, at 4 s.
- What it did, optimized: the inserts took 107 s. With 10,000 in a million rows they took 14 s.

**3. Two different numbers can be called the same.**
- Input: a field is `48210111` in the source and `4821011` in the target, as an account number would
  be in a column that's one character too narrow.
- Right answer: truncated, which is what `48210112` to `4821011` gets.
- What it did: the row is altered, but it's grouped as "same number or time, written another way",
  which reads as harmless. So is `10010101` to `1001001`. Few numbers are affected.

### Gaps for the owner to decide
README.md or NOTES.md warns of all but the last. The limits that a ticket has accepted are left out.

- **A save from before row counts were kept loads with no warning, and can end matched.** Both stores
  have 0 to 199, with 150 altered, and return pages of 100 rows. Saved by f516e43 just after the first
  summaries, and resumed today, the check ends matched. A new one finds 150. The owner has accepted
  "start it afresh", but no call tells a caller that a save is that old. Should `resume` refuse it?
- **A save that's resumed on other stores can end matched.** A check of 0 to 999, with 3 altered, was
  saved while it waited. Resumed on another target, which lacks 500 to 999, it ends matched, with 1
  caught up. That's an easy slip with several replicas. Should a save hold a name for its stores?
- **A clock that jumps forward gets a write in transit blamed.** With a delay of 60 s and a jump of an
  hour just after the first reading, a row that had no time to arrive was called altered. README.md's
  loop uses `Clock.now()`, and only NOTES.md warns of this.
- **An empty target can be called matched, if the source's rows are short-lived.** The source always
  has 1,000 rows, each of which lasts 30 s, as sessions might. Nothing ever reaches the target, and the
  delay is 60 s. The check ends matched, with 1,000 caught up, though both of its counts were 1,000
  against 0. This is the first gap of the review above, but needs no damage during the check.

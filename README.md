# copycheck

copycheck is a Stet package that verifies a migration or a replica. Use it when a *target* store should
hold the same millions of rows as its *source*, and reading both in full would be too slow.

A check asks you for counts and fingerprints of key ranges, splits the ranges that disagree, and asks
for rows once they are few. A row that differs may only be a write in transit, so it's *under
suspicion* until your replication delay has passed, and is then *rechecked*. If neither store has
changed it, it's *wrong*, and the report has a *finding* for it. If it has changed and still differs,
it waits again. You get the missing, extra and altered keys, with the alterations grouped by field and
pattern. You can then repair the target, and verify just those ranges again.

## Running a check

The package never touches a store, a file or the clock, so you run the loop. This program is
demo/first_check.stet:

```stet
// Checks a copy of one row, which was cut short.

import copycheck { Check, MemoryStore, Options, Row, RowKey }
import tasks

fn main() {
  var source = MemoryStore(), target = MemoryStore()
  source.put(Row { key: RowKey.of_int(1), fields: Map.of_pairs([("name", "Bartholomew")]) })
  target.put(Row { key: RowKey.of_int(1), fields: Map.of_pairs([("name", "Bartholo")]) })

  var check = Check(Options { delay: 2s })
  loop {
    match check.next(Clock.now()) {
      :ask(requests) => for request in requests {
        store = if request.side is :source { source } else { target }
        reply = store.run(request.query)  // Query your own database here.
        check.answer(request, reply, Clock.now())
      }
      :wait_until(due) => if tasks.sleep(due - Clock.now()) is not :woke { break }
      :done => break
    }
  }

  Console.print("{check.report()}")
}
```

Run it from this folder. It waits out the two seconds of its delay, and then prints its report:

```
$ stet run demo/first_check.stet
status: mismatched
missing: 0
extra: 0
altered: 1 (1)
  name: truncated in 1 row (1: "Bartholomew" -> "Bartholo")
caught up: 0
undecided: 0
unchecked ranges: 0
```

demo/main.stet is a larger example. To use the package in your own project, run
`stet add DIR local/copycheck`, where DIR is this folder, and import `local/copycheck`.

Read the store after `next` returns the request, and not from a cache or an older snapshot. Take the
time for `answer` after the read. The requests can run in any order or side by side, and each is offered
until it's answered, so a failed query can just be dropped. If one keeps failing, pass its request to
`give_up`, or the check won't end. `answer` and `give_up` fail, and change nothing, if the request is
`:not_needed` any more, as the other store's is once you've given up on their range. `answer` also
refuses a reply that doesn't fit its query.

| Call | What it does |
|-|-|
| `Check(options, cuts)` | Starts from the ranges between some keys, if one summary of a whole store would take too long. src/options.stet lists the options. |
| `check.save()`, `Check.resume(saved)` | Turn a check into bytes and back, at any point. The bytes include the rows under inspection and the wrong ones, so guard them as you do the data. |
| `check.give_up(request)` | Stops work on the request's range. Its wrong rows stay, and rows under suspicion are left undecided. The range is mismatched if it has a wrong row, and otherwise unchecked. |
| `check.retry()` | Gives another round to whatever was left unchecked or undecided, or was given up on. It looks at a wrong row only to finish a verification that had stopped. |
| `check.verify_again()` | Takes up every mismatched range again, to judge all of its keys afresh. It does the same where a finding was taken back and hasn't been judged since. |
| `check.set_delay(delay)` | Changes the allowed delay, at any point. `check.options` shows it, and a save keeps it. |
| `check.report()` | Returns what's known so far. |
| `report.status()`, `report.ranges(status)` | Say what's `:matched`, `:mismatched` or `:unchecked`. |
| `report.missing()`, `extra()`, `altered()` | Return the wrong rows' keys. `report.findings` has the rows themselves. |
| `report.by_field()`, `by_pattern()`, `groups()` | Group the alterations by field, by pattern or by both. src/pattern.stet lists the patterns. |
| `report.repair_plan(max_deletes)` | Returns a repair for each wrong row. |
| `report.mended` | Lists the keys that were wrong or taken back when you verified again, and are now neither wrong nor undecided. |

A check that's `:done` may still have unchecked ranges and `undecided` keys, where rows changed at
every reading, where replies kept falling short, where you gave up, or where a store holds a key more
than once, which `report.repeated` lists. Only a status of `:matched` says that the stores were seen to
agree on every key. Read [Limits](#limits) before you rely on it.

## Changing the delay

If you learn that the replica runs more or less behind than you guessed, call `check.set_delay(60s)`
and carry on with the loop. No matched range is read again, and no recheck is used up.

- Rows under suspicion wait for the new delay, from the reading that they were already waiting from.
  Call `next` again, since an earlier `:wait_until` is out of date, and a check that was `:done` may
  have work again.
- **A longer delay can take a finding back.** A wrong row whose two readings weren't more than the new
  delay apart may only have been in transit. It's undecided and out of the plan until it has been read
  again, and counts as caught up if it then agrees. It's read when it's due, even where the check had
  stopped by itself.
- Requests that you've taken are still accepted, but a recheck's may be `:not_needed`. So if you set
  a different delay between every `next` and its `answer`, no recheck may ever finish.
- Only a range that you gave up on stays so, until a retry or a verification takes it up.

If you've applied repairs, you can call `verify_again` before or after you make the delay longer, so
long as you answer no request in between. It also takes up a range whose findings were taken back.

## Repairing the target

You can ask for a plan at any point, and that changes nothing. Apply it, verify again, and then run
the same loop as before. Do that as often as you like.

```stet
for repair in check.report().repair_plan(max_deletes: 100) {
  if not target.apply(repair) { Console.print("{repair.key()} has changed, and was skipped") }
}

check.verify_again()
```

A plan has the deletes, then the updates and then the inserts, each in key order. If it has more
deletes than you allow, as a check against an empty source would, it fails with `TooManyDeletes`,
which says how many it has.

| Repair | What to do | In SQL, roughly |
|-|-|-|
| `:delete(held)` | Delete the extra row. | `delete from t where id = $key` |
| `:update(held, changes)` | Set each field in `changes` to its `:text(…)` or to `:null`, or remove it if it's `:absent`. | `update t set name = $name where id = $key` |
| `:insert(row)` | Insert the row as the source had it. | `insert into t values (…) on conflict do nothing` |

**Apply a repair only if the target still holds just `repair.expected()`,** which is the row that the
check read, with its version, or none. Otherwise skip it, or you may overwrite a later write. In a
real store, the test and the write have to be one transaction:

```sql
begin;
select * from t where id = $key for update;
-- Make Rows of that as you do for a query. Unless there's just the expected row, with the same
-- fields and version, or no row where none is expected, roll back and skip the repair.
update t set name = $name, version = version + 1 where id = $key;
commit;
```

`for update` can't lock a row that isn't there, so an insert relies on a unique key. If the table has
none, lock the table. A repair is a write like any other, so it has to change the row's version.

That only guards the target. **The source may have changed since it was read,** so a repair may write
old fields, put back a row that has been deleted, or delete one that has been added. Only verifying
again can show that.

`verify_again` leaves the other ranges alone, and refuses replies to earlier requests about those that it
takes up. If your workers can outlive a crash, save just after it, so that this holds after a resume
too. A wrong row stays wrong until new replies show otherwise:

- If the stores agree on it, it's mended, and isn't counted as caught up. The printed report then has
  a line such as `mended: 3 (2, 5, 12)`.
- If both hold just what they held, it stays wrong, with no new wait. If a longer delay has taken its
  finding back, it still waits from its first reading.
- If it differs in another way, even by a version, it's undecided and out of the plan, and gets the
  whole delay like any other row. So does a neighbor that a repair damaged. A key that's now repeated
  stays undecided.

## Connecting a store

A store answers four queries. A range includes `from` and not `until`, and either may be open.

| Query | Reply | In SQL, roughly |
|-|-|-|
| `:summary(range)` | `:summary(Summary { count, fingerprint })` | `count(*)`, and a sum of a hash of each row |
| `:every_nth_key(range, n)` | `:keys(keys)` | the keys whose `row_number()` is n + 1, 2n + 1, … |
| `:rows(range, limit)` | `:rows(rows)` | `where id >= $from and id < $until limit $limit` |
| `:rows_by_key(keys)` | `:rows(rows)` | `where id = any($keys)` |

- **Keys** are numbers, texts or several of them: `RowKey.of([:text("eu"), :int(7)])`. `columns()`,
  `as_int()` and `as_text()` read one back. Every key in a query is one that you supplied. Compare
  texts by their bytes, as with `collate "C"`, and write a binary key in hex.
- **Fields** are texts or nulls. Write a value the same way for both stores. A null, an empty text and
  an absent field all differ, and the order of the fields doesn't matter.
- **Fingerprints** can be anything that covers the keys and fields and is worked out alike on both
  sides. A range whose summaries are equal isn't read, so use a good hash. `Summarizer` has one.
- **A range's rows** have to be whole. If your store returns pages, fetch them all, up to `limit`. A
  reply with fewer rows than the range's summary counted is noticed, and the range is split until its
  rows fit.
- **Rows by key** may be cut short, so long as you return at least one row if there is any. What such
  a reply can't settle is read by range. A `:rows_by_key` has at most twice `row_limit` keys.
- **Every nth key** may be a rough sample.
- **Versions.** If the source is being written to, set `Row.version` **in both stores** to something
  that changes with every write. Each may use its own, but the target's has to change even if it
  merges several writes that leave the row as it was.

## Limits

**A bad copy can end matched** in these cases.
- A row is damaged after it agreed. A matched range is never read again, and a recheck only judges the
  rows that differed, even if it reads others. It takes a new check to be sure of finding such damage.
- The target drops only rows that last less than the delay, so they're gone before their recheck. If a
  recheck finds a range's target empty, it does put the source's new rows under suspicion too, and the
  range ends unchecked if that goes on. But a target that nothing reaches can still match, if the
  source's short-lived rows leave each range empty in turn. That has been seen with five scattered
  keys and a `row_limit` of 2.
- A save is resumed on other stores. It doesn't record which two it's about.
- A save is from the first release, which kept no row counts. It still loads, but it can't tell that a
  range's rows were cut short, so start such a check afresh.
- A reply of a range's rows leaves out a bad row, and new rows make up the count.
- Two ranges that differ have the same count and fingerprint.
- Both stores repeat the same rows. Their summaries are equal, so the repeated key may not be seen.

**A good row can be blamed** in these cases.
- The target is further behind than the delay, or your clock jumps forward and cuts the wait short. A
  clock that's set back only makes the check wait longer.
- The rows have no versions, and one changes and changes back in step with the check. With versions in
  the source alone, a row that's deleted and put back can still be called extra, and with them in the
  target alone, missing.
- A store wrongly returns no rows by key. A row may then be called missing or extra, though it has
  arrived since it was first read.

**Repeated keys** are left undecided, and have limits of their own.
- A key that gains many copies while it's under suspicion is fetched in full, since a query by key has
  no limit.
- If a row under suspicion gains a second copy, and a short reply by key hides that, the row may be
  called wrong instead of repeated.
- The neighbors of a key with more copies than `row_limit` are found by their positions, so a rough
  sample of every nth key may leave them unchecked.

**Some ways of running a check are slow.** test/millions.stet shows the usual cost. It checks 3 million
rows, of which 20,100 are wrong, by reading 65,000 from the two stores. Optimized, that takes about 4 s
and under 60 MB, including the stores' work.
- Very many cuts slow the check, and so does raising `next`'s `limit` of 64 to take all requests at
  once. On 100 million rows the check's own work took 3 s, but 8 s with 10,000 cuts, 100 s with
  100,000 cuts, and 80 s with all requests at once.
- A recheck that's due can wait for the ranges with lower keys, and its rows are undecided until then.
  One that was due at 5 s ran at 55 s.
- Wrong rows are kept in memory. With all 3 million wrong, a check takes about 25 s and 4 GB. A plan
  for them takes about 5 s and 1 GB more, verifying again takes 3 to 7 s, and setting a longer delay
  takes about 1 s.
- Inserts into a large `MemoryStore` are slow, unless they're at its end. Putting 10,000 into a million
  rows took 13 s. The store is meant for demos and tests.

**Saved data** has these other limits.
- A `RowKey` that you decode from damaged bytes can panic when it's read or printed. `Check.resume`
  tests a checksum, and refuses a damaged save.
- Earlier releases' saves load, but those releases can't read this one's.
- In a save from before empty targets were noticed, a range that was matched against one is looked at
  again. Such a save doesn't say which undecided rows had a finding taken back, so they count as any
  other. Nor does it say why a range stopped, so that counts as given up on, and you have to call
  `retry` after you make the delay longer.

## What's proved

These promises hold whatever the replies are, and after any series of calls.

1. **Every key is accounted for.** In every report, each possible key is in exactly one matched,
   mismatched or unchecked range.
2. **A row is only called wrong if it outlasted the delay.** Both stores were read directly, twice, and
   showed the same two differing rows. The second reading was asked for more than the current delay
   after the first was answered.
3. **A key is only matched if the stores were seen to agree on it,** by equal summaries of a range
   around it, or by a reading of that range's rows.
4. **A write in transit is never blamed,** so long as the target keeps to the delay, each store's
   version changes with every write, a range's rows are whole, and a reply by key has a row if there
   is one.
5. **Resuming a save skips nothing.** It gives back the check as it was when it was saved.
6. **A check ends** if you answer or give up on each request. It's only done once every range has been
   judged in full, or has stopped because you gave up on it or the check could get no further there.
7. **A repair plan mends just the wrong rows.** If two `MemoryStore`s still hold what was found,
   applying it makes every wrong row agree, and changes no other row.

The proofs take your word for what each store held and when, and take equal summaries for equal rows.
"Seen to agree" means once, and not in the latest replies. Resuming an older save forgets the calls
made since, and nothing is proved about those. The proofs are about calls that return, since overflow
and indexes are checked at run time.

### In more detail

The rules below are proved too. proved.stet and the claims in src/check.stet have their exact words.

**Verdicts**
- A reply by key never shows that the stores agree, and only shows a row to be absent if it has no rows
  at all. Nor does a reading show agreement if it repeats the key, reaches its `limit`, or has fewer
  rows than that store's summaries of the range.
- A key isn't matched if the last summaries or reading of its range found rows in the source and none
  in the target.
- A mismatched range has a wrong row, and each of its other keys was seen to agree, or is reported as
  wrong or undecided.
- If just one store has versions, a write in transit can only be blamed when that store lacks the row.
- No reply or retry removes a finding, unless you've asked to verify it again. Even then it takes
  equal summaries, a reading of the range that shows other rows, or a key that's found to be repeated.
- Every undecided key reaches the report, and so does every finding, under the right one of missing,
  extra and altered. `report.findings` is in key order.

**Requests**
- A reply to a request that's still needed is accepted if it fits its query, and a wait always ends in
  requests. Between retries, verifications and changes of the delay, fewer than
  `(119 * max_depth + 6) * (max_rechecks + 1)` replies are accepted about any one key.
- A call that's refused changes nothing, and no reply changes the status of a key outside its range. A
  range is only cut at its own keys.
- Giving up changes no status, finding or undecided key, and stops just that range's requests.

**Changing the delay**
- It takes back just the findings that haven't outlasted the new delay. Their keys are undecided, and
  their ranges have work again, unless you gave up on them. No other range starts or stops.
- It changes no other option and no matched key, and uses up no recheck. Only a recheck's requests stop
  being needed, and setting the same delay changes nothing.
- A recheck that's waiting is due just past the new delay, counted from the latest reading that any of
  its rows waits from. One that's under way either starts again then, or carries on.
- A verification takes up the same ranges as it would have before, and can mend the same rows.

**Repairing and verifying again**
- A plan has a repair for each finding, and no others. Each expects the target's row as it was read,
  and an update names just the fields that differ. A plan is refused just if it has too many deletes.
- `MemoryStore` applies a repair just if it holds the expected row. Your own store's way is up to you.
- Verifying again restarts just the ranges with a row that's wrong or taken back, and refuses their
  earlier requests from then on. The call itself changes no status, finding or undecided key.
- The mended keys are just those that were wrong or taken back at such a call, and are now neither
  wrong nor undecided. In those ranges, such a row is only mended, and a key only matched, if the stores
  were seen to agree on it in replies that were accepted after the call.

## What's only tested

- A check reaches a verdict where it can, and takes few queries, few rows and little time.
- Short replies by key lead to the findings that whole ones would, a key with many copies is named, and
  every key in a query is one that you supplied.
- A clock that's set back doesn't get a write in transit blamed, and a request that was given up on
  stays refused after a retry.
- Keys are in the right order, and a range has the right keys. The proofs share both with the code.
- Verifying again does mend a row that agrees, and takes no wait for one that's as it was.
- A recheck starts again if it began too soon for a new delay.
- A row whose finding is taken back keeps its first reading, counts as taken back until it's judged,
  and is read again before the check is done.
- A longer delay and a verification lead to the same report in either order.
- A recheck that finds the target empty puts each of the source's rows under suspicion.
- Earlier releases' saves load and carry on, and a damaged save is refused.
- Fingerprints, `MemoryStore`'s replies and versions, and the order of a plan are as described.
- A report has the right patterns, groups, `repeated`, `caught_up` and printed text. Its other lists
  are in key order, and no list has a key twice.

One test runs a check against a simulated live replica, with lost and repeated replies and crashes.
Others repair that replica, keep changing its delay, or use stores that return pages, cut replies
short, fail some queries or hold a key up to a billion times. No test uses a real database.

To run the proofs and the tests, use `stet prove --thorough` and `stet test --thorough --scripts`.

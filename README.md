# copycheck

A Stet package that verifies a migration or a replica without reading both stores in full.

It asks you for counts and fingerprints of key ranges, splits the ranges that disagree, and asks for
rows once they are few. A row that differs is read again after your replication delay, to tell real
damage from a write in transit. You get the missing, extra and altered keys, with the alterations
grouped by field and pattern, and can then repair the target and verify just those ranges again.
This is what demo/main.stet prints:

    status: mismatched
    missing: 1 (1200)
    extra: 1 (77000)
    altered: 4 (9000, 31000, 31001, 31002)
      name: truncated in 3 rows (31000: "Customer 31000" -> "Customer 3")
      balance: rounded in 1 row (9000: "10.25" -> "10.00")
    caught up: 1
    undecided: 0
    unchecked ranges: 0

## Using it

Add it with `stet add DIR local/copycheck`, where DIR is this folder. The package never touches a
store, a file or the clock, so you run the loop:

```stet
import local/copycheck { Check, MemoryStore, Options, Row, RowKey }
import tasks

fn main() {
  var source = MemoryStore(), target = MemoryStore()
  source.put(Row { key: RowKey.of_int(1), fields: Map.of_pairs([("name", "Bartholomew")]) })
  target.put(Row { key: RowKey.of_int(1), fields: Map.of_pairs([("name", "Bartholo")]) })

  var check = Check(Options { delay: 2s })
  loop {
    match check.next(Clock.now()) {
      :ask(requests) => for request in requests {
        store = if request.side is :source { source } else { target }
        reply = store.run(request.query)  // Query your own database here.
        check.answer(request, reply, Clock.now())
      }
      :wait_until(due) => if tasks.sleep(due - Clock.now()) is not :woke { break }
      :done => break
    }
  }

  Console.print("{check.report()}")
}
```

Read the store after `next` returns the request, and not from a cache or an older snapshot. Take the
time for `answer` after the read. Requests can run in any order or all at once, and each is offered
until it's answered, so a failed query can just be dropped. If one keeps failing, pass its request to
`give_up`, or the check won't end. `answer` and `give_up` fail, and change nothing, if the request is
`:not_needed` any more, as the other store's is once you've given up on their range. `answer` also
refuses a reply that doesn't fit its query.

| Call | What it does |
|-|-|
| `Check(options, cuts)` | Starts from the ranges between some keys, if one summary of a whole store would take too long. src/options.stet lists the options. |
| `check.save()`, `Check.resume(saved)` | Turn a check into bytes and back, at any point. The bytes include the rows under inspection and the wrong ones, so guard them as you do the data. |
| `check.give_up(request)` | Stops work on the request's range. Its wrong rows stay, and rows under suspicion are left undecided. The range is mismatched if it has a wrong row, and otherwise unchecked. |
| `check.retry()` | Gives another round to whatever was left unchecked or undecided, or was given up on. It looks at a wrong row only to finish a verification that had stopped. |
| `check.verify_again()` | Takes up every mismatched range again, to judge all of its keys afresh. It does the same where a finding was taken back and hasn't been judged since. |
| `check.set_delay(delay)` | Changes the allowed delay, at any point. `check.options` shows it, and a save keeps it. |
| `check.report()` | Returns what's known so far. |
| `report.status()`, `report.ranges(status)` | Say what's `:matched`, `:mismatched` or `:unchecked`. |
| `report.missing()`, `extra()`, `altered()` | Return the wrong rows' keys. `report.findings` has the rows themselves. |
| `report.by_field()`, `by_pattern()`, `groups()` | Group the alterations by field, by pattern or by both. src/pattern.stet lists the patterns. |
| `report.repair_plan(max_deletes)` | Returns a repair for each wrong row. |
| `report.mended` | Lists the keys that were wrong or taken back when you verified again, and are now neither wrong nor undecided. |

A check that's `:done` may still have unchecked ranges and `undecided` keys, where rows changed at
every reading, where replies kept falling short, where you gave up, or where a store holds a key more
than once, which `report.repeated` lists. Only a status of `:matched` says that the whole copy is good.

**A row that lasts less than the delay can't be called missing,** since it's gone before it's read
again. So a target that drops only some such rows may match. One that has no rows at all in a range
doesn't: a recheck that finds it so puts the source's new rows under suspicion too, and if none of
them lasts, the range ends unchecked.

If a check was saved by a release from before row counts were kept, start it afresh. It still loads,
but it can't tell that a range's rows were cut short. If one was saved before empty targets were
noticed, a range that it had matched against one is looked at again. Where such a save had stopped, it
counts as given up on, so call `retry` after you make the delay longer.

## Changing the delay

If you learn that the replica runs more or less behind than you guessed, call `check.set_delay(60s)`
and carry on with the loop. No matched range is read again, and no recheck is used up.

- Rows under suspicion wait for the new delay, from the reading that they were already waiting from.
  Call `next` again, since an earlier `:wait_until` is out of date, and a check that was `:done` may
  have work again.
- **A longer delay can take a finding back.** A wrong row whose two readings weren't more than the new
  delay apart may only have been in transit. It's undecided and out of the plan until it has been read
  again, and counts as caught up if it then agrees. It's read when it's due, even where the check had
  stopped by itself.
- Requests that you've taken are still accepted, but a recheck's may be `:not_needed`. So if you set
  a different delay between every `next` and its `answer`, no recheck may ever finish.
- Only a range that you gave up on stays so, until a retry or a verification takes it up.

If you've applied repairs, you can call `verify_again` before or after you make the delay longer, so
long as you answer no request in between. It also takes up a range whose findings were taken back.

## Repairing the target

You can ask for a plan at any point, and that changes nothing. Apply it, verify again, and then run
the same loop as before. Do that as often as you like.

```stet
for repair in check.report().repair_plan(max_deletes: 100) {
  if not target.apply(repair) { Console.print("{repair.key()} has changed, and was skipped") }
}

check.verify_again()
```

A plan has the deletes, then the updates and then the inserts, each in key order. If it has more
deletes than you allow, as a check against an empty source would, it fails with `TooManyDeletes`,
which says how many it has.

| Repair | What to do | In SQL, roughly |
|-|-|-|
| `:delete(held)` | Delete the extra row. | `delete from t where id = $key` |
| `:update(held, changes)` | Set each field in `changes` to its `:text(…)` or to `:null`, or remove it if it's `:absent`. | `update t set name = $name where id = $key` |
| `:insert(row)` | Insert the row as the source had it. | `insert into t values (…) on conflict do nothing` |

**Apply a repair only if the target still holds just `repair.expected()`,** which is the row that the
check read, with its version, or none. Otherwise skip it, or you may overwrite a later write. In a
real store, the test and the write have to be one transaction:

```sql
begin;
select * from t where id = $key for update;
-- Make Rows of that as you do for a query. Unless there's just the expected row, with the same
-- fields and version, or no row where none is expected, roll back and skip the repair.
update t set name = $name, version = version + 1 where id = $key;
commit;
```

`for update` can't lock a row that isn't there, so an insert relies on a unique key. If the table has
none, lock the table. A repair is a write like any other, so it has to change the row's version.

That only guards the target. **The source may have changed since it was read,** so a repair may write
old fields, put back a row that has been deleted, or delete one that has been added. Only verifying
again can show that.

`verify_again` leaves the other ranges alone, and refuses replies to earlier requests about those that it
takes up. If your workers can outlive a crash, save just after it, so that this holds after a resume
too. A wrong row stays wrong until new replies show otherwise:

- If the stores agree on it, it's mended, and isn't counted as caught up. The printed report then has
  a line such as `mended: 3 (2, 5, 12)`.
- If both hold just what they held, it stays wrong, with no new wait. If a longer delay has taken its
  finding back, it still waits from its first reading.
- If it differs in another way, even by a version, it's undecided and out of the plan, and gets the
  whole delay like any other row. So does a neighbor that a repair damaged. A key that's now repeated
  stays undecided.

## Connecting a store

A store answers four queries. A range includes `from` and not `until`, and either may be open.

| Query | Reply | In SQL, roughly |
|-|-|-|
| `:summary(range)` | `:summary(Summary { count, fingerprint })` | `count(*)`, and a sum of a hash of each row |
| `:every_nth_key(range, n)` | `:keys(keys)` | the keys whose `row_number()` is n + 1, 2n + 1, … |
| `:rows(range, limit)` | `:rows(rows)` | `where id >= $from and id < $until limit $limit` |
| `:rows_by_key(keys)` | `:rows(rows)` | `where id = any($keys)` |

- **Keys** are numbers, texts or several of them: `RowKey.of([:text("eu"), :int(7)])`. `columns()`,
  `as_int()` and `as_text()` read one back. Every key in a query is one that you supplied. Compare
  texts by their bytes, as with `collate "C"`, and write a binary key in hex.
- **Fields** are texts or nulls. Write a value the same way for both stores.
- **Fingerprints** can be anything that covers the keys and fields and is worked out alike on both
  sides. A range whose summaries are equal isn't read, so use a good hash. `Summarizer` has one.
- **A range's rows** have to be whole. If your store returns pages, fetch them all, up to `limit`. A
  reply with fewer rows than the range's summary counted is noticed, and the range is split until its
  rows fit. A short reply can't be noticed if new rows make up the count, and a bad row that it
  leaves out **may be called matched**.
- **Rows by key** may be cut short, so long as you return at least one row if there is any. What such
  a reply can't settle is read by range. A store that wrongly returns no rows by key **may get a row
  called missing or extra**, though it has arrived since it was first read. A `:rows_by_key` has at
  most twice `row_limit` keys.
- **Every nth key** may be a rough sample. But the neighbors of a key with more copies than
  `row_limit` are found by their positions, so a rough one may leave them unchecked.
- **Versions.** If the source is being written to, set `Row.version` **in both stores** to something
  that changes with every write. Each may use its own, but the target's has to change even if it
  merges several writes that leave the row as it was. With no versions, a good row that changes and
  changes back in step with the check can be blamed. With them on the source alone, one that's
  deleted and put back can still be called extra, and with them on the target alone, missing.

test/millions.stet checks 3 million rows, of which 20,100 are wrong, by reading 65,000 from the two
stores. Optimized, that takes about 4 s and 33 MB, including the stores' work, and a longer delay,
planning and verifying twice more take under a second. Wrong rows are kept in memory, so with all 3 million wrong
a check takes about 25 s and 4 GB. A plan for them takes about 5 s and 1 GB more, and verifying again
3 to 7 s. A longer delay that takes them all back takes about 1 s to set.

## What's proved

These hold whatever the replies are, after any series of calls. "The delay" is the one that was set
last. A *reading* is a read of the target and then of the source, and a *look* at a range is a reading
of all its rows or both stores' summaries of it. A range has *stopped* if you gave up on it, or if the
check ran out of `max_rechecks` or `max_depth` there, as it does where a key is repeated or a row keeps
changing. A row counts as *taken back* from when a longer delay takes its finding back until it's
judged again. proved.stet has the laws, and src/evidence.stet their terms.

**Verdicts**
- In every report, each possible key is in exactly one matched, mismatched or unchecked range.
- A row is called wrong only if one reading showed it differing, and another showed the same two rows.
  The second was asked for more than the delay after the first was answered. A reply by key only shows
  a row to be absent if it has no rows at all.
- A key is matched only if the stores were seen to agree on it: they gave equal summaries of a range
  around it, or a reading of that range had the same fields for it on both sides, or no row. A reply
  by key never counts. Nor does one that repeats the key, reaches its `limit`, or has fewer rows than
  that store's summaries of the range.
- A key isn't matched if, at the last look at its range, the source had rows there and the target had
  none.
- In a mismatched range, every key was seen to agree in that way, or is reported as wrong or
  undecided, and at least one is wrong.
- A write in transit is never blamed, if the target is at most the delay behind, a range's rows are
  whole, a reply by key has a row if there is one, and each store's version changes with every write.
  If just one store has versions, a good row can only be blamed when that store doesn't have it.
- No reply or retry takes a finding back, unless you've asked to verify it again. Even then it takes
  equal summaries, a reading of the range that shows other rows, or a key that's found to be repeated.
- Every finding reaches the report, under the right one of missing, extra and altered, and so does
  every undecided key. `report.findings` is in key order.

**Running a check**
- Resuming a save gives back the check as it was when it was saved.
- A check is done only when every range has been judged in full or has stopped.
- A check ends if you answer or give up on each request. A reply to one that's still needed is
  accepted if it's of the right kind and has only keys that were asked about, and a wait always ends
  in requests. Between retries, verifications and changes of the delay, fewer than
  `(119 * max_depth + 6) * (max_rechecks + 1)` replies are accepted about any one key.
- A refused reply changes nothing, and no reply changes the status of a key outside its range. A
  range is only cut at its own keys.
- Giving up changes no key's status, no finding and no undecided key. Afterwards no request for that
  range is needed, and the other ranges' still are. It's refused just if the request isn't needed, and
  then changes nothing.

**Changing the delay**
- It takes back just the findings that haven't outlasted the new delay, and their keys are undecided.
  It leaves the other options alone, and setting the same delay changes nothing.
- The same keys are matched as before, and no request about them is needed. No recheck is used up,
  and only a recheck's requests stop being needed.
- A recheck that's waiting is due just past the new delay, counted from the latest reading that any
  of its rows waits from. One that's under way either starts again then, or carries on.
- A range in which a finding is taken back has work to do again, unless you gave up on it. Every other
  range has stopped just if it had before.
- A verification takes up the same ranges as it would have before, and can mend the same rows.

**Repairing and verifying again**
- A plan has a repair for each finding, and no others. Each expects the target's row as it was read,
  and an update names just the fields that differ. A plan is refused just if it has more deletes than
  you allow, and the refusal has their number.
- `MemoryStore` applies a repair just if it holds the expected row, and otherwise changes nothing. If
  both stores still hold what was found, applying a plan makes every wrong row agree, and changes no
  other row. Your own store's way of applying one is up to you.
- Verifying again starts the work over on every range with a row that's wrong or taken back, and leaves
  the others as they were. The call itself changes no status, finding or undecided key. Those ranges'
  earlier requests are refused from then on.
- The mended keys are just those that were wrong or taken back when you verified again, and are now
  neither wrong nor undecided.
- In a range that's verified again, such a row is only mended, and a key only matched, if the stores
  were seen to agree on it in replies that were accepted after that call.

**Where the proofs stop**
- They take your word for what each store held and when, and take equal summaries for equal rows.
- "Seen to agree" means once, and not in the latest replies. Unless it finds the target empty, a
  recheck only judges the rows that differed, so **a row that's damaged after it agreed can end up
  matched, even if the recheck read it.**
- Resuming an older save forgets the calls made since, and nothing is proved about those.
- They're about calls that return: overflow and indexes are checked at run time.

**Only tested**
- That a check reaches a verdict instead of leaving a range unchecked or a row undecided, and how few
  queries and rows and how little time that takes.
- That short replies by key lead to the findings that whole ones would, that a key with many copies
  is named, and that every key in a query is one that you supplied.
- That a clock that's set back doesn't get a write in transit blamed, and that a request that was
  given up on stays refused after a retry.
- The order of keys and which keys a range has, which the proofs share with the code.
- That verifying again does mend a row that agrees, and takes no wait for one that's as it was.
- That a recheck that's under way starts again if it began too soon for a new delay, and that a row
  whose finding is taken back waits from its first reading, even if a verification finds it as it was.
- That such a row is read again before the check is done, and counts as taken back until it's judged.
- That a longer delay and a verification lead to the same report in either order.
- That a recheck that finds the target empty puts each of the source's rows under suspicion.
- The order of a plan, and that earlier releases' saves load.
- Fingerprints, `MemoryStore`'s replies and versions, and the refusal of a damaged save.
- In a report: patterns, groups, `repeated`, `caught_up`, the printed text, the order of the other
  lists, and that no list has a key twice.

One test runs a check against a live replica, with lost and repeated replies, with crashes, and with
versions in one store or both, another repairs that replica and verifies it again, and a third keeps
changing its delay. Others use stores that return pages, cut replies by key short, fail some queries
or hold a key up to a billion times. No real database has been tried.

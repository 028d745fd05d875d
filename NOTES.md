# Notes

## Open questions
None.

## Rules that must always hold
1. Every key is in exactly one range, which is matched, mismatched or unchecked.
2. A row is called wrong only after it was read from both stores, and the disagreement outlasted
   the allowed delay. That's the delay that the check has now.
3. A write that is only in transit is never reported as damage, if the target keeps to the delay and
   each store gives the row a version that changes with every write. The versions needn't be alike.
   A row needs none if no write ever gives it fields that it has had before.
4. A range is called matched only if the two stores were seen to agree on it.
5. Resuming a saved check never skips a range.
6. A check ends if each request gets a reply that fits its query or is given up on, whatever rows the
   stores hold.
7. A reply by key that's cut short never gets a bad row cleared or a good row blamed.
8. Giving up never makes a key matched or a row wrong, and never takes a finding back.
9. On stores at rest, applying the repair plan makes every wrong row agree, and changes no other row.
10. A repair never changes a row that isn't just as the check read it.
11. A row is called mended only if both stores were seen to agree on it after the caller asked to
    verify again.
12. A range is only cut at its own keys.
13. Changing the delay never makes the check read a matched range again.
14. A range isn't matched if, at the check's last look at it, the source had rows there and the target
    had none.
15. With no replies between them, the order of a longer delay and a verification makes no difference
    to the report that the check ends with.
16. A finding that's taken back is looked at again before the check is done, unless the caller gives
    up on its range.

## Other rules
- The delay runs from the end of one reading to the start of the next, and has to be exceeded. A
  change to the row in either store starts it again.
- When the delay is changed, rows under suspicion wait for the new one, from the reading that they
  were waiting from. That uses up none of their rechecks. A recheck that has had a reply carries on
  if it began late enough for the new delay. Any other starts again, and its requests are refused. So
  may that of a key with too many copies to read.
- A wrong row whose two readings weren't more than the new delay apart is undecided again, and waits
  from the first of them. It's rechecked with its range's other suspects, once they're all due. The
  range gets a new `max_rechecks`, even if the check had stopped there by itself, but one that the
  caller gave up on stays so. Shortening the delay again doesn't make the row wrong without a recheck.
- If a verification runs out of `max_depth` before it has read such a row, the row is rechecked by
  key, and the verification then has one more try. That uses up a recheck.
- If taking findings back leaves a range with more than twice `row_limit` rows under suspicion, as
  only an empty target's rechecks can, they aren't asked for by key. The whole range is judged afresh
  when it's due.
- A row with no version may be called wrong, though it only changes and changes back.
- A damaged row that's always being written stays undecided, and its range isn't matched.
- Whole rows that agree outrank summaries that differed.
- The caller's clock is trusted. If it's set back, the check waits longer, and if it jumps forward,
  the wait is cut short.
- A range's rows aren't compared if a store returns fewer than its summary counted. The range is
  halved and counted again, or just counted again if the reply was empty. That uses up `max_depth`,
  and then the range is left unchecked.
- A reply by key can only show that a row is unchanged or repeated, since it may have left out the
  row or a second copy of it. For any other row, the range is summarized again, and read or narrowed
  if need be. That's part of the same recheck, has a `max_depth` of its own, and only judges the rows
  that differed. If it keeps contradicting the replies by key, the row is left undecided.
- But if that recheck finds rows in the source and none in the target, it reads the whole range, and
  each row that differs comes under suspicion unless it's already in doubt. That's so even if the
  target gains rows before they're read. The range gets no extra rechecks, so rows that its last one
  finds are left undecided.
- A row that differs and then gains a second copy, which a short reply by key hides, may be called
  wrong. The owner has accepted that.
- A repeated key is undecided, and not wrong. It's read again like any row that differs, and the
  other rows in its range are judged as usual. Where both stores repeat the same rows, their
  summaries are equal, so it may not be seen.
- A key with too many copies to read is cut off in a range of its own, which ends at the next key
  that either store has. It's rechecked by summaries, and its copies are only fetched in full if it
  gained them while under suspicion. Cutting it off takes about two levels of `max_depth`, and if
  those have run out, the key isn't named.
- Giving up on a request stops all work on its range until a retry or a verification takes it
  up. Replies to the range's earlier requests are refused even after that.
- A recheck that's due may wait until the ranges with lower keys have no work to do.
- A verdict is about the time of the reading. A matched range is never looked at again. A wrong row
  is looked at once each time the caller verifies again or a longer delay puts it back under
  suspicion, and a retry only finishes a look that had stopped.
- Verifying again also takes up a range with a row whose finding was taken back and hasn't been judged
  since. A recheck has judged it once it finds it agreeing, wrong, repeated or differing in a new way.
- Verifying again gives each range that it takes up a new `max_depth` and `max_rechecks`. A row there
  that was under suspicion stays undecided, and its delay starts again from the new reading. But one
  whose finding was taken back still waits from its first reading, if every reading since has found
  it just as it was. If that wait is over, the verification's own reading calls it wrong.
- If a range is split while it's verified again, a piece with no wrong row is unchecked until it has
  been judged. A range whose wrong rows it has all found changed is unchecked too. It takes a
  retry, and not another verification, to take up either if it's given up on.
- A key that was wrong or taken back when the caller verified again never adds to `caught_up` after
  that. Any other adds one each time it catches up, even if a shorter delay had it called wrong. A
  write that caught up before its key was ever wrong stays counted, even if the key is later mended.
- A mended key stops being listed if a later verification of its range finds that it differs, or a
  recheck finds it in the source and the range's target empty.
- A plan that has exactly as many deletes as are allowed is given. An update names its fields in
  the order of their names.
- `MemoryStore` adds a `+` to the version of a row that a repair updates, since a version has to
  change with every write. An inserted row has the source's version.
- A mismatched range has at least one wrong row, and may have good or undecided ones too.
- A null, an empty text and an absent field all differ. The order of fields doesn't matter.
- Each altered field gets one pattern, and truncation is the last to be tried. So `1.25` to `1.2` is
  rounded, and a lost trailing space is a change of whitespace.
- Two values that are both plain numbers are never compared as times. `20260304` is still the same
  time as `2026-03-04`.
- A printed report escapes control characters and direction marks in keys, field names and values.
- A check that's resumed from a save made before a verification can't tell that verification's
  requests from those of its own next one. So if workers can outlive a crash, the caller has to save
  just after verifying again.
- An earlier release's save doesn't say which undecided rows had a finding taken back, so they count
  as any other.
- A save doesn't record which stores it's about, so the caller has to resume it on the same two.

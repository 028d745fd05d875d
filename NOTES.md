# Notes

## Open questions
None.

## Rules that must always hold
1. Every key is in exactly one range, which is matched, mismatched or unchecked.
2. A row is called wrong only after it was read from both stores, and the disagreement outlasted
   the allowed delay. That's the delay that the check has now.
3. A write that is only in transit is never reported as damage, if the target keeps to the delay and
   each store gives the row a version that changes with every write. The versions needn't be alike.
   A row needs none if no write ever gives it fields that it has had before.
4. A range is called matched only if the two stores were seen to agree on it.
5. Resuming a saved check never skips a range.
6. A check ends if each request gets a reply that fits its query or is given up on, whatever rows the
   stores hold.
7. A reply by key that's cut short never gets a bad row cleared or a good row blamed.
8. Giving up never makes a key matched or a row wrong, and never takes a finding back.
9. On stores at rest, applying the repair plan makes every wrong row agree, and changes no other row.
10. A repair never changes a row that isn't just as the check read it.
11. A row is called mended only if both stores were seen to agree on it after the caller asked to
    verify again.
12. A range is only cut at its own keys.
13. Changing the delay never makes the check read a matched range again.
14. A range isn't matched if, at the check's last look at it, the source had rows there and the target
    had none.
15. With no replies between them, the order of a longer delay and a verification makes no difference
    to the report that the check ends with.
16. A finding that's taken back is looked at again before the check is done, unless the caller gives
    up on its range.

## Other rules
- Whole rows that agree outrank summaries that differed.
- If a store returns fewer of a range's rows than it counted, the range is halved and counted again,
  or just counted again if the reply was empty. Each try uses a level of `max_depth`.
- A reply by key can only show that a row is unchanged or repeated. For any other row, the same
  recheck summarizes the range again, and reads or narrows it, with a `max_depth` of its own. If that
  keeps contradicting the replies by key, the row is left undecided.
- Once a recheck has found the target empty, each row that differs comes under suspicion, even if the
  target gains rows before they're read. Rows that are already in doubt keep their readings. The range
  gets no extra rechecks, so rows that its last one finds are left undecided.
- A repeated key is rechecked like any row that differs, and its neighbors are judged as usual. One
  with too many copies to read is cut off in a range that ends at either store's next key, and is
  rechecked by summaries. That takes about two levels of `max_depth`, or else the key isn't named.
- When the delay is changed, a recheck carries on only if it has had a reply and began late enough for
  the new delay. That of a key with too many copies to read may start again even so.
- A row whose finding is taken back is rechecked with its range's other suspects, once they're all
  due, and the range gets a new `max_rechecks`. If that makes more than twice `row_limit` suspects, the
  whole range is judged afresh instead. Shortening the delay again doesn't spare the row its recheck.
- Such a row has been judged once a recheck finds it agreeing, wrong, repeated or differing in a new
  way. A verification's own reading calls it wrong, if every reading has found it unchanged and its
  wait is over. If the verification runs out of `max_depth` first, the row is rechecked by key, and the
  verification has one more try. That uses up a recheck.
- Verifying again gives each range that it takes up a new `max_depth` and `max_rechecks`. Any other row
  there that was under suspicion stays undecided, and its delay starts again from the new reading.
- During a verification, a piece of the range that has no wrong row is unchecked until it has been
  judged, and so is a range whose wrong rows have all changed. If the caller gives up on either, it
  takes a retry, and not another verification, to take it up.
- A key adds one to `caught_up` each time it catches up, even if a shorter delay had it called wrong.
  It adds no more once it has been wrong or taken back at a verification, but what it added stays.
- A mended key stops being listed if a later verification of its range finds that it differs, or a
  recheck finds it in the source and the range's target empty.
- An update names its fields in the order of their names. `MemoryStore` adds a `+` to the version of a
  row that it updates, and an inserted row has the source's version.
- Each altered field gets one pattern, and truncation is the last to be tried. So `1.25` to `1.2` is
  rounded, and a lost trailing space is a change of whitespace. Two plain numbers are never compared
  as times, though `20260304` is the same time as `2026-03-04`.
- A printed report escapes control characters and direction marks in keys, field names and values.

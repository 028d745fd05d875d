# Notes

## Rules that must always hold
1. Every key is in exactly one range, which is matched, mismatched or unchecked.
2. A row is called wrong only after it was read from both stores, and the disagreement outlasted
   the allowed delay.
3. A write that is only in transit is never reported as damage.
4. A range is called matched only if the two stores were seen to agree on it.
5. Resuming a saved check never skips a range.

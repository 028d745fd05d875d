// Cuts off a key that has too many copies to read, in a range of its own. src/search.stet finds
// where that range ends.

part of segment

// Returns the first key of the range that was sampled, if the sample has that one and no other.
fn crowded_key(sample: [RowKey], query: Query) -> RowKey? {
  :every_nth_key(range, _) = query else return none
  if sample.all(key => range.from == key) { sample.first() } else { none }
}

// Takes a reply to the search, which is of the target and then of the source. Returns where to cut
// the range, once both are over.
fn Segment.continue_search(
  edit self,
  take search: Search,
  take reply: Reply,
  query: Query,
  now: Moment,
  options: Options,
) -> List<RowKey> fails Refusal {
  proved require @stage is :searching(_)

  if not search.accept(reply, query) {
    @stage = :searching(search)
  } else if search.side is :target {
    of_source = Search(search.crowded, :source, @counted.source)
    @stage = :searching(Search { ..of_source, next: search.next })
  } else {
    return @end_search(search, now, options)
  }

  []
}

// Returns where to cut off the other keys. If there are none, the crowded key is a suspect.
fn Segment.end_search(edit self, search: Search, now: Moment, options: Options) -> List<RowKey> {
  proved require @stage is :searching(_)

  // A row may be gone from both stores, and can't be cleared while it shares this range.
  unjudged = @keys_to_judge().filter(key => key != search.crowded).min()
  if (search.next else unjudged) is some(cut) {
    @narrow()
    return [cut]
  }

  // A key that's already wrong stays so, until the caller verifies it again.
  if not @is_verifying() and @findings.any(finding => finding.key == search.crowded) {
    @stage = :ran_out
    return []
  }

  @is_crowded = not @is_only_about_suspects()
  @verify_findings(_ => false)
  @end_pass()
  if not @suspects.any(suspect => suspect.is_repeated) {
    @suspects = [Suspect.crowded(search.crowded, now)]
  }

  @plan_recheck(options)
  []
}

// The keys that the survey under way has to clear or keep.
fn Segment.keys_to_judge(self) -> List<RowKey> {
  suspected = @suspects.map(suspect => suspect.key)
  if @is_verifying() { suspected + @findings.map(finding => finding.key) } else { suspected }
}

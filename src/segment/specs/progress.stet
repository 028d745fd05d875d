// A bound on the replies that a segment may still take, which shows that a check ends.

part of segment

// The most replies that any one key in the range may still take.
internal spec fn Segment.replies_left(self, options: Options) -> Int {
  claim result >= 0 and (result == 0) == @is_finished()

  levels = max(options.max_depth - @depth, 0)
  unfinished = max(options.max_rechecks - @rechecks, 1)
  later_rechecks = unfinished - if @pass is :recheck | :recheck_in_verification { 1 } else { 0 }
  after_survey = later_rechecks * replies_per_recheck(options)
  after_reading = replies_per_level * levels + after_survey
  after_search = replies_per_level * max(levels - 1, 0) + 4 + after_survey
  match @stage {
    :summarizing(first) => after_reading + if first is none { 4 } else { 3 }
    :reading_target => after_reading + 2
    :reading_source(_) => after_reading + 1
    :splitting(_, _) => after_search + 2 * replies_per_search + 1
    :searching(search) => after_search
      + search.halvings
      + 1
      + if search.side is :target { replies_per_search } else { 0 }
    :rereading_target(_) => after_survey + replies_per_recheck(options)
    :rereading_source(_) => after_survey + replies_per_recheck(options) - 1
    :settled | :ran_out | :given_up => 0
  }
}

// The first survey and each recheck's have `max_depth` levels, of at most 119 replies.
pub spec fn most_replies_for_a_key(options: Options) -> Int {
  (119 * options.max_depth + 6) * (options.max_rechecks + 1) - 2
}

const replies_per_search = most_halvings + 1

// Each level of narrowing takes at most two summaries, two reads, a split and a search of each
// store.
const replies_per_level = 5 + 2 * replies_per_search

// A recheck takes two reads by key, and may take a survey.
spec fn replies_per_recheck(options: Options) -> Int {
  2 + replies_per_level * options.max_depth + 4
}

// What a check has found so far.

import ./alteration { Alteration, Group }
import ./evidence { was_seen_to_agree, was_shown_wrong }
import ./key { KeyRange, RowKey }
import ./partition { Partition }
import ./pattern { Pattern }
import ./query { Exchange }
import ./repair { Repair, TooManyDeletes }
import ./segment { Segment, Status }
import ./suspect { Delay, Finding, includes }

pub data Span { range: KeyRange, status: Status }

// Every list is in the order of its keys.
pub data Report {
  // These cover the key space exactly once. A mismatched span has at least one wrong row.
  spans: List<Span>,
  findings: List<Finding>,
  // Rows that differed when they were last read, but may only have been in transit or are repeated.
  undecided: List<RowKey>,
  // The undecided keys for which a store has more than one row.
  repeated: List<RowKey> = [],
  // How many rows differed at first and then agreed, without having been wrong.
  caught_up: Int,
  // Keys that were once wrong, and are now neither wrong nor undecided.
  mended: List<RowKey> = [],
}

internal fn Report.of(segments: Partition<Segment>) -> Report {
  claim every span in result.spans {
    any index, segment in segments.values {
      segment.status() == span.status and segments.range(index).is_within(span.range)
    }
  }

  claim every finding: Finding {
    includes(result.findings, finding)
      == any segment in segments.values { includes(segment.findings, finding) }
  }

  claim every key: RowKey {
    (any finding in result.findings { finding.key == key }) == any segment in segments.values {
      any finding in segment.findings { finding.key == key }
    }
  }

  claim every key: RowKey {
    result.undecided.has(key) == any segment in segments.values {
      any suspect in segment.suspects { suspect.key == key }
    }
  }

  claim every key: RowKey {
    result.mended.has(key) == any segment in segments.values {
      segment.once_wrong.has(key) and not segment.has_doubt_about(key)
    }
  }

  // A segment has its findings in the order that they were confirmed.
  var findings = segments.values.flat_map(segment => segment.findings)
  findings.sort_with((a, b) => a.key < b.key)

  Report {
    spans: spans_of(segments.merged_by(segment => segment.status())),
    findings,
    undecided: segments.values.flat_map(segment => segment.suspects.map(suspect => suspect.key)),
    repeated: segments.values.flat_map(segment => segment.repeated_keys()),
    caught_up: segments.values.sum(segment => segment.caught_up),
    mended: mended_keys_of(segments.values),
  }
}

fn mended_keys_of(segments: [Segment]) -> List<RowKey> {
  claim every key: RowKey {
    result.has(key) == any segment in segments {
      segment.once_wrong.has(key) and not segment.has_doubt_about(key)
    }
  }

  segments.flat_map(segment => segment.mended_keys())
}

fn spans_of(statuses: Partition<Status>) -> List<Span> {
  claim every key: RowKey { covers_once(result, key, statuses.value_at(key)) }
  claim result.size == statuses.values.size and every index, span in result {
    span.range == statuses.range(index) and span.status == statuses.values[index]
  }

  List.filled_by(statuses.values.size, index => Span {
    range: statuses.range(index),
    status: statuses.values[index],
  })
}

// Whether exactly one span has the key, and that span has this status.
pub spec fn covers_once(spans: [Span], key: RowKey, status: Status) -> Bool {
  any index in 0..spans.size {
    spans[index].status == status
      and every other in 0..spans.size { spans[other].range.has(key) == (other == index) }
  }
}

// Whether this log of replies bears out every finding, and the status of every key.
pub spec fn Report.is_shown_by(self, log: [Exchange], delay: Delay) -> Bool {
  (every finding in @findings { was_shown_wrong(finding, delay, log) })
    and (every key: RowKey {
      any span in @spans { span.range.has(key) }
    })
    and (every span in @spans { span.status is not :mismatched or @finds_one_in(span.range) })
    and every span in @spans {
      every key: RowKey {
        if span.range.has(key) { @may_give(span.status, key, log) }
      }
    }
}

internal spec fn Report.finds_one_in(self, range: KeyRange) -> Bool {
  any finding in @findings { range.has(finding.key) }
}

internal spec fn Report.may_give(self, status: Status, key: RowKey, log: [Exchange]) -> Bool {
  is_wrong = any finding in @findings { finding.key == key }
  match status {
    :matched => was_seen_to_agree(key, log) and not is_wrong and not @undecided.has(key)
    :mismatched => was_seen_to_agree(key, log) or is_wrong or @undecided.has(key)
    :unchecked => not is_wrong
  }
}

// The status of the stores as a whole. One wrong row makes them mismatched, even if some ranges are
// still unchecked.
pub fn Report.status(self) -> Status {
  claim (result is :matched) == every span in @spans { span.status is :matched }
  claim (result is :mismatched) == any span in @spans { span.status is :mismatched }

  if @spans.any(span => span.status is :mismatched) { return :mismatched }
  if @spans.any(span => span.status is :unchecked) { :unchecked } else { :matched }
}

pub fn Report.ranges(self, status: Status) -> List<KeyRange> {
  claim every span in @spans { span.status != status or result.has(span.range) }
  claim every range in result { @spans.has(Span { range, status }) }

  @spans.filter(span => span.status == status).map(span => span.range)
}

// Keys that only the source has.
pub fn Report.missing(self) -> List<RowKey> {
  claim every key: RowKey {
    result.has(key) == @finds(key, in_source: true, in_target: false)
  }

  @keys_where(finding => finding.target is none)
}

// Keys that only the target has.
pub fn Report.extra(self) -> List<RowKey> {
  claim every key: RowKey {
    result.has(key) == @finds(key, in_source: false, in_target: true)
  }

  @keys_where(finding => finding.source is none)
}

// Keys that both have, with different fields.
pub fn Report.altered(self) -> List<RowKey> {
  claim every key: RowKey {
    result.has(key) == @finds(key, in_source: true, in_target: true)
  }

  @keys_where(finding => finding.source is not none and finding.target is not none)
}

// Whether there's a finding for this key, with a row in just these stores.
pub spec fn Report.finds(self, key: RowKey, in_source: Bool, in_target: Bool) -> Bool {
  any finding in @findings {
    finding.key == key
      and (finding.source is not none) == in_source
      and (finding.target is not none) == in_target
  }
}

fn Report.keys_where(self, is_wanted: fn(Finding) -> Bool) -> List<RowKey> {
  @findings.filter_map(finding => if is_wanted(finding) { some(finding.key) } else { none })
}

// Returns each field that differs, in each altered row.
pub fn Report.alterations(self) -> List<Alteration> {
  var alterations = List<Alteration>()
  for finding in @findings {
    if finding.source is some(source) and finding.target is some(target) {
      alterations.append(alteration.between(source, target))
    }
  }

  alterations
}

pub fn Report.by_field(self) -> Map<Text, List<Alteration>> {
  @alterations().group_by(change => copy change.field)
}

pub fn Report.by_pattern(self) -> Map<Pattern, List<Alteration>> {
  @alterations().group_by(change => change.pattern)
}

// Groups the alterations by field and pattern together, with the largest group first.
pub fn Report.groups(self) -> List<Group> { alteration.grouped(@alterations()) }

// Returns a repair for each wrong row: the deletes, then the updates and then the inserts, each in
// key order. The limit is there because a check against an empty source would wipe the target.
pub fn Report.repair_plan(self, max_deletes: Size) -> List<Repair> fails TooManyDeletes {
  spec extra = @findings.count(finding => finding.source is none)

  claim if extra > max_deletes {
    fails TooManyDeletes { deletes: extra, max_deletes }
  } else {
    succeeds
  }

  claim if succeeds { result.count(repair => repair is :delete(_)) <= max_deletes }
  claim if succeeds { result.size == @findings.size }
  claim if succeeds {
    every finding in @findings {
      any repair in result { repair.is_for(finding) }
    }
  }

  claim if succeeds {
    every repair in result {
      any finding in @findings { repair.is_for(finding) }
    }
  }

  deletes = @findings.count(finding => finding.source is none)
  if deletes > max_deletes { fail TooManyDeletes { deletes, max_deletes } }

  var plan = @findings.map(finding => Repair.of(finding))
  plan.sort_by_int(repair => repair.phase())
  plan
}

// An overview for a person to read.
Report is Shown {
  fn text(self) -> Text {
    repeats = if @repeated.is_empty() { "" } else { "\n  with a repeated key: {tally(@repeated)}" }
    mended = if @mended.is_empty() { "" } else { "\nmended: {tally(@mended)}" }
    lines = [
      "status: {@status()}",
      "missing: {tally(@missing())}",
      "extra: {tally(@extra())}",
      "altered: {tally(@altered())}{@groups().map(group => "\n  {group}").join("")}",
      "caught up: {@caught_up}{mended}",
      "undecided: {tally(@undecided)}{repeats}",
      "unchecked ranges: {tally(@ranges(:unchecked))}",
    ]

    lines.join("\n")
  }
}

const examples_shown = 5

fn tally<T: Shown>(items: [T]) -> Text {
  if items.is_empty() { return "0" }
  examples = items.first_items(examples_shown).map(item => "{item}").join(", ")
  "{items.size} ({examples}{if items.size > examples_shown { ", and more" } else { "" }})"
}

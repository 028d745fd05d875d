// Tells real damage from a write that's still in transit.
//
// A row that differs between the stores is a suspect. It's read from both again once the delay has
// passed, and is wrong only if neither side has changed. The source then held one value for longer
// than the delay, and the target still didn't have it.

import bytes { Bytes }
import ./key { RowKey }
import ./row { Row }

// The longest that a write to the source may take to show in the target.
pub type Delay = Duration where it >= 0s

// The same keys, read directly from the target and after that from the source. Both reads happened
// between `began` and `ended`.
//
// The order matters. If the source were read first, the target could receive a write that the
// source's read hadn't seen.
pub data Reading {
  target: Map<RowKey, Row>,
  source: Map<RowKey, Row>,
  began: Moment,
  ended: Moment,
  // The keys for which either store returned more than one row.
  repeated: Set<RowKey> = Set(),
  // Whether the rows were asked for by key, so that either store may have left some out.
  is_by_key: Bool = false,
}

pub fn Reading.agrees_on(self, key: RowKey) -> Bool {
  if @repeated.has(key) { return false }
  source = @source.get(key) else return not @target.has(key)
  @target.get(key) is some(target) and source.fields == target.fields
}

// A disagreement that a reading showed, and when that reading ended.
pub type Suspect {
  pub readonly key: RowKey,
  pub readonly source: Row?,
  pub readonly target: Row?,
  pub readonly seen: Moment,
  // A store had several rows with this key. There's no one row to judge, so for as long as that
  // lasts, the key is neither cleared nor called wrong.
  pub readonly is_repeated: Bool = false,
  // A reading by key has since shown other rows, so the next whole one starts the delay again.
  has_changed: Bool = false,
  // The row was wrong until a longer delay took that back, and hasn't been judged since.
  pub readonly is_taken_back: Bool = false,
}
  claim @is_repeated or differ(@source, @target)

pub Suspect is Bytes

// A key that has too many rows to read.
pub fn Suspect.crowded(key: RowKey, seen: Moment) -> Suspect {
  Suspect { key, source: none, target: none, seen, is_repeated: true }
}

// A wrong row, with the evidence. The stores held these two rows in a reading that ended at
// `first_seen`, and again in one that began at `confirmed`. A side is none if it had no such row.
pub type Finding {
  pub readonly key: RowKey,
  pub readonly source: Row?,
  pub readonly target: Row?,
  pub readonly first_seen: Moment,
  pub readonly confirmed: Moment,
}
  claim differ(@source, @target)

Finding is Equal
pub Finding is Bytes

pub spec fn differ(source: Row?, target: Row?) -> Bool { source?.fields != target?.fields }

// Returns a suspect for each row that differs, in the order of their keys.
pub fn Reading.suspects(self) -> List<Suspect> {
  claim every suspect in result { @shows(suspect) and suspect.seen == @ended }
  claim every key: RowKey {
    @agrees_on(key) != any suspect in result { suspect.key == key }
  }

  keys = Set.of(@source.keys() + @target.keys() + @repeated.keys()).keys().sorted()
  prove every key: RowKey { @agrees_on(key) or keys.has(key) }
  keys.filter_map(key => @suspect_at(key))
}

fn Reading.suspect_at(self, key: RowKey) -> Suspect? {
  claim (result is not none) == (@repeated.has(key) or differ(@source.get(key), @target.get(key)))

  if @agrees_on(key) { return none }
  Suspect {
    key,
    source: @source.get(key),
    target: @target.get(key),
    seen: @ended,
    is_repeated: @repeated.has(key),
  }
}

// Whether both sides are just as the suspect recorded them, including their versions.
pub fn Reading.shows(self, suspect: Suspect) -> Bool {
  @source.get(suspect.key) == suspect.source
    and @target.get(suspect.key) == suspect.target
    and @repeated.has(suspect.key) == suspect.is_repeated
}

// Whether both sides still hold just the wrong row's two rows, including their versions.
pub fn Reading.upholds(self, finding: Finding) -> Bool {
  @source.get(finding.key) == finding.source
    and @target.get(finding.key) == finding.target
    and not @repeated.has(finding.key)
}

// Whether this reading is enough to judge the suspect. One by key may have left out the row or a
// copy of it, so it can only show that the key is repeated, or that nothing has changed.
pub fn Reading.can_judge(self, suspect: Suspect) -> Bool {
  key = suspect.key
  if not @is_by_key or @repeated.has(key) { return true }
  is_known(key, @source) and is_known(key, @target) and @shows(suspect) and not suspect.has_changed
}

// Keeps the suspect for another reading, noting any change that this one does show.
pub fn Suspect.put_off(self, reading: Reading) -> Suspect {
  claim result.is_from(self)

  has_changed = @has_changed
    or is_known(@key, reading.source) and reading.source.get(@key) != @source
    or is_known(@key, reading.target) and reading.target.get(@key) != @target
  Suspect { ..self, has_changed }
}

// Whether this is the same sighting as the other suspect.
internal spec fn Suspect.is_from(self, other: Suspect) -> Bool {
  @key == other.key
    and identical(@source, other.source)
    and identical(@target, other.target)
    and @seen == other.seen
    and @is_repeated == other.is_repeated
    and @is_taken_back == other.is_taken_back
}

// A store returns at least one row by key if it has any, so only an empty reply shows an absence.
fn is_known(key: RowKey, reply: Map<RowKey, Row>) -> Bool { reply.has(key) or reply.is_empty() }

pub type Verdict = caught_up | wrong(Finding) | undecided(Suspect)

pub fn Suspect.judge(self, reading: Reading, delay: Delay) -> Verdict {
  claim (result is :caught_up) == reading.agrees_on(@key)
  claim (result is :wrong(_))
    == (reading.shows(self)
      and not @is_repeated
      and not @has_changed
      and reading.began - @seen > delay)
  claim if result is :wrong(finding) { finding.confirms(self, reading) }
  claim if result is :undecided(suspect) { suspect.key == @key and reading.shows(suspect) }
  claim if result is :undecided(suspect) {
    identical(suspect, self) or suspect.seen == reading.ended
  }

  latest = reading.suspect_at(@key) else return :caught_up

  // This is a new disagreement, which gets the whole delay to itself.
  if @has_changed or not reading.shows(self) { return :undecided(latest) }
  if @is_repeated or reading.began - @seen <= delay { return :undecided(self) }

  :wrong(Finding {
    key: @key,
    source: @source,
    target: @target,
    first_seen: @seen,
    confirmed: reading.began,
  })
}

// Whether the row was read again too soon to rule out a write that takes this long.
internal fn Finding.is_too_soon_for(self, delay: Delay) -> Bool {
  @confirmed - @first_seen <= delay
}

// The suspect that this finding began as, for when it has to wait out a longer delay.
internal fn Finding.as_suspect(self) -> Suspect {
  Suspect { key: @key, source: @source, target: @target, seen: @first_seen, is_taken_back: true }
}

// Whether this finding is the suspect's disagreement, seen again in a later reading.
internal spec fn Finding.confirms(self, suspect: Suspect, reading: Reading) -> Bool {
  @began_as(suspect) and @confirmed == reading.began and reading.shows(suspect)
}

internal spec fn Finding.began_as(self, suspect: Suspect) -> Bool {
  @key == suspect.key
    and not suspect.is_repeated
    and identical(@source, suspect.source)
    and identical(@target, suspect.target)
    and @first_seen == suspect.seen
}

pub spec fn Finding.outlasted(self, delay: Delay) -> Bool { @confirmed - @first_seen > delay }

// Like `has`, but it also tells apart rows whose fields are in another order.
pub spec fn includes(findings: [Finding], wanted: Finding) -> Bool {
  any finding in findings { identical(finding, wanted) }
}

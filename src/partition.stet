// The whole key space, divided into ranges that each hold a value.
//
// Only the cuts between the ranges are stored, so there's no way to write a gap or an overlap.

import bytes { Bytes }
import ./key { KeyRange, RowKey }

pub type Partition<V: Owned + Copy> { cuts: List<RowKey>, pub readonly values: List<V> }
  claim @values.size == @cuts.size + 1
  claim every i in 1..@cuts.size { @cuts[i - 1] < @cuts[i] }

pub Partition<V: Owned + Copy + Bytes<For>> is Bytes

pub fn Partition.whole(take value: V) -> Partition<V> { Partition { cuts: [], values: [value] } }

pub fn Partition.range(self, index: Int) -> KeyRange {
  require 0 <= index < @values.size

  KeyRange { from: @cuts.get(index - 1), until: @cuts.get(index) }
}

// Returns the index of the one range that has this key.
pub fn Partition.find(self, key: RowKey) -> Int {
  claim 0 <= result < @values.size
  claim every index in 0..@values.size { @range(index).has(key) == (index == result) }

  @cuts.partition_point(cut => cut <= key)
}

// Returns the index of exactly this range, or none if it has since been cut.
pub fn Partition.find_range(self, range: KeyRange) -> Int? {
  claim if result is some(index) { 0 <= index < @values.size and @range(index) == range }
  claim every index in 0..@values.size {
    if @range(index) == range { result == index }
  }

  index = if range.from is some(from) { @find(from) } else { 0 }
  if @range(index) == range { index } else { none }
}

pub fn Partition.value_at(self, key: RowKey) -> read V { @values[@find(key)] }

pub spec fn Partition.range_at(self, key: RowKey) -> KeyRange { @range(@find(key)) }

pub fn Partition.set(edit self, index: Int, take value: V) {
  require 0 <= index < @values.size

  @values[index] = value
}

// Replaces a range by the part of it that's below a cut, and the rest.
pub fn Partition.split(edit self, index: Int, cut: RowKey, take below: V, take above: V) {
  proved require 0 <= index < @values.size, @range(index).has(cut), @range(index).from != cut
  claim identical(@values, old @values[..index] + [old below, old above] + old @values[index + 1..])
  claim @range(index) == KeyRange { from: (old self).range(index).from, until: cut }
  claim @range(index + 1) == KeyRange { from: cut, until: (old self).range(index).until }
  claim every at in 0..index { @range(at) == (old self).range(at) }
  claim every at in index + 2..@values.size { @range(at) == (old self).range(at - 1) }
  claim every key: RowKey {
    @find(key) == (old self).find(key) + if key >= cut { 1 } else { 0 }
  }

  @cuts.insert(index, cut)
  @values[index] = above
  @values.insert(index, below)
}

// Makes a range begin at this key. Both halves keep the value that the range had.
pub fn Partition.cut_at(edit self, cut: RowKey) {
  claim every key: RowKey { identical(@value_at(key), (old self).value_at(key)) }

  index = @find(cut)
  if index > 0 and @cuts[index - 1] == cut { return }
  @split(index, cut, @values[index], @values[index])
}

pub fn Partition.cut_at_each(edit self, cuts: [RowKey]) {
  claim every key: RowKey { identical(@value_at(key), (old self).value_at(key)) }
  claim every value in @values {
    any earlier in old @values { identical(value, earlier) }
  }

  // In any other order, each cut would have to move the ranges that the earlier ones made.
  for cut in cuts.sorted() { @cut_at(cut) }
}

// Replaces each value by its label, and joins neighbors whose labels are equal.
pub fn Partition.merged_by<V: Owned + Copy, Label: Owned + Copy + Equal>(
  self,
  label_of: fn(V) -> Label,
) -> Partition<Label> {
  claim every key: RowKey { result.value_at(key) == label_of(@value_at(key)) }
  claim every at, label in result.values {
    any index, value in @values {
      label == label_of(value) and @range(index).is_within(result.range(at))
    }
  }

  var merged = Partition.whole(label_of(@values[0]))
  for index, cut in @cuts {
    invariant if merged.cuts.last() is some(last) { index > 0 and last <= @cuts[index - 1] }
    invariant every key: RowKey {
      merged.value_at(key) == label_of(@values[min(@find(key), index)])
    }

    invariant every at, kept in merged.values {
      any first in 0..=index {
        kept == label_of(@values[first])
          and merged.cuts.get(at - 1) == @cuts.get(first - 1)
          and (at == merged.cuts.size or first < index and @cuts[first] <= merged.cuts[at])
      }
    }

    label = label_of(@values[index + 1])
    prove every key: RowKey { (key >= cut) == (@find(key) > index) }
    if merged.values.last() != label { merged.set_from(cut, label) }
  }

  merged
}

// Gives a value to every key from `cut` on, which has to be past the other cuts.
fn Partition.set_from(edit self, cut: RowKey, value: V) {
  proved require not (@cuts.last() is some(last) and last >= cut)
  claim @cuts == old @cuts + [cut] and identical(@values, old @values + [value])
  claim every key: RowKey {
    identical(@value_at(key), if key >= cut { value } else { (old self).value_at(key) })
  }

  @cuts.push(cut)
  @values.push(value)
}

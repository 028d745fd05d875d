import ./query { Positive }
import ./suspect { Delay }

pub type RowLimit = Size where it >= 1
pub type FanOut = Int where it >= 2

pub data Options {
  // The longest that a write to the source may take to show in the target.
  delay: Delay,
  // A range's rows are read once neither store has more than this many.
  row_limit: RowLimit = 256,
  // How many pieces a larger range is split into.
  fan_out: FanOut = 16,
  // How many times a row that keeps changing is read again, before it's left undecided.
  max_rechecks: Positive = 5,
  // How many times in a row a range is narrowed, before it's left unchecked. This ends the pursuit
  // of a range that gains rows faster than it can be split.
  max_depth: Size = 64,
}

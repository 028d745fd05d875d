// Looks for the key that follows a crowded one, which has so many copies that a sample of its range
// shows no other. A range can only be cut at a key that a store supplied.
//
// Each store in turn gets a binary search by position, which never has to list the copies. Some of
// its rows are then read, since `:every_nth_key` leaves out the key at position 0.

import ./key { KeyRange, RowKey }
import ./options { Options }
import ./query { Query, Refusal, Reply, Side }

// A count is a Size, so it can only be halved this many times.
pub const most_halvings = 56

pub type Halvings = Int where 0 <= it <= most_halvings

pub data Search {
  // The first key of the range.
  crowded: RowKey,
  // The lowest other key that either store has shown so far.
  next: RowKey? = none,
  side: Side,
  // The crowded key's last copy is at this position, or fewer than 2^halvings past it.
  position: Size = 0,
  halvings: Halvings,
}

// Starts on a store that counted this many rows in the range.
pub fn Search.new(crowded: RowKey, side: Side, count: Size) -> Search {
  Search { crowded, side, halvings: max(count - 1, 0).bit_width() }
}

pub fn Search.query(self, range: KeyRange, options: Options) -> Query {
  rest = KeyRange { from: @crowded, until: @next else range.until }
  if @halvings == 0 { :rows(rest, options.row_limit + 1) } else { :every_nth_key(rest, @probe()) }
}

// Takes the reply to `query`, and returns whether that was the last for this store.
pub fn Search.accept(edit self, take reply: Reply, query: Query) -> Bool fails Refusal {
  is_last = @halvings == 0
  keys = if is_last { reply.into_rows(query).by_key.keys() } else { reply.into_keys(query) }
  other = keys.filter(key => key != @crowded).min()
  @next = other else @next
  if is_last { return true }

  if other is none and not keys.is_empty() { @position = @probe() }
  @halvings -= 1
  false
}

fn Search.probe(self) -> Int {
  require @halvings > 0

  @position + (1 << (@halvings - 1))
}

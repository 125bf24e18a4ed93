// Spans, and the rules for comparing them. Nothing here knows how an index is stored.

// A labeled range. It includes its start, and leaves out its end.
pub data Span { start: Int, end: Int, label: Int = 0 } where start <= end

// A span in an index. Its id is its position in the list that the index was built from.
pub data Entry { id: Size, start: Int, end: Int, label: Int } where start <= end

// Returns how far it is from one position to a later one, which can be too far for an Int.
pub inline fn distance(from: Int, to: Int) -> u64 {
  claim if from <= to { result == to - from }

  u64.wrap(to) -% u64.wrap(from)
}

// Returns the position that's a given distance after another.
pub inline fn advance(from: Int, by: u64) -> Int {
  claim if from + by <= Int.max_value() { result == from + by }

  Int.wrap(u64.wrap(from) +% by)
}

pub fn Entry.length(self) -> u64 {
  claim result == @end - @start

  distance(@start, @end)
}

// Whether this entry wins over the other: it's shorter, or it's as short and was added earlier.
pub fn Entry.is_tighter_than(self, other: Entry) -> Bool {
  spec excess = (@end - @start) - (other.end - other.start)

  claim result == (excess < 0 or (excess == 0 and @id < other.id))

  (@length(), @id) < (other.length(), other.id)
}

// Whether this entry is listed before the other: by start, then longest first, then by id. In this
// order, an entry comes after every entry that encloses it.
pub fn Entry.precedes(self, other: Entry) -> Bool {
  (@start, other.end, @id) < (other.start, @end, other.id)
}

// Of two different entries exactly one wins, so a winner doesn't depend on the order of a search.
pub proof fn tightness_is_a_total_order(a: Entry, b: Entry, c: Entry) {
  claim if a.id != b.id { a.is_tighter_than(b) != b.is_tighter_than(a) }
  claim if a.is_tighter_than(b) and b.is_tighter_than(c) { a.is_tighter_than(c) }
}

// A span never wins over a smaller one that lies inside it.
pub proof fn an_inner_span_wins(outer: Entry, inner: Entry) {
  require outer.start <= inner.start, inner.end <= outer.end
  require outer.start != inner.start or outer.end != inner.end

  claim inner.is_tighter_than(outer) and not outer.is_tighter_than(inner)
}

// Storing a position as an offset loses nothing, even from one end of Int to the other.
pub proof fn an_offset_gives_its_position_back(base: Int, position: Int) {
  require base <= position

  claim advance(base, distance(base, position)) == position
}

// Spans, and the rules for comparing them. Nothing here knows how an index is stored.
import ./rules

// A labeled range. It includes its start, and leaves out its end.
pub data Span { start: Int, end: Int, label: Int = 0 } where start <= end

// A span in an index. Its id is its position in the list that the index was built from.
pub data Entry { id: Size, start: Int, end: Int, label: Int } where start <= end

// A span outside a window, and how far it is from the window. The gap is 0 if they touch.
pub data Neighbor { entry: Entry, gap: u64 }

// A label that's in use, and the number of spans that have it.
pub data LabelCount { label: Int, count: Size }

// Returns how far it is from one position to a later one, which can be too far for an Int.
pub inline fn distance(from: Int, to: Int) -> u64 {
  claim if from <= to { result == to - from }

  u64.wrap(to) -% u64.wrap(from)
}

// Returns the position that's a given distance after another.
pub inline fn advance(from: Int, by: u64) -> Int {
  claim if from + by <= Int.max_value() { result == from + by }

  Int.wrap(u64.wrap(from) +% by)
}

pub fn Entry.length(self) -> u64 {
  claim result == @end - @start

  distance(@start, @end)
}

// Whether this entry wins over the other: it's shorter, or it's as short and was added earlier.
pub fn Entry.is_tighter_than(self, other: Entry) -> Bool {
  claim result == rules.is_tighter(self, other)

  (@length(), @id) < (other.length(), other.id)
}

// Whether this entry is listed before the other: by start, then longest first, then by id. In this
// order, an entry comes after every entry that encloses it.
pub fn Entry.precedes(self, other: Entry) -> Bool {
  claim result == rules.comes_before(self, other)

  (@start, other.end, @id) < (other.start, @end, other.id)
}

// Whether this entry wins over the other, if both are before a position.
pub fn Entry.is_closer_before(self, other: Entry) -> Bool {
  @end > other.end or (@end == other.end and @is_tighter_than(other))
}

// The same, if both are after it.
pub fn Entry.is_closer_after(self, other: Entry) -> Bool {
  @start < other.start or (@start == other.start and @is_tighter_than(other))
}

// Chooses between the closest entry on each side of a window.
pub fn nearer(before: Entry?, start: Int, end: Int, after: Entry?) -> Neighbor? {
  require start <= end
  require before is not some(entry) or entry.end <= start
  require after is not some(entry) or entry.start >= end

  claim (result is none) == (before is none and after is none)
  claim if result is some(winner) {
    (winner.entry == before and winner.gap == start - winner.entry.end)
      or (winner.entry == after and winner.gap == winner.entry.start - end)
  }

  claim if result is some(winner) and before is some(other) {
    winner.gap < start - other.end
      or (winner.gap == start - other.end and not other.is_tighter_than(winner.entry))
  }

  claim if result is some(winner) and after is some(other) {
    winner.gap < other.start - end
      or (winner.gap == other.start - end and not other.is_tighter_than(winner.entry))
  }

  earlier = before.map(entry => Neighbor { entry, gap: distance(entry.end, start) })
  later = after.map(entry => Neighbor { entry, gap: distance(end, entry.start) })
  a = earlier else return later
  b = later else return earlier
  if b.gap < a.gap or (b.gap == a.gap and b.entry.is_tighter_than(a.entry)) { b } else { a }
}

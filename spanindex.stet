// A static index of ranges that overlap and nest, such as the annotations on a long document.
//
// A range includes its start and leaves out its end. Entries are always listed by start, then
// longest first, and then in the order that they were added.

pub module

import ./damage
import ./load
import ./pack
import ./query { Guided }
import ./sink { Visited }
import ./span

pub type Span = span.Span
pub type Entry = span.Entry
pub type Neighbor = span.Neighbor
pub type Damaged = damage.Damaged

pub type Index { guided: Guided }

// Indexes spans that may be in any order. Each span's position in the list becomes its id.
pub fn Index.of(spans: [Span]) -> Index { Index { guided: Guided.of(pack.pages_of(spans)) } }

// Takes over the `bytes` of an index, after one pass to check their structure. There's no checksum,
// so damage that leaves a sound index, such as a changed label, isn't noticed. Bytes in the first
// release's format are packed again, so `bytes` then differs from them.
pub fn Index.from_bytes(take bytes: List<u8>) -> Index fails Damaged {
  Index { guided: Guided.of(load.load(bytes)) }
}

// Returns the number of spans.
pub fn Index.size(self) -> Size { @guided.pages.packed.header.size }

// Returns the packed bytes, which are the same on every machine.
pub fn Index.bytes(self) -> [u8] { @guided.pages.packed.bytes }

// Returns all of the spans.
pub fn Index.entries(self) -> List<Entry> { @guided.pages.packed.entries() }

// Returns the spans that start before the window ends, and end after it starts. So one that merely
// touches the window is left out.
pub fn Index.overlapping(self, start: Int, end: Int) -> List<Entry> {
  require start <= end

  last_start = end.checked_sub(1) else return []
  @guided.between(start, last_start)
}

// Visits what `overlapping` would return, without making a list. It stops if `visit` fails.
pub fn Index.each_overlapping<E>(self, start: Int, end: Int, visit: fn(Entry) fails E) fails E {
  require start <= end

  last_start = end.checked_sub(1) else return  // Nothing starts before the lowest Int.
  var visited = Visited.new()
  @guided.each_between(
    start,
    last_start,
    edit visited,
    (edit inner, entry) => inner.add(entry, next => visit(next)),
  )
}

// Returns the spans that start at or before the point, and end after it.
pub fn Index.covering(self, point: Int) -> List<Entry> { @guided.between(point, point) }

// Returns the shortest span that covers the point. A tie goes to the one that was added first.
pub fn Index.tightest(self, point: Int) -> Entry? { @guided.tightest(point) }

// Of the spans that end at or before the position, returns the one that ends last. A tie goes to
// the shortest, and then to the one that was added first.
pub fn Index.before(self, position: Int) -> Entry? { @guided.before(position) }

// Of the spans that start at or after the position, returns the one that starts first. Ties go as
// they do for `before`.
pub fn Index.after(self, position: Int) -> Entry? { @guided.after(position) }

// Of the spans that don't overlap the window, returns the one with the smallest gap to it, on
// either side. Ties go as they do for `before`.
pub fn Index.nearest(self, start: Int, end: Int) -> Neighbor? {
  require start <= end

  @guided.nearest(start, end)
}

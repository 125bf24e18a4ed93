// A static index of ranges that overlap and nest, such as the annotations on a long document.
//
// A range includes its start and leaves out its end. Entries are always listed by start, then
// longest first, and then in the order that they were added.

pub module

import ./bounds { Bounds, between_is_in_order, within }
import ./damage
import ./index/layout
import ./index/load
import ./index/pack
import ./index/page_facts
import ./index/query/quick { Guided }
import ./layers/grouped { Grouped }
import ./layers/merge
import ./layers/neighbors
import ./layers/strip
import ./rules
import ./sink { Visited }
import ./span
import ./v1/layout as v1_layout
import ./v1/load as v1_load

pub type Span = span.Span
pub type Entry = span.Entry
pub type Neighbor = span.Neighbor
pub type LabelCount = span.LabelCount
pub type Damaged = damage.Damaged

pub type Index { guided: Guided }
  claim @guided.pages.packed.header.is_stored_in(@guided.pages.packed.bytes)

// What `entries` returns, which the other calls' claims are about. rules.stet has their terms.
pub spec fn Index.listed(self) -> [Entry] { @guided.pages.all() }

// Indexes spans that may be in any order. Each span's position in the list becomes its id.
pub fn Index.of(spans: [Span]) -> Index {
  // Every span is listed once, with the start, end and label that it was given.
  claim result.listed().size == spans.size
  claim every entry in result.listed() { rules.is_copy_of(entry, spans) }
  claim every id in 0..spans.size {
    any entry in result.listed() { entry.id == id }
  }

  index = Index { guided: Guided.of(pack.pages_of(spans)) }
  proof no_span_is_lost(index, spans)
  index
}

proof fn no_span_is_lost(index: Index, spans: [Span]) {
  spec pages = index.guided.pages

  require index.listed().size == spans.size,
    every entry in index.listed() { rules.is_copy_of(entry, spans) }

  claim every id in 0..spans.size {
    any entry in index.listed() { entry.id == id }
  }

  page_facts.joined_is_in_order(pages.by_page(), pages.by_page().size)
  pigeonhole_in_range(index.listed(), entry => entry.id, 0, spans.size)
}

// Takes over the `bytes` of an index, after one pass to check their structure. There's no checksum,
// so damage that leaves a sound index, such as a changed label, isn't noticed. Bytes in the first
// release's format are packed again, so `bytes` then differs from them.
pub fn Index.from_bytes(take bytes: List<u8>) -> Index fails Damaged {
  claim if succeeds and not is_first_format(bytes) { result.bytes() == bytes }
  claim if succeeds { rules.has_each_id(result.listed()) }

  match take contents_of(bytes) {
    :index(index) => index
    :spans(spans) => Index.of(spans)
  }
}

fn is_first_format(bytes: [u8]) -> Bool { bytes.get(layout.magic.size) == v1_layout.version }

type Contents = index(Index) | spans(List<Span>)

// Does all of a load that looks at the bytes. `Index.of` is left out, since it isn't proved to
// return.
fn contents_of(take bytes: List<u8>) -> Contents fails Damaged {
  claim never panics
  claim terminates
  claim if succeeds and not is_first_format(bytes) {
    result is :index(index) and index.bytes() == bytes
  }

  claim if succeeds and result is :index(index) { rules.has_each_id(index.listed()) }

  if is_first_format(bytes) { return :spans(v1_load.spans(bytes)) }
  :index(Index { guided: Guided.of(load.load(bytes)) })
}

// An index's bytes settle what it lists, and so every answer that it gives.
pub proof fn the_same_bytes_list_the_same_spans(a: Index, b: Index) {
  require a.bytes() == b.bytes()

  claim a.listed() == b.listed() and not is_first_format(a.bytes())
}

// Returns the number of spans.
pub fn Index.size(self) -> Size {
  claim result == @listed().size

  @guided.pages.packed.header.size
}

// Returns the packed bytes, which are the same on every machine.
pub fn Index.bytes(self) -> [u8] { @guided.pages.packed.bytes }

// Returns all of the spans.
pub fn Index.entries(self) -> List<Entry> {
  claim never panics
  claim terminates
  claim result == @listed() and rules.is_in_order(result)

  @guided.pages.entries()
}

// Returns the spans that start before the window ends, and end after it starts. So one that merely
// touches the window is left out.
pub fn Index.overlapping(self, start: Int, end: Int) -> List<Entry> {
  require start <= end
  claim never panics
  claim terminates
  claim result == rules.overlapping(@listed(), start, end)

  // Nothing that merely touches the window comes back, and nothing comes back twice.
  claim every entry in result { entry.end != start and entry.start != end }
  claim rules.is_in_order(result)

  bounds = Bounds.of_window(start, end)
  proof overlaps_are_in_order(self, bounds)
  @guided.list_within(bounds)
}

// Visits what `overlapping` would return, without making a list. It stops if `visit` fails.
pub fn Index.each_overlapping<E>(self, start: Int, end: Int, visit: fn(Entry) fails E) fails E {
  require start <= end
  claim if succeeds { Index.visit_overlapping(start: start, end: end) returned _ }

  _ = @visit_overlapping(start, end, entry => visit(entry))
}

// Returns, for proofs, the entries that `visit` was given.
inline fn Index.visit_overlapping<E>(
  self,
  start: Int,
  end: Int,
  visit: fn(Entry) fails E,
) -> Visited fails E {
  proved require start <= end
  claim if succeeds { result.entries == rules.overlapping(@listed(), start, end) }

  var visited = Visited.new()
  @guided.each_within(
    Bounds.of_window(start, end),
    edit visited,
    (edit inner, entry) => inner.add(entry, next => visit(next)),
  )
  visited
}

proof fn overlaps_are_in_order(index: Index, bounds: Bounds) {
  claim rules.is_in_order(within(index.listed(), bounds))

  page_facts.joined_is_in_order(index.guided.pages.by_page(), index.guided.pages.by_page().size)
  between_is_in_order(index.listed(), bounds.ends_after, bounds.last_start)
}

// Returns the spans that start at or before the point, and end after it.
pub fn Index.covering(self, point: Int) -> List<Entry> {
  claim never panics
  claim terminates
  claim result == @listed().filter(entry => entry.start <= point < entry.end)

  @guided.list_within(Bounds.of_point(point))
}

// Returns the shortest span that covers the point. A tie goes to the one that was added first.
pub fn Index.tightest(self, point: Int) -> Entry? {
  claim never panics
  claim terminates
  claim rules.is_tightest(@listed(), point, result)

  @guided.tightest(point)
}

// Of the spans that end at or before the position, returns the one that ends last. A tie goes to
// the shortest, and then to the one that was added first.
pub fn Index.before(self, position: Int) -> Entry? {
  claim never panics
  claim terminates
  claim rules.is_last_to_end(@listed(), position, result)

  @guided.before(position)
}

// Of the spans that start at or after the position, returns the one that starts first. Ties go as
// they do for `before`.
pub fn Index.after(self, position: Int) -> Entry? {
  claim never panics
  claim terminates
  claim rules.is_first_to_start(@listed(), position, result)

  @guided.after(position)
}

// Of the spans that don't overlap the window, returns the one with the smallest gap to it, on
// either side. Ties go as they do for `before`.
pub fn Index.nearest(self, start: Int, end: Int) -> Neighbor? {
  require start <= end
  claim never panics
  claim terminates
  claim rules.is_nearest(@listed(), start, end, result)

  // A neighbor never overlaps the window, and its gap is just the space between them.
  claim if result is some(Neighbor { entry, gap }) {
    entry.end + gap == start or end + gap == entry.start
  }

  @guided.nearest(start, end)
}

// An index's spans, prepared for queries by label. It has its own copy of them, so it can outlive
// the index.
//
// Each query answers as the index's would, if only the spans with one of `labels` were there. They
// keep their ids. The labels may be in any order, and may repeat.
pub type Layers { grouped: Grouped }

// What `entries` returns for the index that these were made from.
pub spec fn Layers.listed(self) -> [Entry] { @grouped.listed }

// Those of them that have one of some labels.
pub spec fn Layers.chosen(self, labels: [Int]) -> [Entry] { rules.chosen(@listed(), labels) }

// Sorts all of the spans, so do it once and keep the result. It serves every list of labels.
pub fn Layers.of(index: Index) -> Layers {
  claim never panics
  claim terminates
  claim result.listed() == index.listed()

  Layers { grouped: Grouped.of(index.guided.pages) }
}

// Returns the labels in use, from lowest to highest.
pub fn Layers.labels(self) -> List<LabelCount> {
  claim never panics
  claim terminates
  claim rules.are_label_counts(@listed(), result)

  @grouped.counts()
}

// Returns all of the spans with these labels.
pub fn Layers.entries(self, labels: [Int]) -> List<Entry> {
  claim never panics
  claim terminates
  claim result == @chosen(labels) and rules.is_in_order(result)

  merge.list_within(@grouped, labels, none)
}

// Returns what `Index.overlapping` would, among the spans with these labels.
pub fn Layers.overlapping(self, start: Int, end: Int, labels: [Int]) -> List<Entry> {
  require start <= end
  claim never panics
  claim terminates
  claim result == rules.overlapping(@chosen(labels), start, end)

  // Nothing comes back that has another label or merely touches the window, and nothing twice.
  claim every entry in result {
    labels.has(entry.label) and entry.end != start and entry.start != end
  }

  claim rules.is_in_order(result)

  merge.list_within(@grouped, labels, Bounds.of_window(start, end))
}

// Visits what `overlapping` would return, without making a list. It stops if `visit` fails.
pub fn Layers.each_overlapping<E>(
  self,
  start: Int,
  end: Int,
  labels: [Int],
  visit: fn(Entry) fails E,
) fails E {
  require start <= end
  claim if succeeds {
    Layers.visit_overlapping(start: start, end: end, labels: labels) returned _
  }

  _ = @visit_overlapping(start, end, labels, entry => visit(entry))
}

// Returns, for proofs, the entries that `visit` was given.
inline fn Layers.visit_overlapping<E>(
  self,
  start: Int,
  end: Int,
  labels: [Int],
  visit: fn(Entry) fails E,
) -> Visited fails E {
  proved require start <= end
  claim if succeeds {
    result.entries == rules.overlapping(@chosen(labels), start, end)
  }

  var visited = Visited.new()
  merge.each_within(
    @grouped,
    labels,
    Bounds.of_window(start, end),
    edit visited,
    (edit inner, entry) => inner.add(entry, next => visit(next)),
  )
  visited
}

// Counts the spans with these labels that overlap each part of a strip. A part is the window from
// one cut to the next, so cuts may repeat but mustn't go back. Each label takes time for the parts,
// or for its own spans that overlap the strip, whichever are fewer.
pub fn Layers.overlap_counts(self, cuts: [Int], labels: [Int]) -> List<Size> {
  require cuts.is_sorted()
  claim never panics
  claim terminates
  claim rules.are_overlap_counts(@chosen(labels), cuts, result)

  // No span is counted twice in a part, and a part stays blank if spans at most touch it.
  claim every count in result { count <= @chosen(labels).size }
  claim every part in 0..result.size {
    (result[part] == 0)
      == every entry in @chosen(labels) { entry.end <= cuts[part] or entry.start >= cuts[part + 1] }
  }

  strip.overlap_counts(@grouped, labels, cuts)
}

// Returns what `Index.covering` would, among the spans with these labels.
pub fn Layers.covering(self, point: Int, labels: [Int]) -> List<Entry> {
  claim never panics
  claim terminates
  claim result == @chosen(labels).filter(entry => entry.start <= point < entry.end)

  merge.list_within(@grouped, labels, Bounds.of_point(point))
}

// Returns what `Index.tightest` would, among the spans with these labels.
pub fn Layers.tightest(self, point: Int, labels: [Int]) -> Entry? {
  claim never panics
  claim terminates
  claim rules.is_tightest(@chosen(labels), point, result)

  merge.tightest(@grouped, labels, point)
}

// Returns what `Index.before` would, among the spans with these labels.
pub fn Layers.before(self, position: Int, labels: [Int]) -> Entry? {
  claim never panics
  claim terminates
  claim rules.is_last_to_end(@chosen(labels), position, result)

  neighbors.before(@grouped, labels, position)
}

// Returns what `Index.after` would, among the spans with these labels.
pub fn Layers.after(self, position: Int, labels: [Int]) -> Entry? {
  claim never panics
  claim terminates
  claim rules.is_first_to_start(@chosen(labels), position, result)

  neighbors.after(@grouped, labels, position)
}

// Returns what `Index.nearest` would, among the spans with these labels.
pub fn Layers.nearest(self, start: Int, end: Int, labels: [Int]) -> Neighbor? {
  require start <= end
  claim never panics
  claim terminates
  claim rules.is_nearest(@chosen(labels), start, end, result)

  // A neighbor never has a label that wasn't asked for, or overlaps the window.
  claim if result is some(Neighbor { entry, gap }) {
    labels.has(entry.label) and (entry.end + gap == start or end + gap == entry.start)
  }

  span.nearer(@before(start, labels), start, end, @after(end, labels))
}

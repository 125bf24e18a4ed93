// Answers a query for a list of labels, by asking each label's layer and combining what they find.
import ./grouped { Grouped, Layer }
import ./rules { chosen, is_first_to_start, is_last_to_end }
import ./sink { Found, Sink, Tightest }
import ./span { Entry }

// Asks for the spans that end after one position, and start at or before another. Either may be
// just below the lowest Int.
pub data Bounds { after: i128, last_start: i128 }

pub const everywhere = Bounds { after: i128(Int.min_value()) - 1, last_start: Int.max_value() }

pub inline fn Bounds.of_window(start: Int, end: Int) -> Bounds {
  Bounds { after: start, last_start: i128(end) - 1 }
}

pub inline fn Bounds.of_point(point: Int) -> Bounds { Bounds { after: point, last_start: point } }

// The next span that a layer has for a query, and the layer's rows after it.
data Cursor { entry: Entry, rest: Layer }

inline fn Cursor.of(grouped: Grouped, layer: Layer, bounds: Bounds) -> Cursor? {
  row = try grouped.next_row(layer, bounds.after)
  entry = grouped.entry(layer, row)
  if entry.start > bounds.last_start { return none }
  Cursor { entry, rest: Layer { ..layer, from: row + 1 } }
}

inline fn is_ahead(a: Cursor, b: Cursor) -> Bool { a.entry.precedes(b.entry) }

// Visits the chosen spans that are within bounds. It merges the layers as it goes, so a visit that
// stops doesn't pay for the rest.
pub inline fn each_within<S: Sink, E>(
  grouped: Grouped,
  labels: [Int],
  bounds: Bounds,
  edit sink: S,
  visit: fn(edit S, Entry) fails E,
) fails E {
  var distinct = labels.sorted(), cursors = Heap<Cursor>()
  distinct.dedup()
  for label in distinct {
    cursor = Cursor.of(grouped, grouped.layer(label), bounds) else continue
    cursors.push(cursor, is_ahead)
  }

  while cursors.pop(is_ahead) is some(cursor) {
    visit(edit sink, cursor.entry)
    next = Cursor.of(grouped, cursor.rest, bounds) else continue
    cursors.push(next, is_ahead)
  }
}

// Lists the same spans.
pub fn within(grouped: Grouped, labels: [Int], bounds: Bounds) -> List<Entry> {
  var found = Found {}
  each_within(grouped, labels, bounds, edit found, (edit inner, entry) => inner.add(entry))
  found.entries
}

pub fn tightest(grouped: Grouped, labels: [Int], point: Int) -> Entry? {
  var found = Tightest.new()
  bounds = Bounds.of_point(point)
  each_within(grouped, labels, bounds, edit found, (edit inner, entry) => inner.add(entry))
  found.best
}

pub fn before(grouped: Grouped, labels: [Int], position: Int) -> Entry? {
  claim never panics
  claim terminates
  claim is_last_to_end(chosen(grouped.listed, labels), position, result)

  var best: Entry? = none
  for i, label in labels {
    invariant is_last_to_end(chosen(grouped.listed, labels[..i]), position, best)

    entry = grouped.before(label, position) else continue
    if best is not some(other) or entry.is_closer_before(other) { best = entry }
  }

  best
}

pub fn after(grouped: Grouped, labels: [Int], position: Int) -> Entry? {
  claim never panics
  claim terminates
  claim is_first_to_start(chosen(grouped.listed, labels), position, result)

  var best: Entry? = none
  for i, label in labels {
    invariant is_first_to_start(chosen(grouped.listed, labels[..i]), position, best)

    entry = grouped.after(label, position) else continue
    if best is not some(other) or entry.is_closer_after(other) { best = entry }
  }

  best
}

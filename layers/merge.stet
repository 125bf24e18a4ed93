// Answers the queries by label that look for overlaps. It goes through the spans of several labels
// in the index's order, with a cursor for each label.
import ../bounds { Bounds, between_is_in_order, within }
import ../rules { chosen, comes_before, is_in_order, is_tightest }
import ../sink { Found, Sink, Tightest }
import ../span { Entry }
import ./grouped { Grouped, Unread, distinct_labels, rows_are_the_listed_spans }

// What a query has to find. With no bounds that's every chosen span, even an empty one at the
// lowest Int, which ends after no position.
spec fn wanted(grouped: Grouped, labels: [Int], bounds: Bounds?) -> [Entry] {
  all = chosen(grouped.listed, labels)
  if bounds is some(given) { within(all, given) } else { all }
}

spec fn admits(bounds: Bounds?, entry: Entry) -> Bool {
  bounds is not some(given) or given.admit(entry)
}

// The next span that a layer has for a query, and the layer's rows after it.
data Cursor { entry: Entry, rest: Unread }

spec fn Cursor.is_in(self, rows: [Entry]) -> Bool {
  opaque
  0 < @rest.from <= @rest.to <= rows.size
    and @rest.label == @entry.label
    and every i in 0..rows.size {
      (@rest.from <= i < @rest.to)
        == (rows[i].label == @entry.label and comes_before(@entry, rows[i]))
    }
}

inline fn Cursor.of(grouped: Grouped, unread: Unread, bounds: Bounds?) -> Cursor? {
  spec rows = grouped.rows
  proved require unread.from <= unread.to <= rows.size
  proved require unread.from == unread.to
    or every i in unread.from..rows.size { (rows[i].label == unread.label) == (i < unread.to) }
  claim never panics
  claim terminates
  claim if result is some(cursor) {
    cursor.is_in(rows)
      and admits(bounds, cursor.entry)
      and any i in unread.from..unread.to { rows[i] == cursor.entry }
  }

  claim every i in unread.from..unread.to {
    if admits(bounds, rows[i]) {
      result is some(cursor) and not comes_before(rows[i], cursor.entry)
    }
  }

  var row = unread.from
  if bounds is some(given) { row = try grouped.next_row(unread, given.ends_after) }
  if row == unread.to { return none }
  entry = grouped.entry(unread.label, row)
  if bounds is some(given) and entry.start > given.last_start { return none }
  Cursor { entry, rest: Unread { ..unread, from: row + 1 } }
}

inline fn is_ahead(a: Cursor, b: Cursor) -> Bool { a.entry.precedes(b.entry) }

// Whether an entry is the first with its label, among those from `count` on.
spec fn is_head(entry: Entry, all: [Entry], count: Int) -> Bool {
  opaque
  (any k in 0..all.size { k >= count and all[k] == entry }) and every k in 0..all.size {
    if k >= count and all[k].label == entry.label { not comes_before(all[k], entry) }
  }
}

// Whether each cursor is at the head of a different label.
spec fn are_heads(cursors: [Cursor], rows: [Entry], all: [Entry], count: Int) -> Bool {
  is_heap(cursors, (a, b) => is_ahead(a, b))
    and cursors.all_distinct(cursor => cursor.entry.label)
    and every cursor in cursors { cursor.is_in(rows) and is_head(cursor.entry, all, count) }
}

spec fn has_label(cursors: [Cursor], label: Int) -> Bool {
  any cursor in cursors { cursor.entry.label == label }
}

// Whether the cursors have just the entries from `count` on left to give.
spec fn are_at(cursors: [Cursor], rows: [Entry], all: [Entry], count: Int) -> Bool {
  opaque
  0 <= count <= all.size
    and are_heads(cursors, rows, all, count)
    and every k in count..all.size { has_label(cursors, all[k].label) }
}

proof fn wanted_rows(grouped: Grouped, labels: [Int], bounds: Bounds?) {
  spec all = wanted(grouped, labels, bounds)

  claim is_in_order(all)
  claim every entry in all {
    grouped.rows.has(entry) and labels.has(entry.label) and admits(bounds, entry)
  }

  claim every row in grouped.rows {
    if labels.has(row.label) and admits(bounds, row) { all.has(row) }
  }

  // The listed spans are in order, and each filter keeps them so.
  rows_are_the_listed_spans(grouped)
  chosen_is_in_order(grouped.listed, labels)
  if bounds is some(given) {
    between_is_in_order(chosen(grouped.listed, labels), given.ends_after, given.last_start)
  }
}

proof fn chosen_is_in_order(entries: [Entry], labels: [Int]) {
  require is_in_order(entries)
  decreases entries.size

  claim is_in_order(chosen(entries, labels))

  if entries.size > 0 { chosen_is_in_order(entries[..entries.size - 1], labels) }
}

inline fn add(edit cursors: Heap<Cursor>, cursor: Cursor) {
  spec earlier = (old cursors).items()
  proved require is_heap(cursors.items(), (a, b) => is_ahead(a, b))
    and cursors.items().all_distinct(other => other.entry.label)
    and not has_label(cursors.items(), cursor.entry.label)
  claim never panics
  claim terminates
  claim is_heap(cursors.items(), (a, b) => is_ahead(a, b))
    and cursors.items().all_distinct(other => other.entry.label)
  claim every other in cursors.items() { other == cursor or earlier.has(other) }
  claim cursors.items().has(cursor) and every other in earlier { cursors.items().has(other) }

  cursors.push(cursor, (a, b) => is_ahead(a, b))
  proof permutation_distinct(cursors.items(), earlier + [cursor], other => other.entry.label)
}

// Returns a cursor for each label that has something to give.
fn first_cursors(grouped: Grouped, labels: [Int], bounds: Bounds?) -> Heap<Cursor> {
  spec all = wanted(grouped, labels, bounds)
  claim never panics
  claim terminates
  claim are_at(result.items(), grouped.rows, all, 0)

  distinct = distinct_labels(labels)
  var cursors = Heap<Cursor>()
  proof wanted_rows(grouped, labels, bounds)
  for i, label in distinct {
    invariant are_heads(cursors.items(), grouped.rows, all, 0)
    invariant every cursor in cursors.items() { i > 0 and cursor.entry.label <= distinct[i - 1] }
    invariant every entry in all {
      if distinct[..i].has(entry.label) { has_label(cursors.items(), entry.label) }
    }

    first = Cursor.of(grouped, Unread.of(grouped.layer(label)), bounds)
    prove every entry in all {
      if entry.label == label {
        first is some(cursor) and not comes_before(entry, cursor.entry)
      }
    }

    cursor = first else continue
    prove cursor.entry.label == label and all.has(cursor.entry)
    add(edit cursors, cursor)
  }

  cursors
}

// Returns the entry of the cursor that's furthest ahead, and moves that cursor on.
fn advance(
  edit cursors: Heap<Cursor>,
  grouped: Grouped,
  labels: [Int],
  bounds: Bounds?,
  count: ProofOnly<Int>,
) -> Entry? {
  spec all = wanted(grouped, labels, bounds)
  proved require are_at(cursors.items(), grouped.rows, all, count)
  claim never panics
  claim terminates
  claim result == all.get(count)
  claim if result is not none { are_at(cursors.items(), grouped.rows, all, count + 1) }

  spec earlier = cursors.items()
  proof wanted_rows(grouped, labels, bounds)

  prove count == all.size or has_label(earlier, all[count].label)
  cursor = try cursors.pop((a, b) => is_ahead(a, b))
  spec others = cursors.items()
  proof the_first_head_is_next(earlier, cursor, others, grouped.rows, all, count)
  following = Cursor.of(grouped, cursor.rest, bounds)
  prove every k in count + 1..all.size {
    if all[k].label == cursor.entry.label {
      following is some(next) and not comes_before(all[k], next.entry)
    }
  }

  if following is some(next) {
    prove next.entry.label == cursor.entry.label
      and comes_before(cursor.entry, next.entry)
      and all.has(next.entry)
    prove is_head(next.entry, all, count + 1)
    add(edit cursors, next)
  }

  prove are_heads(cursors.items(), grouped.rows, all, count + 1)
  prove every k in count + 1..all.size { has_label(cursors.items(), all[k].label) }
  cursor.entry
}

proof fn the_first_head_is_next(
  cursors: [Cursor],
  first: Cursor,
  others: [Cursor],
  rows: [Entry],
  all: [Entry],
  count: Int,
) {
  require is_in_order(all),
    are_at(cursors, rows, all, count),
    is_permutation(others + [first], cursors)
  require every cursor in cursors { not comes_before(cursor.entry, first.entry) }

  claim 0 <= count < all.size and first.entry == all[count] and first.is_in(rows)
  claim others.all_distinct(cursor => cursor.entry.label)
    and not has_label(others, first.entry.label)
  claim every cursor in others { cursor.is_in(rows) and is_head(cursor.entry, all, count + 1) }

  claim every k in count..all.size {
    all[k].label == first.entry.label or has_label(others, all[k].label)
  }
}

// Visits the chosen spans that are within bounds. It merges the layers as it goes, so a visit that
// stops doesn't pay for the rest.
pub inline fn each_within<S: Sink, E>(
  grouped: Grouped,
  labels: [Int],
  bounds: Bounds?,
  edit sink: S,
  visit: fn(edit S, Entry) fails E,
) fails E {
  spec all = wanted(grouped, labels, bounds)
  claim if succeeds { sink.took(old sink, all) }

  var cursors = first_cursors(grouped, labels, bounds)
  spec var count = 0
  loop {
    // The sink has the first `count` entries, and the cursors have just the rest to give.
    invariant 0 <= count <= all.size
      and sink.took(old sink, all[..count])
      and are_at(cursors.items(), grouped.rows, all, count)
    decreases all.size - count

    entry = advance(edit cursors, grouped, labels, bounds, proof_only(count)) else return
    visit(edit sink, entry)
    spec count += 1
  }
}

// Lists the chosen spans that are within bounds.
pub fn list_within(grouped: Grouped, labels: [Int], bounds: Bounds?) -> List<Entry> {
  claim never panics
  claim terminates
  claim result == wanted(grouped, labels, bounds) and is_in_order(result)

  var found = Found {}
  each_within(grouped, labels, bounds, edit found, (edit inner, entry) => inner.add(entry))
  proof wanted_rows(grouped, labels, bounds)
  found.entries
}

pub fn tightest(grouped: Grouped, labels: [Int], point: Int) -> Entry? {
  claim never panics
  claim terminates
  claim is_tightest(chosen(grouped.listed, labels), point, result)

  var found = Tightest.new()
  bounds = Bounds.of_point(point)
  each_within(grouped, labels, bounds, edit found, (edit inner, entry) => inner.add(entry))
  found.best
}

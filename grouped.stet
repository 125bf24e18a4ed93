// A second copy of an index's spans, for queries by label. The rows of one label are side by side,
// in the order that queries list them in.
import parallel
import ./column { Column }
import ./reach { Reach }
import ./span { Entry, LabelCount }

const block_rows = 32

pub type Grouped {
  // The labels in use, from lowest to highest.
  labels: Column,
  // Each label's first row, and then the number of rows.
  firsts: Column,
  ids: Column,
  starts: Column,
  ends: Column,
  // The numbers of each label's rows again, in the order of `ends_sooner`.
  by_end: Column,
  // The furthest end in each block of rows. The last block is first, since the tree searches back.
  reach: Reach,
}

// The rows that have one label, or those of them that a query has yet to look at.
pub data Layer { label: Int, from: Size, to: Size }

pub fn Grouped.of(take entries: List<Entry>) -> Grouped {
  var rows = entries
  parallel.sort_with(edit rows, (a, b) => is_grouped_before(a, b))
  (labels, firsts) = directory(rows)
  ids = Column.of(rows.map(row => Int(row.id)))
  starts = Column.of(rows.map(row => row.start))
  ends = Column.of(rows.map(row => row.end))
  Grouped { labels, firsts, ids, starts, ends, by_end: order_by_end(rows), reach: reach_of(rows) }
}

inline fn is_grouped_before(a: Entry, b: Entry) -> Bool {
  a.label < b.label or (a.label == b.label and a.precedes(b))
}

fn directory(rows: [Entry]) -> (Column, Column) {
  var labels = List<Int>(), firsts = List<Int>()
  for i, row in rows {
    if labels.last() != row.label {
      labels.push(row.label)
      firsts.push(i)
    }
  }

  firsts.push(rows.size)
  (Column.of(labels), Column.of(firsts))
}

fn order_by_end(rows: [Entry]) -> Column {
  var order = List.filled_by(rows.size, i => i)
  parallel.sort_with(edit order, (i, j) => ends_sooner(rows[i], rows[j]))
  Column.of(order)
}

// Of a label's spans that share an end, this puts the one that wins the tie last.
inline fn ends_sooner(a: Entry, b: Entry) -> Bool {
  a.label < b.label or (a.label == b.label and b.is_closer_before(a))
}

fn reach_of(rows: [Entry]) -> Reach {
  count = rows.size.ceil_div(block_rows)
  var furthest_ends = List.filled(count, Int.min_value())
  for i, row in rows {
    edit furthest = furthest_ends[count - 1 - i / block_rows]
    furthest = max(furthest, row.end)
  }

  Reach.of(furthest_ends)
}

pub fn Grouped.counts(self) -> List<LabelCount> {
  List.filled_by(@labels.size, n => {
    LabelCount { label: @labels.at(n), count: @firsts.at(n + 1) - @firsts.at(n) }
  })
}

// Returns a label's rows, of which there may be none.
pub fn Grouped.layer(self, label: Int) -> Layer {
  n = @labels.size.partition_point(k => @labels.at(k) < label)
  if n == @labels.size or @labels.at(n) != label { return Layer { label, from: 0, to: 0 } }
  Layer { label, from: @firsts.at(n), to: @firsts.at(n + 1) }
}

internal inline fn Grouped.entry(self, layer: Layer, row: Size) -> Entry {
  Entry { id: @ids.at(row), start: @starts.at(row), end: @ends.at(row), label: layer.label }
}

// Returns the first of some rows that fails a test. Those that pass have to come first.
inline fn first_failing(from: Size, to: Size, passes: fn(Size) -> Bool) -> Size {
  from + (to - from).partition_point(k => passes(from + k))
}

internal fn Grouped.before(self, layer: Layer, position: Int) -> Entry? {
  rank = first_failing(layer.from, layer.to, k => @ends.at(@by_end.at(k)) <= position)
  if rank == layer.from { return none }
  @entry(layer, @by_end.at(rank - 1))
}

internal fn Grouped.after(self, layer: Layer, position: Int) -> Entry? {
  first = first_failing(layer.from, layer.to, row => @starts.at(row) < position)
  if first == layer.to { return none }

  // The last row with that start is the shortest, and its first duplicate was added earliest.
  start = @starts.at(first)
  last = first_failing(first, layer.to, row => @starts.at(row) == start) - 1
  end = @ends.at(last)
  @entry(layer, first_failing(first, last, row => @ends.at(row) > end))
}

// Returns the first of a layer's rows that ends after a position.
internal inline fn Grouped.next_row(self, layer: Layer, position: i128) -> Size? {
  var row = layer.from
  while row < layer.to {
    if @ends.at(row) > position { return row }
    row += 1
    if row % block_rows == 0 { row = try @next_block(row, Int(position)) }
  }

  none
}

// Returns where the first block that reaches past a position begins, from a given block's start on.
simd fn Grouped.next_block(self, from: Size, position: Int) -> Size? {
  count = @ends.size.ceil_div(block_rows)
  later_blocks = try @reach.last_reaching(position, count - from / block_rows)
  (count - 1 - later_blocks) * block_rows
}

// A second copy of an index's spans, for queries by label. The rows of one label are side by side,
// in the order that queries list them in. This file reads them, and grouped_build.stet makes them.
import parallel
import ../index/pages { Pages }
import ../reach { Reach }
import ../rules { comes_before, is_in_order }
import ../span { Entry, LabelCount }
import ./column { Column }
import ./list_facts { count_of_a_run }

part grouped_build

const block_rows = 32

pub type Grouped {
  // The spans in the index's order, and in this one.
  pub readonly listed: ProofOnly<List<Entry>>,
  pub readonly rows: ProofOnly<List<Entry>>,
  // The labels in use, from lowest to highest.
  labels: Column,
  // Each label's first row, and then the number of rows.
  firsts: Column,
  ids: Column,
  pub readonly starts: Column,
  pub readonly ends: Column,
  // The numbers of each label's rows again, in the order of `ends_sooner`.
  pub readonly by_end: Column,
  // The furthest end in each block of rows. The last block is first, since the tree searches back.
  reach: Reach,
}
  claim is_grouping_of(@listed, @rows) and is_directory(@rows, @labels.numbers, @firsts.numbers)
  claim @ids.size == @rows.size and @starts.size == @rows.size and @ends.size == @rows.size
  claim every i in 0..@rows.size {
    @ids.numbers[i] == @rows[i].id
      and @starts.numbers[i] == @rows[i].start
      and @ends.numbers[i] == @rows[i].end
  }
  claim is_order_by_end(@rows, @by_end.numbers) and are_furthest_ends(@rows, @reach.ends())

spec fn is_grouping_of(listed: [Entry], rows: [Entry]) -> Bool {
  opaque
  is_in_order(listed) and is_permutation(rows, listed) and is_grouped(rows)
}

pub spec fn is_grouped(rows: [Entry]) -> Bool {
  every j in 0..rows.size {
    every i in 0..j {
      rows[i].label < rows[j].label
        or (rows[i].label == rows[j].label and comes_before(rows[i], rows[j]))
    }
  }
}

// Whether just these rows have the label.
pub spec fn is_layer(rows: [Entry], label: Int, from: Int, to: Int) -> Bool {
  0 <= from <= to <= rows.size
    and every i in 0..rows.size { (rows[i].label == label) == (from <= i < to) }
}

spec fn is_directory(rows: [Entry], labels: [Int], firsts: [Int]) -> Bool {
  opaque
  firsts.size == labels.size + 1
    and (every n in 0..labels.size {
      every m in 0..n { labels[m] < labels[n] }
    })
    and (every n in 0..labels.size {
      firsts[n] < firsts[n + 1] and is_layer(rows, labels[n], firsts[n], firsts[n + 1])
    })
    and every row in rows { labels.has(row.label) }
}

pub spec fn is_order_by_end(rows: [Entry], order: [Int]) -> Bool {
  opaque
  order.size == rows.size
    and (every k in 0..rows.size {
      0 <= order[k] < rows.size and rows[order[k]].label == rows[k].label
    })
    and (every i in 0..rows.size { order.has(i) })
    and every k in 0..rows.size {
      every j in 0..k { not ends_sooner(rows[order[k]], rows[order[j]]) }
    }
}

// Of a label's spans that share an end, this puts the one that wins the tie last.
inline fn ends_sooner(a: Entry, b: Entry) -> Bool {
  a.label < b.label or (a.label == b.label and b.is_closer_before(a))
}

spec fn are_furthest_ends(rows: [Entry], furthest_ends: [Int]) -> Bool {
  opaque
  count = rows.size.ceil_div(block_rows)
  count <= furthest_ends.size
    and (every i in 0..rows.size { rows[i].end <= furthest_ends[count - 1 - i / block_rows] })
    and every n in 0..count { is_an_end(rows, count - 1 - n, furthest_ends[n]) }
}

// Whether some row of a block has an end. The lowest Int stands for none.
spec fn is_an_end(rows: [Entry], block: Int, end: Int) -> Bool {
  end == Int.min_value() or any i in 0..rows.size { i / block_rows == block and rows[i].end == end }
}

// All of the rows that have one label.
pub data Layer { label: Int, from: Size, to: Size }

// The last rows of a layer, which a query has yet to look at.
pub data Unread { label: Int, from: Size, to: Size }

pub inline fn Unread.of(layer: Layer) -> Unread {
  Unread { label: layer.label, from: layer.from, to: layer.to }
}

pub proof fn rows_are_the_listed_spans(grouped: Grouped) {
  claim is_in_order(grouped.listed) and is_grouped(grouped.rows)
  claim every row in grouped.rows { grouped.listed.has(row) }
  claim every entry in grouped.listed { grouped.rows.has(entry) }
}

pub fn Grouped.counts(self) -> List<LabelCount> {
  claim never panics
  claim terminates
  claim rules.are_label_counts(@listed, result)

  spec (labels, firsts) = (@labels.numbers, @firsts.numbers)
  prove firsts.size == labels.size + 1
    and every n in 0..labels.size { 0 <= firsts[n] < firsts[n + 1] <= @ids.size }
  prove is_permutation(@rows, @listed)
  prove every n in 0..labels.size {
    @listed.count(entry => entry.label == labels[n]) == firsts[n + 1] - firsts[n]
  } by {
    spec label = labels[n]
    count_of_a_run(@rows, firsts[n], firsts[n + 1], entry => entry.label == label)
  }

  proof permutation_has_same_items(@rows, @listed)
  List.filled_by(@labels.size, n => {
    LabelCount { label: @labels.at(n), count: @firsts.at(n + 1) - @firsts.at(n) }
  })
}

// Returns the labels from lowest to highest, each of them once.
pub inline fn distinct_labels(labels: [Int]) -> List<Int> {
  claim never panics
  claim terminates
  claim every j in 0..result.size {
    every i in 0..j { result[i] < result[j] }
  }

  claim (every label in result { labels.has(label) })
    and every label in labels { result.has(label) }

  var distinct = labels.sorted()
  distinct.dedup()
  distinct
}

// Returns a label's rows, of which there may be none.
pub fn Grouped.layer(self, label: Int) -> Layer {
  claim never panics
  claim terminates
  claim result.label == label and is_layer(@rows, label, result.from, result.to)

  proof unfold is_directory(@rows, @labels.numbers, @firsts.numbers)
  n = @labels.size.partition_point(k => @labels.at(k) < label)
  if n == @labels.size or @labels.at(n) != label { return Layer { label, from: 0, to: 0 } }
  Layer { label, from: @firsts.at(n), to: @firsts.at(n + 1) }
}

// The columns don't have a row's label, so the caller gives it.
internal inline fn Grouped.entry(self, label: Int, row: Size) -> Entry {
  require row < @ids.size
  claim never panics
  claim result == Entry { ..@rows[row], label }

  Entry { id: @ids.at(row), start: @starts.at(row), end: @ends.at(row), label }
}

// Returns the first of some rows that fails a test. Those that pass have to come first.
pub inline fn first_failing(from: Size, to: Size, passes: fn(Size) -> Bool) -> Size {
  from + (to - from).partition_point(k => passes(from + k))
}

// Returns the first of the unread rows that ends after a position.
internal inline fn Grouped.next_row(self, unread: Unread, position: Int) -> Size? {
  proved require unread.to <= @rows.size
  claim never panics
  claim terminates
  claim if result is some(row) { unread.from <= row < unread.to and @rows[row].end > position }
  claim every i in unread.from..(result else unread.to) { @rows[i].end <= position }

  var row = unread.from
  spec var in_vain = 0
  while row < unread.to {
    invariant in_vain <= row % block_rows
      or (in_vain <= block_rows + row % block_rows and @block_reaches(row, position))
    decreases unread.to - row

    // It reads only the layer's own rows, and at most 64 that have ended.
    prove unread.from <= row < unread.to and in_vain < 64
    if @ends.at(row) > position { return row }
    row += 1
    spec in_vain += 1
    if row % block_rows == 0 { row = try @next_block(row, position) }
  }

  none
}

// Whether a row, or a later one of its block, ends after a position.
spec fn Grouped.block_reaches(self, row: Int, position: Int) -> Bool {
  any i in 0..@rows.size {
    i >= row and i / block_rows == row / block_rows and @rows[i].end > position
  }
}

// Returns where the first block that reaches past a position begins, from a given block's start on.
simd fn Grouped.next_block(self, from: Size, position: Int) -> Size? {
  proved require from <= @rows.size and from % block_rows == 0
  claim never panics
  claim terminates
  claim if result is some(row) {
    from <= row < @rows.size and row % block_rows == 0 and @block_reaches(row, position)
  }

  claim every i in from..(result else @rows.size) { @rows[i].end <= position }

  count = @ends.size.ceil_div(block_rows)
  later_blocks = try @reach.last_reaching(position, count - from / block_rows)
  (count - 1 - later_blocks) * block_rows
}

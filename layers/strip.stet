// Counts the spans of some labels in each part of a strip, one label at a time.
import ../rules { are_overlap_counts, chosen, overlapping }
import ../span { Entry }
import ./grouped {
  Grouped, Layer, Unread, distinct_labels, first_failing, is_layer, is_order_by_end,
  rows_are_the_listed_spans,
}
import ./list_facts { count_of_a_run, has_each_number_once }
import ./tally { Tally }

// Counts the chosen spans that overlap each window from one cut to the next.
pub fn overlap_counts(grouped: Grouped, labels: [Int], cuts: [Int]) -> List<Size> {
  spec listed = grouped.listed
  require cuts.is_sorted()
  claim never panics
  claim terminates
  claim are_overlap_counts(chosen(listed, labels), cuts, result)

  if cuts.size < 2 { return [] }
  parts = cuts.size - 1
  distinct = distinct_labels(labels)
  var tally = Tally.new(parts)
  for i, label in distinct {
    invariant tally.counts.size == parts and every n in 0..parts {
      tally.counts[n] == overlapping(chosen(listed, distinct[..i]), cuts[n], cuts[n + 1]).size
    }

    layer = grouped.layer(label)
    spec counts = with_label_added(tally.counts, listed, label, cuts)
    prove distinct[..i + 1] == distinct[..i] + [label]
    prove every n in 0..parts {
      counts[n] == overlapping(chosen(listed, distinct[..i + 1]), cuts[n], cuts[n + 1]).size
    } by {
      a_label_adds(listed, distinct[..i], label, cuts[n], cuts[n + 1])
    }

    // It goes through the label's spans in the strip, or through the parts, whichever are fewer.
    // For a single part, finding that out would be the whole job.
    if parts > 1 and has_fewer_overlaps(grouped, layer, cuts[0], cuts[parts], parts) {
      count_by_span(edit tally, grouped, layer, cuts)
    } else {
      count_by_part(edit tally, grouped, layer, cuts)
    }
  }

  proof the_same_labels_choose_the_same(listed, distinct, labels)
  tally.totals()
}

// The number of entries that have a label and overlap a window.
spec fn overlaps_of(entries: [Entry], label: Int, start: Int, end: Int) -> Int {
  entries.count(entry => entry.label == label and entry.start < end and start < entry.end)
}

// Each part's count, plus the entries with a label that overlap that part.
spec fn with_label_added(counts: [Int], entries: [Entry], label: Int, cuts: [Int]) -> [Int] {
  require cuts.size == counts.size + 1

  range_list(0, counts.size).map(n => counts[n] + overlaps_of(entries, label, cuts[n], cuts[n + 1]))
}

// Whether the tally is for these cuts, and has room for the layer's spans.
spec fn can_add(tally: Tally, grouped: Grouped, layer: Layer, cuts: [Int]) -> Bool {
  is_layer(grouped.rows, layer.label, layer.from, layer.to)
    and cuts.is_sorted()
    and cuts.size == tally.counts.size + 1
    and every count in with_label_added(tally.counts, grouped.listed, layer.label, cuts) {
      count <= Size.largest()
    }
}

// Adds a layer's spans to the tally, with two searches of the layer for each part.
fn count_by_part(edit tally: Tally, grouped: Grouped, layer: Layer, cuts: [Int]) {
  spec earlier = old tally.counts
  proved require can_add(tally, grouped, layer, cuts)
  claim never panics
  claim terminates
  claim tally.counts == with_label_added(earlier, grouped.listed, layer.label, cuts)

  spec wanted_counts = with_label_added(earlier, grouped.listed, layer.label, cuts)
  for part in 0..cuts.size - 1 {
    invariant tally.counts.size == earlier.size and every n in 0..earlier.size {
      tally.counts[n] == if n < part { wanted_counts[n] } else { earlier[n] }
    }

    tally.add(part, part + 1, overlap_count(grouped, layer, cuts[part], cuts[part + 1]))
  }
}

// Does the same, with two searches of the cuts for each of the spans that overlap the strip.
fn count_by_span(edit tally: Tally, grouped: Grouped, layer: Layer, cuts: [Int]) {
  spec earlier = old tally.counts
  proved require can_add(tally, grouped, layer, cuts)
  claim never panics
  claim terminates
  claim tally.counts == with_label_added(earlier, grouped.listed, layer.label, cuts)

  spec (rows, label) = (grouped.rows, layer.label)
  spec wanted_counts = with_label_added(earlier, grouped.listed, label, cuts)
  parts = cuts.size - 1
  prove every n in 0..parts {
    wanted_counts[n] == earlier[n] + overlaps_of(rows[layer.from..], label, cuts[n], cuts[n + 1])
  } by {
    rows_overlap_as_listed(grouped, label, cuts[n], cuts[n + 1])
  }

  prove every n in 0..parts { cuts[0] <= cuts[n] and cuts[n + 1] <= cuts[parts] }
  var rest = Unread.of(layer)
  loop {
    // The tally lacks just the rest of the rows.
    invariant layer.from <= rest.from <= rest.to and rest.to == layer.to
    invariant tally.counts.size == parts and every n in 0..parts {
      wanted_counts[n]
        == tally.counts[n] + overlaps_of(rows[rest.from..], label, cuts[n], cuts[n + 1])
    }

    decreases rest.to - rest.from

    row = grouped.next_row(rest, cuts[0]) else break
    entry = grouped.entry(layer.label, row)
    if entry.start >= cuts[parts] { break }
    from = cuts[1..].partition_point(end => end <= entry.start)
    to = cuts[..parts].partition_point(start => start < entry.end)

    // The span overlaps just the parts in `from..to`, and the rows that were skipped overlap none.
    prove every n in 0..parts {
      (from <= n < to) == (entry.start < cuts[n + 1] and cuts[n] < entry.end)
    }

    prove every n in 0..parts {
      overlaps_of(rows[rest.from..], label, cuts[n], cuts[n + 1])
        == Int(from <= n < to) + overlaps_of(rows[row + 1..], label, cuts[n], cuts[n + 1])
    }

    // For an empty span on a repeated cut, `to` comes before `from`.
    if from < to { tally.add(from, to, 1) }
    rest.from = row + 1
  }

  prove every i in rest.from..layer.to { rows[i].end <= cuts[0] or rows[i].start >= cuts[parts] }
}

// Counts a layer's spans that overlap a window. They're those that start before it ends, less those
// of them that have ended by its start.
fn overlap_count(grouped: Grouped, layer: Layer, start: Int, end: Int) -> Size {
  spec rows = grouped.rows
  proved require start <= end and is_layer(rows, layer.label, layer.from, layer.to)
  claim never panics
  claim terminates
  claim result == overlaps_of(grouped.listed, layer.label, start, end)

  spec order = grouped.by_end.numbers
  proof {
    rows_are_the_listed_spans(grouped)
    unfold is_order_by_end(rows, order)
  }

  started = first_failing(layer.from, layer.to, row => grouped.starts.at(row) < end)

  // An empty span at an empty window has ended, but hasn't started. It's the last with its end.
  ended = first_failing(layer.from, layer.to, k => {
    row = grouped.by_end.at(k)
    grouped.ends.at(row) < start or (grouped.ends.at(row) == start and grouped.starts.at(row) < end)
  })

  prove every i in layer.from..layer.to { (rows[i].start < end) == (i < started) }
  prove every k in layer.from..layer.to {
    (rows[order[k]].end <= start and rows[order[k]].start < end) == (k < ended)
  }

  proof overlaps_are_the_difference(rows, order, layer, start, end, started, ended)
  prove is_permutation(rows, grouped.listed)
  started - ended
}

// Whether fewer than `limit` of a layer's spans overlap a window.
fn has_fewer_overlaps(grouped: Grouped, layer: Layer, start: Int, end: Int, limit: Size) -> Bool {
  spec rows = grouped.rows
  proved require start <= end and limit > 0 and is_layer(rows, layer.label, layer.from, layer.to)
  claim never panics
  claim terminates
  claim result == (overlaps_of(grouped.listed, layer.label, start, end) < limit)

  proof {
    rows_are_the_listed_spans(grouped)
    rows_overlap_as_listed(grouped, layer.label, start, end)
  }

  // The rows that overlap lie from the first that reaches the window to the last that starts in it.
  // A look at one or two rows usually settles it, with far fewer cache misses than counting has.
  first = grouped.next_row(Unread.of(layer), start) else return true
  if grouped.starts.at(first) >= end { return true }
  last = min(first + limit - 1, layer.to)
  if last == layer.to or grouped.starts.at(last) >= end {
    prove overlaps_of(rows, layer.label, start, end)
      == overlaps_of(rows[first..last], layer.label, start, end)
    return true
  }

  overlap_count(grouped, layer, start, end) < limit
}

proof fn rows_overlap_as_listed(grouped: Grouped, label: Int, start: Int, end: Int) {
  claim overlaps_of(grouped.rows, label, start, end)
    == overlaps_of(grouped.listed, label, start, end)

  prove is_permutation(grouped.rows, grouped.listed)
}

proof fn overlaps_are_the_difference(
  rows: [Entry],
  order: [Int],
  layer: Layer,
  start: Int,
  end: Int,
  started: Int,
  ended: Int,
) {
  spec (label, from, to) = (layer.label, layer.from, layer.to)

  require is_layer(rows, label, from, to), is_order_by_end(rows, order)
  require from <= started <= to, every i in from..to { (rows[i].start < end) == (i < started) }
  require from <= ended <= to,
    every k in from..to {
      (rows[order[k]].end <= start and rows[order[k]].start < end) == (k < ended)
    }

  claim overlaps_of(rows, label, start, end) == started - ended

  spec by_end = order.map(i => rows[i])
  prove is_permutation(by_end, rows) by {
    spec numbers = range_list(0, rows.size)
    has_each_number_once(order)
    prove numbers.map(i => rows[i]) == rows
  }

  count_of_a_run(rows, from, started, row => row.label == label and row.start < end)
  count_of_a_run(
    by_end,
    from,
    ended,
    row => row.label == label and row.start < end and row.end <= start,
  )
  prove rows.count(row => row.label == label and row.start < end and row.end <= start)
    == ended - from
}

proof fn a_label_adds(entries: [Entry], labels: [Int], label: Int, start: Int, end: Int) {
  require not labels.has(label)
  decreases entries.size

  claim overlapping(chosen(entries, labels + [label]), start, end).size
    == overlapping(chosen(entries, labels), start, end).size
      + overlaps_of(entries, label, start, end)

  if entries.size > 0 {
    a_label_adds(entries[..entries.size - 1], labels, label, start, end)
  }
}

proof fn the_same_labels_choose_the_same(entries: [Entry], a: [Int], b: [Int]) {
  require every label in a { b.has(label) }, every label in b { a.has(label) }
  decreases entries.size

  claim chosen(entries, a) == chosen(entries, b)

  if entries.size > 0 {
    the_same_labels_choose_the_same(entries[..entries.size - 1], a, b)
  }
}

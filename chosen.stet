// Answers a query for a list of labels, by asking each label's layer and combining what they find.
import ./grouped { Grouped, Layer, overlaps_of }
import ./merge { Bounds, each_within, wanted, wanted_rows }
import ./rules {
  are_overlap_counts, chosen, is_first_to_start, is_in_order, is_last_to_end, is_tightest,
  overlapping,
}
import ./sink { Found, Tightest }
import ./span { Entry }
import ./tally { Tally }

// Lists the chosen spans that are within bounds.
pub fn within(grouped: Grouped, labels: [Int], bounds: Bounds) -> List<Entry> {
  claim never panics
  claim terminates
  claim result == wanted(grouped, labels, bounds) and is_in_order(result)

  var found = Found {}
  each_within(grouped, labels, bounds, edit found, (edit inner, entry) => inner.add(entry))
  proof wanted_rows(grouped, labels, bounds)
  found.entries
}

// Counts the chosen spans that overlap each window from one cut to the next.
internal fn overlap_counts(grouped: Grouped, labels: [Int], cuts: [Int]) -> List<Size> {
  spec listed = grouped.listed
  proved require cuts.is_sorted()
  claim never panics
  claim terminates
  claim are_overlap_counts(chosen(listed, labels), cuts, result)

  if cuts.size < 2 { return [] }
  parts = cuts.size - 1
  var distinct = labels.sorted(), tally = Tally.new(parts)
  distinct.dedup()
  for label in distinct {
    layer = grouped.layer(label)

    // It goes through the label's spans in the strip, or through the parts, whichever are fewer.
    // For a single part, finding that out would be the whole job.
    if parts > 1 and grouped.overlap_count(layer, cuts[0], cuts[parts]) < parts {
      count_by_span(edit tally, grouped, layer, cuts)
    } else {
      count_by_part(edit tally, grouped, layer, cuts)
    }
  }

  tally.totals()
}

// Adds a layer's spans to the tally, with two searches of the layer for each part.
fn count_by_part(edit tally: Tally, grouped: Grouped, layer: Layer, cuts: [Int]) {
  for part in 0..cuts.size - 1 {
    tally.add(part, part + 1, grouped.overlap_count(layer, cuts[part], cuts[part + 1]))
  }
}

// Does the same, with two searches of the cuts for each of the spans that overlap the strip.
fn count_by_span(edit tally: Tally, grouped: Grouped, layer: Layer, cuts: [Int]) {
  parts = cuts.size - 1
  var rest = layer
  while grouped.next_row(rest, cuts[0]) is some(row) {
    entry = grouped.entry(layer, row)
    if entry.start >= cuts[parts] { return }
    from = cuts[1..].partition_point(end => end <= entry.start)
    to = cuts[..parts].partition_point(start => start < entry.end)

    // For an empty span on a repeated cut, `to` comes before `from`.
    if from < to { tally.add(from, to, 1) }
    rest.from = row + 1
  }
}

proof fn a_label_adds(entries: [Entry], labels: [Int], label: Int, start: Int, end: Int) {
  require not labels.has(label)
  decreases entries.size

  claim overlapping(chosen(entries, labels + [label]), start, end).size
    == overlapping(chosen(entries, labels), start, end).size
      + overlaps_of(entries, label, start, end)

  if entries.size > 0 {
    a_label_adds(entries[..entries.size - 1], labels, label, start, end)
  }
}

proof fn the_same_labels_choose_the_same(entries: [Entry], a: [Int], b: [Int]) {
  require every label in a { b.has(label) }, every label in b { a.has(label) }
  decreases entries.size

  claim chosen(entries, a) == chosen(entries, b)

  if entries.size > 0 {
    the_same_labels_choose_the_same(entries[..entries.size - 1], a, b)
  }
}

pub fn tightest(grouped: Grouped, labels: [Int], point: Int) -> Entry? {
  claim never panics
  claim terminates
  claim is_tightest(chosen(grouped.listed, labels), point, result)

  var found = Tightest.new()
  bounds = Bounds.of_point(point)
  each_within(grouped, labels, bounds, edit found, (edit inner, entry) => inner.add(entry))
  found.best
}

pub fn before(grouped: Grouped, labels: [Int], position: Int) -> Entry? {
  claim never panics
  claim terminates
  claim is_last_to_end(chosen(grouped.listed, labels), position, result)

  var best: Entry? = none
  for i, label in labels {
    invariant is_last_to_end(chosen(grouped.listed, labels[..i]), position, best)

    entry = grouped.before(label, position) else continue
    if best is not some(other) or entry.is_closer_before(other) { best = entry }
  }

  best
}

pub fn after(grouped: Grouped, labels: [Int], position: Int) -> Entry? {
  claim never panics
  claim terminates
  claim is_first_to_start(chosen(grouped.listed, labels), position, result)

  var best: Entry? = none
  for i, label in labels {
    invariant is_first_to_start(chosen(grouped.listed, labels[..i]), position, best)

    entry = grouped.after(label, position) else continue
    if best is not some(other) or entry.is_closer_after(other) { best = entry }
  }

  best
}

// Answers a query for a list of labels, by asking each label's layer and combining what they find.
import ./grouped { Grouped, overlaps_of }
import ./merge { Bounds, each_within, wanted, wanted_rows }
import ./rules {
  are_overlap_counts, chosen, is_first_to_start, is_in_order, is_last_to_end, is_tightest,
  overlapping,
}
import ./sink { Found, Tightest }
import ./span { Entry }

// Lists the chosen spans that are within bounds.
pub fn within(grouped: Grouped, labels: [Int], bounds: Bounds) -> List<Entry> {
  claim never panics
  claim terminates
  claim result == wanted(grouped, labels, bounds) and is_in_order(result)

  var found = Found {}
  each_within(grouped, labels, bounds, edit found, (edit inner, entry) => inner.add(entry))
  proof wanted_rows(grouped, labels, bounds)
  found.entries
}

// Counts the chosen spans that overlap each window from one cut to the next.
internal fn overlap_counts(grouped: Grouped, labels: [Int], cuts: [Int]) -> List<Size> {
  spec listed = grouped.listed
  proved require cuts.is_sorted()
  claim never panics
  claim terminates
  claim are_overlap_counts(chosen(listed, labels), cuts, result)

  var distinct = labels.sorted(), counts = List<Size>.filled(max(cuts.size - 1, 0), 0)
  distinct.dedup()
  prove every j in 0..distinct.size {
    every i in 0..j { distinct[i] < distinct[j] }
  }

  for i, label in distinct {
    invariant are_overlap_counts(chosen(listed, distinct[..i]), cuts, counts)

    layer = grouped.layer(label)
    spec earlier = counts
    for part in 0..counts.size {
      invariant counts.size == earlier.size and every n in 0..counts.size {
        counts[n]
          == earlier[n]
            + if n < part { overlaps_of(listed, label, cuts[n], cuts[n + 1]) } else { 0 }
      }

      proof a_label_adds(listed, distinct[..i], label, cuts[part], cuts[part + 1])
      counts[part] += grouped.overlap_count(layer, cuts[part], cuts[part + 1])
    }

    prove distinct[..i + 1] == distinct[..i] + [label]
    prove every n in 0..counts.size {
      counts[n] == overlapping(chosen(listed, distinct[..i + 1]), cuts[n], cuts[n + 1]).size
    } by {
      a_label_adds(listed, distinct[..i], label, cuts[n], cuts[n + 1])
    }
  }

  proof the_same_labels_choose_the_same(listed, distinct, labels)
  counts
}

proof fn a_label_adds(entries: [Entry], labels: [Int], label: Int, start: Int, end: Int) {
  require not labels.has(label)
  decreases entries.size

  claim overlapping(chosen(entries, labels + [label]), start, end).size
    == overlapping(chosen(entries, labels), start, end).size
      + overlaps_of(entries, label, start, end)

  if entries.size > 0 {
    a_label_adds(entries[..entries.size - 1], labels, label, start, end)
  }
}

proof fn the_same_labels_choose_the_same(entries: [Entry], a: [Int], b: [Int]) {
  require every label in a { b.has(label) }, every label in b { a.has(label) }
  decreases entries.size

  claim chosen(entries, a) == chosen(entries, b)

  if entries.size > 0 {
    the_same_labels_choose_the_same(entries[..entries.size - 1], a, b)
  }
}

pub fn tightest(grouped: Grouped, labels: [Int], point: Int) -> Entry? {
  claim never panics
  claim terminates
  claim is_tightest(chosen(grouped.listed, labels), point, result)

  var found = Tightest.new()
  bounds = Bounds.of_point(point)
  each_within(grouped, labels, bounds, edit found, (edit inner, entry) => inner.add(entry))
  found.best
}

pub fn before(grouped: Grouped, labels: [Int], position: Int) -> Entry? {
  claim never panics
  claim terminates
  claim is_last_to_end(chosen(grouped.listed, labels), position, result)

  var best: Entry? = none
  for i, label in labels {
    invariant is_last_to_end(chosen(grouped.listed, labels[..i]), position, best)

    entry = grouped.before(label, position) else continue
    if best is not some(other) or entry.is_closer_before(other) { best = entry }
  }

  best
}

pub fn after(grouped: Grouped, labels: [Int], position: Int) -> Entry? {
  claim never panics
  claim terminates
  claim is_first_to_start(chosen(grouped.listed, labels), position, result)

  var best: Entry? = none
  for i, label in labels {
    invariant is_first_to_start(chosen(grouped.listed, labels[..i]), position, best)

    entry = grouped.after(label, position) else continue
    if best is not some(other) or entry.is_closer_after(other) { best = entry }
  }

  best
}

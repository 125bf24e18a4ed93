// Answers `before` and `after` by label, with a few binary searches of each label's layer.
import ../rules { chosen, is_first_to_start, is_last_to_end }
import ../span { Entry }
import ./grouped { Grouped, first_failing, is_order_by_end, rows_are_the_listed_spans }

pub fn before(grouped: Grouped, labels: [Int], position: Int) -> Entry? {
  claim never panics
  claim terminates
  claim is_last_to_end(chosen(grouped.listed, labels), position, result)

  var best: Entry? = none
  for i, label in labels {
    invariant is_last_to_end(chosen(grouped.listed, labels[..i]), position, best)

    entry = before_in_layer(grouped, label, position) else continue
    if best is not some(other) or entry.is_closer_before(other) { best = entry }
  }

  best
}

pub fn after(grouped: Grouped, labels: [Int], position: Int) -> Entry? {
  claim never panics
  claim terminates
  claim is_first_to_start(chosen(grouped.listed, labels), position, result)

  var best: Entry? = none
  for i, label in labels {
    invariant is_first_to_start(chosen(grouped.listed, labels[..i]), position, best)

    entry = after_in_layer(grouped, label, position) else continue
    if best is not some(other) or entry.is_closer_after(other) { best = entry }
  }

  best
}

spec fn with_label(entries: [Entry], label: Int) -> [Entry] {
  entries.filter(entry => entry.label == label)
}

// Searches the label's rows in the order of their ends, which puts the winner of a tie last.
fn before_in_layer(grouped: Grouped, label: Int, position: Int) -> Entry? {
  claim never panics
  claim terminates
  claim is_last_to_end(with_label(grouped.listed, label), position, result)

  layer = grouped.layer(label)
  spec rows = grouped.rows
  spec order = grouped.by_end.numbers
  proof {
    rows_are_the_listed_spans(grouped)
    unfold is_order_by_end(rows, order)
  }

  rank = first_failing(layer.from, layer.to, k => grouped.ends.at(grouped.by_end.at(k)) <= position)
  prove every k in layer.from..layer.to { (rows[order[k]].end <= position) == (k < rank) }

  prove every i in layer.from..layer.to {
    if rows[i].end <= position {
      rank > layer.from and not rows[i].is_closer_before(rows[order[rank - 1]])
    }
  }

  if rank == layer.from { return none }
  grouped.entry(label, grouped.by_end.at(rank - 1))
}

fn after_in_layer(grouped: Grouped, label: Int, position: Int) -> Entry? {
  claim never panics
  claim terminates
  claim is_first_to_start(with_label(grouped.listed, label), position, result)

  layer = grouped.layer(label)
  spec rows = grouped.rows
  proof rows_are_the_listed_spans(grouped)
  first = first_failing(layer.from, layer.to, row => grouped.starts.at(row) < position)
  prove every i in layer.from..layer.to { (rows[i].start < position) == (i < first) }
  if first == layer.to { return none }

  // The last row with that start is the shortest, and its first duplicate was added earliest.
  start = grouped.starts.at(first)
  last = first_failing(first, layer.to, row => grouped.starts.at(row) == start) - 1
  prove last >= first and every i in first..layer.to {
    rows[i].start >= start and (rows[i].start == start) == (i <= last)
  }

  end = grouped.ends.at(last)
  best = first_failing(first, last, row => grouped.ends.at(row) > end)
  prove every i in first..last + 1 { rows[i].end >= end and (rows[i].end > end) == (i < best) }
  prove every i in best..last + 1 { rows[i].id >= rows[best].id }
  grouped.entry(label, best)
}

// Prepares the layers: it sorts an index's spans by label, and makes their columns and tree.
part of grouped

pub fn Grouped.of(pages: Pages) -> Grouped {
  claim never panics
  claim terminates
  claim result.listed == pages.all()

  entries = pages.entries()
  spec listed = entries
  rows = group(entries)
  (labels, firsts) = directory(rows)
  ids = Column.of(rows.map(row => Int(row.id)))
  starts = Column.of(rows.map(row => row.start))
  ends = Column.of(rows.map(row => row.end))
  Grouped {
    listed: proof_only(listed),
    rows: proof_only(rows),
    labels,
    firsts,
    ids,
    starts,
    ends,
    reach: reach_of(rows),
    by_end: order_by_end(rows),  // This comes last, so that the rows aren't copied.
  }
}

fn group(take entries: List<Entry>) -> List<Entry> {
  proved require is_in_order(entries)
  claim never panics
  claim terminates
  claim is_permutation(result, entries) and is_grouped(result)

  var rows = entries
  parallel.sort_with(edit rows, (a, b) => is_grouped_before(a, b))
  rows
}

inline fn is_grouped_before(a: Entry, b: Entry) -> Bool {
  a.label < b.label or (a.label == b.label and a.precedes(b))
}

fn directory(rows: [Entry]) -> (Column, Column) {
  proved require is_grouped(rows)
  claim never panics
  claim is_directory(rows, result.0.numbers, result.1.numbers)

  var labels = List<Int>(), firsts = List<Int>()
  for i, row in rows {
    invariant labels.size == firsts.size and (labels.size == 0) == (i == 0)
    invariant every n in 0..labels.size {
      every m in 0..n { labels[m] < labels[n] }
    }

    invariant every n in 0..labels.size - 1 {
      firsts[n] < firsts[n + 1] and is_layer(rows, labels[n], firsts[n], firsts[n + 1])
    }

    invariant every j in 0..i { labels.has(rows[j].label) }
    invariant if i > 0 {
      0 <= firsts[labels.size - 1] < i
        and rows[i - 1].label == labels[labels.size - 1]
        and every j in 0..i {
          (rows[j].label == labels[labels.size - 1]) == (j >= firsts[labels.size - 1])
        }
    }

    if labels.last() != row.label {
      labels.push(row.label)
      firsts.push(i)
    }
  }

  firsts.push(rows.size)
  (Column.of(labels), Column.of(firsts))
}

// This sorts the rows themselves, with their numbers in place of their ids. Sorting just the
// numbers would miss the cache at most comparisons, where the ends are scattered.
fn order_by_end(take rows: List<Entry>) -> Column {
  proved require is_grouped(rows)
  claim never panics
  claim terminates
  claim is_order_by_end(rows, result.numbers)

  spec original = rows
  var numbered = rows
  for i in 0..numbered.size {
    invariant numbered.size == original.size and every j in 0..original.size {
      numbered[j] == Entry { ..original[j], id: if j < i { j } else { original[j].id } }
    }

    numbered[i].id = i
  }

  spec unsorted = numbered
  parallel.sort_with(edit numbered, (a, b) => ends_sooner(a, b))
  order = numbered.map(row => Int(row.id))
  prove every k in 0..order.size {
    0 <= order[k] < order.size and numbered[k] == unsorted[order[k]]
  }

  prove every i in 0..order.size { order.has(i) } by { prove unsorted[i].id == i }

  // Both orders are by label first, so each label keeps its place.
  proof {
    permutation_map(numbered, unsorted, row => row.label)
    permutation_sorted(
      numbered.map(row => row.label),
      unsorted.map(row => row.label),
      (a, b) => a < b,
    )
  }

  prove every k in 0..order.size {
    every j in 0..k { not ends_sooner(original[order[k]], original[order[j]]) }
  } by {
    prove not ends_sooner(numbered[k], numbered[j])
  }

  Column.of(order)
}

fn reach_of(rows: [Entry]) -> Reach {
  claim never panics
  claim terminates
  claim are_furthest_ends(rows, result.ends())

  count = rows.size.ceil_div(block_rows)
  var furthest_ends = List.filled(count, Int.min_value())
  for i, row in rows {
    invariant every j in 0..i { rows[j].end <= furthest_ends[count - 1 - j / block_rows] }
    invariant every n in 0..count { is_an_end(rows, count - 1 - n, furthest_ends[n]) }

    edit furthest = furthest_ends[count - 1 - i / block_rows]
    furthest = max(furthest, row.end)
  }

  Reach.of(furthest_ends)
}

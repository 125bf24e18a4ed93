import ../tests/plain
import ../tests/samples { Shape }

fn sorted_entries(spans: [Span], batch_size: Size = usual_batch_size) -> List<Entry> {
  batches = Batches.of(spans, batch_size)
  var entries = List<Entry>()
  for batch in 0..batches.sizes.size {
    sorted = batches.sorted(spans, batch)
    for rank in 0..sorted.size() { entries.push(sorted.entry(rank)) }
  }

  entries
}

test "starts that differ only in bits that a key drops are still sorted" {
  starts = [3, 1, Int.max_value(), 2, 0, Int.min_value(), 1]
  spans = starts.map(start => Span { start, end: max(start, 5) })
  sorted = sorted_entries(spans)
  expect sorted.map(entry => Int(entry.id)) == [5, 4, 1, 6, 3, 0, 2]
}

test "lengths that differ only in bits that a key drops are still sorted" {
  spans = [3, 1, Int.max_value(), 2].map(end => Span { start: 0, end })
  expect sorted_entries(spans).map(entry => Int(entry.id)) == [2, 0, 3, 1]
}

test "any spans are sorted, in batches of any size" (pairs: List<(Int, Int, Int)>, size: u8) {
  spans = samples.between(pairs)
  expect sorted_entries(spans, 1 + Int(size % 8)) == plain.entries(spans)
}

test "spans of each shape are sorted, whether or not they come in runs" {
  var spans = samples.shaped(each(Shape.all), 1000, 1)
  if each(false, true) { spans[..700].sort_by(span => span.start) }
  expect sorted_entries(spans, each(1, 16, 500)) == plain.entries(spans)

  batches = Batches.of(spans, 16)
  expect batches.sizes.all(size => size > 0)
  expect batches.labels.low == spans.map(span => span.label).min()
  expect batches.labels.high == spans.map(span => span.label).max()
}

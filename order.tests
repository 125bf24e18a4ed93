test "starts that differ only in bits that a key drops are still sorted" {
  starts = [3, 1, Int.max_value(), 2, 0, Int.min_value(), 1]
  spans = starts.map(start => Span { start, end: max(start, 5) })
  sorted = sorted_entries(spans)
  expect sorted.map(entry => Int(entry.id)) == [5, 4, 1, 6, 3, 0, 2]
}

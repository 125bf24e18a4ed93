fn entry(id: Size, start: Int, end: Int) -> Entry { Entry { id, start, end, label: 0 } }

test "the longest possible span has a length" {
  expect entry(0, Int.min_value(), Int.max_value()).length() == u64.max_value()
  expect advance(Int.min_value(), u64.max_value()) == Int.max_value()
}

test "the shorter entry is tighter, and then the earlier one" {
  expect entry(1, 4, 6).is_tighter_than(entry(0, 0, 9))
  expect entry(0, 5, 7).is_tighter_than(entry(1, 4, 6))
  expect not entry(0, 4, 6).is_tighter_than(entry(0, 4, 6))
}

test "entries are listed by start, then longest first, then by id" {
  expect entry(1, 0, 1).precedes(entry(0, 1, 9))
  expect entry(1, 0, 9).precedes(entry(0, 0, 1))
  expect entry(0, 0, 9).precedes(entry(1, 0, 9))
  expect not entry(0, 0, 9).precedes(entry(0, 0, 9))
}

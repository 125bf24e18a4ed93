fn Column.list(self) -> List<Int> { List.filled_by(@size, i => @at(i)) }

test "a column gives its numbers back" (numbers: List<Int>) {
  expect Column.of(numbers).list() == numbers
}

test "a number takes only the bytes that its offset from the lowest may need" {
  (lowest, width) = (each(Int.min_value(), -1, 1 << 60), each(0..8))
  highest = lowest + Int(field.mask(width))
  for extra in [0, 1] {
    numbers = [highest + extra, lowest, highest]
    column = Column.of(numbers)
    expect column.list() == numbers
    expect column.bytes.size == 3 * (width + extra) + padding
  }
}

test "a column can have both limits of Int" {
  numbers = [Int.max_value(), 0, Int.min_value(), -1]
  expect Column.of(numbers).list() == numbers
}

// A list of numbers that never changes. Each is kept as an offset from the lowest, in as few bytes
// as the highest needs.
import ./field { Width, padding, width_for }
import ./span { advance, distance }

pub type Column { pub readonly size: Size, lowest: Int, width: Width, bytes: List<u8> }

pub fn Column.of(numbers: [Int]) -> Column {
  var lowest = Int.max_value(), highest = Int.min_value()
  for number in numbers {
    (lowest, highest) = (min(lowest, number), max(highest, number))
  }

  width = width_for(distance(lowest, highest))
  var bytes = List.filled(numbers.size * width + padding, u8(0))
  for i, number in numbers { bytes.store_le64(i * width, distance(lowest, number)) }
  Column { size: numbers.size, lowest, width, bytes }
}

internal inline fn Column.at(self, i: Size) -> Int {
  advance(@lowest, field.get(@bytes, i * @width, @width))
}

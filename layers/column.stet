// A list of numbers that never changes. Each is kept as an offset from the lowest, in as few bytes
// as the highest needs.
import ../field { Width, padding, width_for }
import ../span { advance, distance }

pub type Column {
  pub readonly numbers: ProofOnly<List<Int>>,
  pub readonly size: Size,
  lowest: Int,
  width: Width,
  bytes: List<u8>,
}
  claim @numbers.size == @size and are_stored(@numbers, @lowest, @width, @bytes)

spec fn are_stored(numbers: [Int], lowest: Int, width: Int, bytes: [u8]) -> Bool {
  opaque
  every i in 0..numbers.size { is_stored(numbers[i] - lowest, i * width, width, bytes) }
}

spec fn is_stored(offset: Int, at: Int, width: Int, bytes: [u8]) -> Bool {
  0 <= at <= at + width <= bytes.size - padding and little_endian(bytes[at..at + width]) == offset
}

pub fn Column.of(numbers: [Int]) -> Column {
  claim never panics
  claim result.numbers == numbers

  var lowest = Int.max_value(), highest = Int.min_value()
  for i, number in numbers {
    invariant every j in 0..i { lowest <= numbers[j] <= highest }

    (lowest, highest) = (min(lowest, number), max(highest, number))
  }

  width = width_for(distance(lowest, highest))
  var bytes = List.filled(numbers.size * width + padding, u8(0))
  for i, number in numbers {
    invariant every j in 0..i { is_stored(numbers[j] - lowest, j * width, width, bytes) }

    store(edit bytes, i * width, width, distance(lowest, number))
  }

  Column { numbers: proof_only(numbers), size: numbers.size, lowest, width, bytes }
}

// This also overwrites up to eight bytes after the number.
inline fn store(edit bytes: [u8], at: Size, width: Width, offset: u64) {
  proved require at + width + padding <= bytes.size and offset <= field.mask(width)
  claim never panics
  claim bytes[..at] == (old bytes)[..at] and is_stored(offset, at, width, bytes)

  bytes.store_le64(at, offset)
}

pub inline fn Column.at(self, i: Size) -> Int {
  require i < @size
  claim never panics
  claim result == @numbers[i]

  proof field.reads_its_bytes(@bytes, i * @width, @width)
  advance(@lowest, field.get(@bytes, i * @width, @width))
}

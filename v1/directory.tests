// Returns the range of rows in an offset's bucket. Earlier rows end before the offset, and later
// ones after it.
fn Directory.rows_near(self, bytes: [u8], offset: u64) -> (Size, Size) {
  require @is_readable(bytes)

  bucket = @buckets(bytes).find(offset)
  (Size(@boundary(bytes, bucket)), Size(@boundary(bytes, bucket + 1)))
}

fn written(ends: [u64]) -> List<u8> {
  var bytes = List<u8>()
  write(edit bytes, ends.size, 8, i => ends[i])
  bytes.grow_by(field.padding, 0)
  bytes
}

test "a directory, worked by hand" {
  // There are three buckets of 16, which begin at 100, 116 and 132.
  ends: List<u64> = [100, 101, 115, 116, 120, 131, 132, 250]
  var bytes = List<u8>()
  write(edit bytes, ends.size, 1, i => ends[i])
  expect bytes == [100, 4, 0, 3, 6, 8]
  expect Directory { at: 0, row_count: 8, offset_width: 1 }.size() == 6
}

test "the rows near an offset leave out only those that end before or after it" (
  numbers: List<u64>,
  offset: u64,
) {
  ends = Set.of(numbers + [3, 4, 5, 6]).keys().sorted()
  directory = Directory { at: 0, row_count: ends.size, offset_width: 8 }
  bytes = written(ends)
  expect directory.is_sound(bytes, i => ends[i])
  (low, high) = directory.rows_near(bytes, offset)
  expect ends[..low].all(end => end < offset) and ends[high..].all(end => end > offset)
}

test "evenly spread rows get small buckets, even if the last one never ends" {
  ends = List.filled_by(1000, i => u64(5_000_000 + 37 * i)) + [u64.max_value()]
  directory = Directory { at: 0, row_count: ends.size, offset_width: 8 }
  bytes = written(ends)
  for end in ends {
    (low, high) = directory.rows_near(bytes, end)
    expect high - low <= 2 * rows_per_bucket
  }
}

test "a directory, worked by hand" {
  // There are three buckets of 16, which begin at 100, 116 and 132.
  ends: List<u64> = [100, 101, 115, 116, 120, 131, 132, 250]
  var bytes = List<u8>()
  write(edit bytes, ends.size, 1, i => ends[i])
  expect bytes == [100, 4, 0, 3, 6, 8]
  expect Directory { at: 0, row_count: 8, offset_width: 1 }.size() == 6
}

// The writer and `is_sound` find the boundaries with the same loop, so this counts them another
// way.
fn expect_right_directory(ends: [u64]) {
  var bytes = List<u8>()
  write(edit bytes, ends.size, 8, i => ends[i])
  bytes.grow_by(field.padding, 0)
  directory = Directory { at: 0, row_count: ends.size, offset_width: 8 }
  expect directory.is_sound(bytes, i => ends[i])
  buckets = directory.buckets(bytes)
  for bucket in 0..=buckets.last + 1 {
    expect directory.boundary(bytes, bucket) == u64(ends.count(end => buckets.find(end) < bucket))
  }
}

test "a directory has the number of rows before each bucket, and is accepted" (numbers: List<u64>) {
  expect_right_directory(Set.of(numbers + [3, 4, 5, 6]).keys().sorted())
}

test "a long list's directory is accepted, even if its last row never ends" {
  expect_right_directory(List.filled_by(1000, i => u64(5_000_000 + 37 * i)) + [u64.max_value()])
}

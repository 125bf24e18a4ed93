// Bytes in the first release's format, which v1/ still reads. saved.tests has its real files.
import spanindex { Index }
import ../v1/writer
import ./plain
import ./samples { Shape, span }

test "the first format, worked by hand" {
  spans = samples.small()
  var expected = concat(["NSPANIX", [1]])
  for number in [85, 3, 1000, 1400, 7, 62] { expected.put_le_i64(number) }
  expected.push(1)

  // The sublist of 1000..1200, whose offsets take one byte.
  expected.extend([0x01])
  expected.extend([20, 10, 1, 2])

  // The top list, whose offsets take two.
  expected.extend([0x12])
  expected.extend([200, 0, 0, 0, 6, 2, 1])
  expected.extend([144, 1, 250, 0, 0, 0, 0])
  expected.grow_by(8, 0)
  expect writer.bytes_of(spans) == expected
  expect Index.from_bytes(expected).entries() == plain.entries(spans)
}

test "bytes in the first format load as the index of the same spans" (
  shape: Shape,
  count: u8,
  seed: Int,
) {
  spans = samples.shaped(shape, count, seed)
  expect Index.from_bytes(writer.bytes_of(spans)).bytes() == Index.of(spans).bytes()
}

test "spans come back at the sizes where a list becomes long or an id needs another byte" {
  spans = samples.shaped(each(Shape.all), each(1, 14, 15, 16, 255, 256, 257, 3000), 1)
  expect Index.from_bytes(writer.bytes_of(spans)).entries() == plain.entries(spans)
}

// Returns the bytes that were worked by hand above, with one of them changed.
fn sample_with(at: Size, byte: u8) -> List<u8> {
  var bytes = writer.bytes_of(samples.small())
  bytes[at] = byte
  bytes
}

test "a failure says what's wrong" {
  expect Index.from_bytes(sample_with(16, 4)) fails :bad_header      // A span is missing.
  expect Index.from_bytes(sample_with(56, 9)) fails :bad_header      // Labels are too wide.
  expect Index.from_bytes(sample_with(57, 0)) fails :bad_list(63)    // A sublist is empty.
  expect Index.from_bytes(sample_with(58, 201)) fails :bad_list(57)  // A span sticks out.
  expect Index.from_bytes(sample_with(60, 2)) fails :bad_list(58)    // An id is used twice.

  // A list is its own sublist.
  expect Index.from_bytes(sample_with(67, 1)) fails :bad_list(62)
}

test "a label can't wrap around past the highest Int" {
  var bytes = writer.bytes_of(samples.small())
  bytes.store_le64(40, u64(Int.max_value() - 2))
  expect Index.from_bytes(copy bytes).entries().any(entry => entry.label == Int.max_value())
  bytes.store_le64(40, u64(Int.max_value() - 1))
  expect Index.from_bytes(bytes) fails :bad_list(57)
}

test "a span can't be in the same list as one that encloses it" {
  var bytes = writer.bytes_of([span(0, 10), span(5, 12)])
  expect bytes[61] == 12
  bytes[61] = 10
  expect Index.from_bytes(bytes) fails :bad_list(57)
}

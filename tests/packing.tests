import spanindex { Index }
import ../v1/writer
import ./plain
import ./samples { Shape, span }

test "the first format, worked by hand" {
  spans = [span(1250, 1400, 7), span(1010, 1020, 9), span(1000, 1200, 8)]
  var expected = concat(["NSPANIX", [1]])
  for number in [85, 3, 1000, 1400, 7, 62] { expected.put_le_i64(number) }
  expected.push(1)

  // The sublist of 1000..1200, whose offsets take one byte.
  expected.extend([0x01])
  expected.extend([20, 10, 1, 2])

  // The top list, whose offsets take two.
  expected.extend([0x12])
  expected.extend([200, 0, 0, 0, 6, 2, 1])
  expected.extend([144, 1, 250, 0, 0, 0, 0])
  expected.grow_by(8, 0)
  expect writer.bytes_of(spans) == expected
  expect Index.from_bytes(expected).entries() == plain.entries(spans)
}

test "an index may be empty" {
  index = Index.of([])
  expect index.size() == 0 and index.entries().is_empty()
}

test "any spans come back as they went in" (pairs: List<(Int, Int, Int)>) {
  spans = samples.between(pairs)
  index = Index.of(spans)
  expect index.size() == spans.size
  expect index.entries() == plain.entries(spans)
}

test "spans come back at the sizes where a list becomes long or an id needs another byte" {
  spans = samples.shaped(each(Shape.all), each(1, 14, 15, 16, 255, 256, 257, 3000), 1)
  expect Index.of(spans).entries() == plain.entries(spans)
  expect Index.from_bytes(writer.bytes_of(spans)).entries() == plain.entries(spans)
}

test "spans can be nested deeper than any call stack" {
  spans = samples.shaped(each(Shape.onion, Shape.duplicates), 100_000, 1)
  expect Index.of(spans).entries() == plain.entries(spans)
}

test "a span inside a short one is small, however far out they both are" {
  far = 1 << 60
  outer = [span(0, 1), span(far, far + 255)]
  inner = List.filled_by(64, i => span(far + i, far + i + 1))

  // That's two more pages, each with a head of 16 bytes. A row is an offset, a length and an id.
  expect Index.of(inner + outer).bytes().size - Index.of(outer).bytes().size == 2 * (16 + 32 * 5)
}

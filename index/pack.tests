import ../tests/plain
import ../tests/samples { span }

test "the format, worked by hand" {
  spans = [span(4000, 4150, 7), span(1015, 1020, 9), span(1000, 1200, 8), span(1010, 1110, 7)]
  var expected = concat(["NSPANIX", [2]])
  for number in [296, 4, 1, 7, 1] { expected.put_le_i64(number) }

  // The page's base, and its shape: four rows, and one plane for their offsets.
  for number in [1000, 4 + 64] { expected.put_le_i64(number) }

  // The third row is in the second one's sublist. The fourth one's offset is 2048 + 952.
  for place in [0, 10 * 32, 5 * 32 + 1, 952 * 32] { expected.put_le16(u16(place)) }
  expected.grow_by(2 * 28, 0)
  for length in [200, 100, 5, 150] { expected.put_le16(u16(length)) }
  expected.grow_by(2 * 28, 0)
  expected.extend([2, 1, 3, 0, 1, 2, 0, 0])
  expected.grow_by(2 * 28, 0)

  // The plane, and the padding.
  expected.extend([0, 0, 0, 1])
  expected.grow_by(28 + 8, 0)
  expect pack(spans).bytes == expected
}

test "any spans come back as they went in, in batches of any size" (
  pairs: List<(Int, Int, Int)>,
  size: u8,
) {
  spans = samples.between(pairs)
  expect pack(spans, 1 + Int(size)).entries() == plain.entries(spans)
}

test "spans come back at the sizes where a page or a batch is full" {
  spans = samples.shaped(each(samples.Shape.all), each(0, 1, 31, 32, 33, 64, 1000), 1)
  expect pack(spans, each(1, 32, 100, 4096)).entries() == plain.entries(spans)
}

test "offsets and lengths come back at each width" {
  number = Int(u64(1) << each(0..63)) - each(0, 1)
  spans = [span(0, 0), span(number, number), span(-number, 0)]
  expect pack(spans).entries() == plain.entries(spans)
}

test "a row is inside its parent, and each list rises by both start and end" {
  packed = pack(samples.shaped(each(samples.Shape.all), 300, 1))
  for number in 0..packed.header.page_count {
    page = packed.page(number)
    for row in 1..page.row_count {
      parent = Int(page.parents[row])
      expect parent < row and page.starts[parent] <= page.starts[row]
      expect parent == 0 or page.ends[row] <= page.ends[parent]
      for other in 1..row {
        if page.parents[other] != parent { continue }
        expect page.starts[other] < page.starts[row] and page.ends[other] < page.ends[row]
      }
    }
  }
}

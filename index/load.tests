import ../span { Span }
import ../tests/plain
import ../tests/samples { Shape }
import ./pack

// This is the index that pack.tests works by hand.
fn sample() -> List<u8> {
  pairs = [(4000, 4150, 7), (1015, 1020, 9), (1000, 1200, 8), (1010, 1110, 7)]
  pack.pack(samples.between(pairs)).bytes
}

fn sample_with(at: Size, byte: u8) -> List<u8> {
  var bytes = sample()
  bytes[at] = byte
  bytes
}

test "packed bytes are accepted, in any number of parts" {
  packed = pack.pack(samples.shaped(each(Shape.all), each(0, 1, 500), 1), 50)
  expect load(packed.bytes).packed.header == packed.header
  check_pages(Pages.of(packed), each(2, 8))
}

test "spans of any widths are packed into bytes that load, in batches of any size" (
  seed: Int,
  size: u8,
) {
  spans = samples.of_any_widths(seed)
  expect load(pack.pack(spans, 1 + Int(size)).bytes).packed.entries() == plain.entries(spans)
}

test "a damaged header is refused" {
  expect load(sample_with(16, 5)) fails :bad_header  // A span is missing.
  expect load(sample_with(24, 2)) fails :bad_header  // A page is missing.
  expect load(sample_with(40, 9)) fails :bad_header  // Labels are too wide.
}

test "a damaged page is refused" {
  expect load(sample_with(56, 64)) fails :bad_list(48)          // It has no rows.
  expect load(sample_with(56, 64 + 33)) fails :bad_list(48)     // It has too many.
  expect load(sample_with(56, 128 + 4)) fails :bad_list(48)     // A plane is missing.
  expect load(sample_with(64, 32)) fails :bad_list(48)          // The first row isn't at the base.
  expect load(sample_with(68, 5 * 32 + 2)) fails :bad_list(48)  // A row is its own parent.
  expect load(sample_with(132, 96)) fails :bad_list(48)         // A span sticks out of its parent.
  expect load(sample_with(192, 4)) fails :bad_list(48)          // An id is too high.
  expect load(sample_with(192, 3)) fails :bad_list(48)          // An id is used twice.
}

test "a span can't be in the same list as one that encloses it" {
  var bytes = pack.pack(samples.between([(0, 99, 0), (1, 10, 0), (5, 12, 0)])).bytes
  expect bytes[132] == 7
  bytes[132] = 5
  expect load(bytes) fails :bad_list(48)
}

test "a position or a label can't wrap around past the highest Int" {
  (at, room) = each((48, 3150), (32, 2))
  var bytes = sample()
  bytes.store_le64(at, u64(Int.max_value() - room))
  expect load(copy bytes).packed.header.size == 4
  bytes.store_le64(at, u64(Int.max_value() - room + 1))
  expect load(bytes) fails :bad_list(48)
}

test "pages that are out of order are refused, whether or not they're checked together" {
  // The survey's second part begins at page 1024.
  number = each(1, 1024)
  var packed =
    pack.pack(List.filled_by(32 * number + 32, i => Span { start: i, end: i + 1 }), 1 << 20)
  at = packed.header.page_at(number)
  packed.bytes.store_le64(at, u64(32 * number - 1))
  _ = load(packed.bytes)
  packed.bytes.store_le64(at, u64(32 * number - 2))
  expect load(packed.bytes) fails Damaged.bad_list(at)
}

test "an id that's used twice is refused, whether or not its pages are checked together" {
  var packed = pack.pack(List.filled_by(64, i => Span { start: i, end: i + 1 }))
  packed.bytes[packed.header.page_at(1) + layout.tags_at] = 0
  expect check_pages(Pages.of(packed), each(1, 2)) fails Damaged.bad_list(header_size)
}

test "a page that can't be read is refused, on either side of where the survey's parts meet" {
  var packed = pack.pack(List.filled_by(32 * 1025, i => Span { start: i, end: i + 1 }), 1 << 20)
  at = packed.header.page_at(each(1023, 1024))
  packed.bytes[at + layout.shape_at] = 33
  expect load(packed.bytes) fails Damaged.bad_list(at)
}

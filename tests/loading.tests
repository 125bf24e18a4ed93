import random
import spanindex { Damaged, Index, Span }
import ../v1/writer
import ./agreement
import ./plain
import ./samples { Shape, span }

type Format = first | current

fn packed(format: Format, spans: [Span]) -> List<u8> {
  if format is :first { writer.bytes_of(spans) } else { copy Index.of(spans).bytes() }
}

// In the first format, this is the index that packing.tests works by hand.
fn small_sample(format: Format = :first) -> List<u8> {
  packed(format, [span(1250, 1400, 7), span(1010, 1020, 9), span(1000, 1200, 8)])
}

fn small_sample_with(at: Size, byte: u8, format: Format = :first) -> List<u8> {
  var bytes = small_sample(format)
  bytes[at] = byte
  bytes
}

// Bytes either have to be refused, or to answer every query rightly for the spans that they list.
fn expect_refused_or_sound(bytes: [u8], edit rng: random.Rng) {
  index = Index.from_bytes(copy bytes) catch _ { return }
  all = index.entries()
  by_id = all.sorted_by(entry => entry.id)
  spans = by_id.map(entry => span(entry.start, entry.end, entry.label))
  expect all == plain.entries(spans) and all.size == index.size()
  for _ in 0..8 {
    a = samples.near_an_edge(spans, edit rng)
    agreement.expect_agreement(index, all, a, samples.near_an_edge(spans, edit rng))
  }
}

test "saved bytes load as the same index" (shape: Shape, count: u8, seed: Int) {
  index = Index.of(samples.shaped(shape, count, seed))
  loaded = Index.from_bytes(copy index.bytes())
  expect loaded.bytes() == index.bytes() and loaded.entries() == index.entries()
}

test "bytes in the first format load as the index of the same spans" (
  shape: Shape,
  count: u8,
  seed: Int,
) {
  spans = samples.shaped(shape, count, seed)
  expect Index.from_bytes(packed(:first, spans)).bytes() == packed(:current, spans)
}

test "spans of any widths load from either format" (format: Format, seed: Int) {
  spans = samples.of_any_widths(seed)
  expect Index.from_bytes(packed(format, spans)).entries() == plain.entries(spans)
}

test "empty, large and deep indexes load" {
  spans = samples.shaped(each(Shape.all), each(0, 1, 20_000), 1)
  expect Index.from_bytes(packed(each(Format.all), spans)).entries() == plain.entries(spans)
}

test "bytes that are cut short anywhere are refused" {
  bytes = small_sample(each(Format.all))
  for size in 0..7 {
    expect Index.from_bytes(copy bytes[..size]) fails :not_an_index
  }

  for size in 7..bytes.size { expect Index.from_bytes(copy bytes[..size]) fails :truncated }
}

test "a failure says what's wrong" {
  expect Index.from_bytes(concat([small_sample(each(Format.all)), [0]])) fails :trailing_bytes
  expect Index.from_bytes(small_sample_with(7, 3)) fails :unknown_version(3)
  expect Index.from_bytes(small_sample_with(16, 4)) fails :bad_header      // A span is missing.
  expect Index.from_bytes(small_sample_with(56, 9)) fails :bad_header      // Labels are too wide.
  expect Index.from_bytes(small_sample_with(57, 0)) fails :bad_list(63)    // A sublist is empty.
  expect Index.from_bytes(small_sample_with(58, 201)) fails :bad_list(57)  // A span sticks out.
  expect Index.from_bytes(small_sample_with(60, 2)) fails :bad_list(58)    // An id is used twice.

  // A list is its own sublist.
  expect Index.from_bytes(small_sample_with(67, 1)) fails :bad_list(62)
}

test "any one byte of a small index can be changed to anything" {
  var rng = random.new(1)
  format = each(Format.all)
  for at in 0..small_sample(format).size {
    for byte in 0..256 {
      expect_refused_or_sound(small_sample_with(at, u8(byte), format), edit rng)
    }
  }
}

test "any one bit of an index of each shape can be flipped" {
  bytes = packed(each(Format.all), samples.shaped(each(Shape.all), 20, 1))
  var rng = random.new(1)
  for bit in 0..8 * bytes.size {
    var damaged = copy bytes
    damaged[bit / 8] ^= u8(1) << (bit % 8)
    expect_refused_or_sound(damaged, edit rng)
  }
}

test "several bytes can be damaged at once" (format: Format, shape: Shape, count: u8, seed: Int) {
  bytes = packed(format, samples.shaped(shape, count, seed))
  var rng = random.new(seed)
  for _ in 0..20 {
    var damaged = copy bytes
    for _ in 0..=rng.below(4) {
      at = rng.below(bytes.size)
      damaged[at] = if rng.chance(0.5) { u8.wrap(rng.next()) } else { bytes[at] +% 1 }
    }

    expect_refused_or_sound(damaged, edit rng)
  }
}

test "a label can't wrap around past the highest Int" {
  var bytes = small_sample()
  bytes.store_le64(40, u64(Int.max_value() - 2))
  expect Index.from_bytes(copy bytes).entries().any(entry => entry.label == Int.max_value())
  bytes.store_le64(40, u64(Int.max_value() - 1))
  expect Index.from_bytes(bytes) fails :bad_list(57)
}

test "each failure has a message" {
  expect "{Damaged.not_an_index}" == "this isn't a span index"
  expect "{Damaged.unknown_version(2)}" == "the span index has the unknown version 2"
  expect "{Damaged.truncated}" == "the span index is incomplete"
  expect "{Damaged.trailing_bytes}" == "there's more data after the span index"
  expect "{Damaged.bad_header}" == "the span index's header is damaged"
  expect "{Damaged.bad_list(57)}" == "the span index is damaged near byte 57"
}

test "a span can't be in the same list as one that encloses it" {
  var bytes = packed(:first, [span(0, 10), span(5, 12)])
  expect bytes[61] == 12
  bytes[61] = 10
  expect Index.from_bytes(bytes) fails :bad_list(57)
}

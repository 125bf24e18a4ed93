// Loads good and damaged bytes, in both formats. Damage that depends on the layout is in
// first_format.tests, and in index/load.tests for the current format.
import random
import spanindex { Damaged, Index, Span }
import ../v1/writer
import ./agreement
import ./plain
import ./samples { Shape, span }

type Format = first | current

fn packed(format: Format, spans: [Span]) -> List<u8> {
  if format is :first { writer.bytes_of(spans) } else { copy Index.of(spans).bytes() }
}

fn small_sample(format: Format) -> List<u8> { packed(format, samples.small()) }

fn small_sample_with(format: Format, at: Size, byte: u8) -> List<u8> {
  var bytes = small_sample(format)
  bytes[at] = byte
  bytes
}

// Bytes either have to be refused, or to answer every query rightly for the spans that they list.
fn expect_refused_or_sound(bytes: [u8], edit rng: random.Rng) {
  index = Index.from_bytes(copy bytes) catch _ { return }
  all = index.entries()
  by_id = all.sorted_by(entry => entry.id)
  spans = by_id.map(entry => span(entry.start, entry.end, entry.label))
  expect all == plain.entries(spans) and all.size == index.size()
  for _ in 0..8 {
    a = samples.near_an_edge(spans, edit rng)
    agreement.expect_agreement(index, all, a, samples.near_an_edge(spans, edit rng))
  }
}

test "saved bytes load as the same index" (shape: Shape, count: u8, seed: Int) {
  index = Index.of(samples.shaped(shape, count, seed))
  loaded = Index.from_bytes(copy index.bytes())
  expect loaded.bytes() == index.bytes() and loaded.entries() == index.entries()
}

test "spans of any widths load from either format" (format: Format, seed: Int) {
  spans = samples.of_any_widths(seed)
  expect Index.from_bytes(packed(format, spans)).entries() == plain.entries(spans)
}

test "empty, large and deep indexes load" {
  spans = samples.shaped(each(Shape.all), each(0, 1, 20_000), 1)
  expect Index.from_bytes(packed(each(Format.all), spans)).entries() == plain.entries(spans)
}

test "bytes that are cut short anywhere are refused" {
  bytes = small_sample(each(Format.all))
  for size in 0..7 {
    expect Index.from_bytes(copy bytes[..size]) fails :not_an_index
  }

  for size in 7..bytes.size { expect Index.from_bytes(copy bytes[..size]) fails :truncated }
}

test "extra bytes and an unknown version are refused" {
  format = each(Format.all)
  expect Index.from_bytes(concat([small_sample(format), [0]])) fails :trailing_bytes
  expect Index.from_bytes(small_sample_with(format, 7, 3)) fails :unknown_version(3)
}

test "any one byte of a small index can be changed to anything" {
  var rng = random.new(1)
  format = each(Format.all)
  for at in 0..small_sample(format).size {
    for byte in 0..256 {
      expect_refused_or_sound(small_sample_with(format, at, u8(byte)), edit rng)
    }
  }
}

test "any one bit of an index of each shape can be flipped" {
  bytes = packed(each(Format.all), samples.shaped(each(Shape.all), 20, 1))
  var rng = random.new(1)
  for bit in 0..8 * bytes.size {
    var damaged = copy bytes
    damaged[bit / 8] ^= u8(1) << (bit % 8)
    expect_refused_or_sound(damaged, edit rng)
  }
}

test "several bytes can be damaged at once" (format: Format, shape: Shape, count: u8, seed: Int) {
  bytes = packed(format, samples.shaped(shape, count, seed))
  var rng = random.new(seed)
  for _ in 0..20 {
    var damaged = copy bytes
    for _ in 0..=rng.below(4) {
      at = rng.below(bytes.size)
      damaged[at] = if rng.chance(0.5) { u8.wrap(rng.next()) } else { bytes[at] +% 1 }
    }

    expect_refused_or_sound(damaged, edit rng)
  }
}

// There's no checksum, so README.md warns against saving over an index in place.
test "a partly overwritten file can load as a mix of old and new labels" {
  earlier = packed(:current, [span(10, 20, 1), span(30, 40, 2)])
  later = packed(:current, [span(10, 20, 2), span(30, 40, 1)])
  expect earlier.size == 264 and later.size == 264
  mixed = Index.from_bytes(concat([later[..194], earlier[194..]]))
  expect mixed.entries() == plain.entries([span(10, 20, 2), span(30, 40, 2)])
}

test "each failure has a message" {
  expect "{Damaged.not_an_index}" == "this isn't a span index"
  expect "{Damaged.unknown_version(2)}" == "the span index has the unknown version 2"
  expect "{Damaged.truncated}" == "the span index is incomplete"
  expect "{Damaged.trailing_bytes}" == "there's more data after the span index"
  expect "{Damaged.bad_header}" == "the span index's header is damaged"
  expect "{Damaged.bad_list(57)}" == "the span index is damaged near byte 57"
}

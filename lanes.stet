// Holds up to 32 spans in the 16-bit lanes of vectors, so that they can all be tested at once.
import masks
import ./field
import ./layout { Packed, Row, Tags, page_rows }
import ./nesting { Vector, vector_at }
import ./span { Entry, distance }

// A lane's offset or length is at most this.
pub const widest = 65_535

// Adding a lane to this, or taking one from it, can't overflow.
pub type Base = Int where Int.min_value() + widest <= it <= Int.max_value() - widest

// Whether a page's rows fit in lanes.
pub inline fn is_narrow(base: Int, furthest_end: Int) -> Bool {
  Base.of(base) is not none and distance(base, furthest_end) <= widest
}

// The spans are in order, and their ends are offsets from the base. `used` has a bit for each lane
// that holds a span.
pub data Lanes { base: Base, ends: Vector, lengths: Vector, used: u32, tags: [u8] }

inline fn first_lanes(count: Int) -> u32 { u32.wrap((u64(1) << count) - 1) }

// Reads the rows of a narrow page.
pub inline fn Lanes.of_page(packed: Packed, number: Size) -> Lanes {
  bytes = packed.bytes[packed.header.page_at(number)..]
  shape = layout.Shape.of(bytes.load_le64(layout.shape_at))
  var (parents, offsets) = layout.split_places(vector_at(bytes, layout.places_at))
  if shape.offset_planes > 0 {
    plane = packed.plane(shape, 0)
    for k in 0..page_rows { offsets[k] |= plane[k] <<% layout.low_offset_bits }
  }

  // Only an unused lane's sums can wrap.
  starts = nesting.sums_to_top(offsets, parents)
  lengths = vector_at(bytes, layout.lengths_at)
  var ends = [u16(0); page_rows]
  for k in 0..page_rows { ends[k] = starts[k] +% lengths[k] }
  base = Int.wrap(bytes.load_le64(0))
  Lanes { base, ends, lengths, used: first_lanes(shape.row_count), tags: bytes[layout.tags_at..] }
}

// `of_columns` reads whole vectors, so this many bytes have to follow the last columns.
pub const columns_padding = 2 * page_rows

// Reads spans that are stored as three columns: their ends, their lengths and their tags.
pub inline fn Lanes.of_columns(bytes: [u8], count: layout.RowCount, base: Base) -> Lanes {
  (ends, lengths) = (vector_at(bytes, 0), vector_at(bytes, 2 * count))
  Lanes { base, ends, lengths, used: first_lanes(count), tags: bytes[4 * count..] }
}

// Appends spans as columns. They have to end after the base, and fit in lanes.
pub inline fn write_columns(entries: [Entry], base: Int, format: Tags, edit bytes: List<u8>) {
  at = bytes.size
  size = entries.size * (4 + format.width)
  bytes.grow_by(size + field.padding, 0)
  edit columns = bytes[at..]
  for k, entry in entries {
    columns.store_le16(2 * k, u16(distance(base, entry.end)))
    columns.store_le16(2 * (entries.size + k), u16(entry.length()))
    format.store(edit columns, 4 * entries.size + k * format.width, entry)
  }

  bytes.truncate(at + size)
}

// Returns a bit for each used lane that passes a test.
pub inline fn Lanes.matching(self, passes: fn(Row) -> Bool) -> u32 {
  masks.bitmask_x32(k => passes(k)) & @used
}

// The position can't be before the base. No lane ends after the highest offset, so that stands for
// any later position too.
inline fn Lanes.offset_of(self, position: Int) -> u16 {
  u16(min(distance(@base, position), widest))
}

pub inline fn Lanes.ending_after(self, position: Int) -> u32 {
  offset = @offset_of(position)
  @matching(k => @ends[k] > offset)
}

// This is only for a page's rows, since other spans may start before the base.
pub inline fn Lanes.starting_by(self, position: Int) -> u32 {
  offset = @offset_of(position)
  @matching(k => @ends[k] -% @lengths[k] <= offset)
}

pub inline fn Lanes.entry(self, format: Tags, lane: Row) -> Entry {
  end = @base + @ends[lane]
  format.entry(@tags, lane * format.width, end - @lengths[lane], end)
}

pub inline fn Lanes.each<E>(self, format: Tags, chosen: u32, visit: fn(Entry) fails E) fails E {
  var left = chosen
  while left != 0 {
    visit(@entry(format, left.trailing_zeros()))
    left &= left - 1
  }
}

// Holds up to 32 spans in the 16-bit lanes of vectors, so that they can all be tested at once.
import ../../bits
import ../../bounds { Bounds }
import ../../field
import ../../sink { Sink }
import ../../span { Entry, distance }
import ../layout { Packed, Row, Tags, page_rows }
import ../meaning { is_tag_at }
import ../nesting { Vector, vector_at }
import ../picked { Picks, picked }

// A lane's offset or length is at most this.
pub const widest = 65_535

// Adding a lane to this, or taking one from it, can't overflow.
pub type Base = Int where Int.min_value() + widest <= it <= Int.max_value() - widest

// Whether a page's rows fit in lanes.
pub inline fn is_narrow(base: Int, furthest_end: Int) -> Bool {
  Base.of(base) is not none and distance(base, furthest_end) <= widest
}

// Whether the rows of a page do.
pub spec fn are_narrow(entries: [Entry]) -> Bool {
  entries.size > 0
    and Int.min_value() + widest <= entries[0].start <= Int.max_value() - widest
    and every entry in entries {
      entries[0].start <= entry.start and entry.end <= entries[0].start + widest
    }
}

// The spans are in order, and their ends are offsets from the base. `used` has a bit for each lane
// that's still of interest.
pub type Lanes {
  pub readonly base: Base,
  pub readonly ends: Vector,
  pub readonly lengths: Vector,
  pub used: u32,
  pub readonly tags: [u8],
  pub readonly format: ProofOnly<Tags>,
  pub readonly entries: ProofOnly<List<Entry>>,
}
  claim @entries.size <= page_rows and are_tags(@tags, @format, @entries)
  claim every k in 0..@entries.size {
    @entries[k].end == @base + @ends[k] and @entries[k].start == @base + @ends[k] - @lengths[k]
  }

// Whether some bytes begin with the tags of these entries, and have padding after them.
spec fn are_tags(bytes: [u8], format: Tags, entries: [Entry]) -> Bool {
  opaque
  every k in 0..entries.size {
    k * format.width + format.width + field.padding <= bytes.size
      and is_tag_at(bytes, k * format.width, format, entries[k])
  }
}

pub spec fn Lanes.are_all_used(self) -> Bool {
  every k in 0..page_rows { has_bit32(@used, k) == (k < @entries.size) }
}

// Whether a set has only lanes that hold a span.
pub spec fn Lanes.have(self, set: u32) -> Bool {
  every k in 0..page_rows {
    if has_bit32(set, k) { k < @entries.size }
  }
}

pub spec fn Lanes.are_those_within(self, bounds: Bounds) -> Bool {
  every k in 0..@entries.size { has_bit32(@used, k) == bounds.admit(@entries[k]) }
}

pub spec fn Lanes.is_like(self, other: Lanes) -> Bool {
  @base == other.base
    and @format == other.format
    and @entries == other.entries
    and @ends == other.ends
    and @lengths == other.lengths
}

// Reads the rows of a narrow page.
internal inline fn Lanes.of_page(packed: Packed, number: Size) -> Lanes {
  proved require number < packed.header.page_count
    and packed.is_sound_page(number)
    and are_narrow(packed.by_page()[number])
  claim never panics
  claim result.entries == packed.by_page()[number] and result.are_all_used()
  claim result.base == result.entries[0].start and result.format == packed.header.tags

  proof {
    layout.a_sound_page_has_its_rows(packed, number)
    layout.page_is_inside(packed, number)
  }

  spec stored = packed.stored(number)
  spec entries = packed.by_page()[number]
  bytes = packed.bytes[packed.header.page_at(number)..]
  shape = layout.Shape.of(bytes.load_le64(layout.shape_at))
  prove shape == stored.shape()
  var (parents, offsets) = layout.split_places(vector_at(bytes, layout.places_at))
  prove parents == stored.parents()
  if shape.offset_planes > 0 { offsets = with_high_bits(offsets, packed.plane(shape, 0)) }

  // Only an unused lane's sums can wrap.
  prove every k in 0..page_rows {
    offsets[k] == stored.offset(min(shape.offset_planes, 1), k).floor_mod(65_536)
  }

  starts = nesting.sums_to_top(offsets, parents)
  lengths = vector_at(bytes, layout.lengths_at)
  var ends = [u16(0); page_rows]
  for k in 0..page_rows { ends[k] = starts[k] +% lengths[k] }
  base = Int.wrap(bytes.load_le64(0))
  prove base == stored.base() and base == entries[0].start
  prove every k in 0..entries.size {
    entries[k].start == base + starts[k] and entries[k].end == entries[k].start + lengths[k]
  } by {
    meaning.lanes_are_enough(stored, offsets, k)
  }

  proof a_page_has_its_tags(packed, number)
  Lanes {
    base,
    ends,
    lengths,
    used: bits.first(shape.row_count),
    tags: bytes[layout.tags_at..],
    format: proof_only(packed.header.tags),
    entries: proof_only(entries),
  }
}

inline fn with_high_bits(low: Vector, plane: Vector) -> Vector {
  proved require every k in 0..page_rows { low[k] < 2048 }
  claim never panics
  claim every k in 0..page_rows { result[k] == (low[k] + 2048 * plane[k]) % 65_536 }

  var offsets = [u16(0); page_rows]
  for k in 0..page_rows { offsets[k] = low[k] +% (plane[k] <<% layout.low_offset_bits) }
  offsets
}

proof fn a_page_has_its_tags(packed: Packed, number: Size) {
  spec at = layout.header_size + number * packed.header.page_size() + layout.tags_at
  spec format = packed.header.tags

  require number < packed.header.page_count, packed.is_sound_page(number)

  claim at <= packed.bytes.size and are_tags(packed.bytes[at..], format, packed.by_page()[number])

  layout.a_sound_page_has_its_rows(packed, number)
}

// `of_columns` reads whole vectors, so this many bytes have to follow the last columns.
pub const columns_padding = 2 * page_rows

// Whether some bytes are just three columns for these spans: their ends, lengths and tags.
pub spec fn are_columns(bytes: [u8], entries: [Entry], base: Int, format: Tags) -> Bool {
  opaque
  bytes.size == 4 * entries.size + entries.size * format.width and every k in 0..entries.size {
    is_in_columns(bytes, entries.size, k, entries[k], base, format)
  }
}

spec fn is_in_columns(
  bytes: [u8],
  count: Int,
  k: Int,
  entry: Entry,
  base: Int,
  format: Tags,
) -> Bool {
  0 <= k < count
    and 4 * count <= bytes.size
    and bytes.load_le16(2 * k) == entry.end - base
    and bytes.load_le16(2 * (count + k)) == entry.end - entry.start
    and is_tag_at(bytes, 4 * count + k * format.width, format, entry)
}

internal inline fn Lanes.of_columns(
  bytes: [u8],
  count: layout.RowCount,
  base: Base,
  format: ProofOnly<Tags>,
  entries: ProofOnly<List<Entry>>,
) -> Lanes {
  spec size = 4 * count + count * format.width
  proved require entries.size == count
    and size + columns_padding <= bytes.size
    and are_columns(bytes[..size], entries, base, format)
  claim never panics
  claim result.entries == entries
    and result.are_all_used()
    and result.base == base
    and result.format == format

  (ends, lengths) = (vector_at(bytes, 0), vector_at(bytes, 2 * count))

  tags = bytes[4 * count..]

  Lanes { base, ends, lengths, used: bits.first(count), tags, format, entries }
}

// Appends spans as columns.
internal inline fn write_columns(entries: [Entry], base: Int, format: Tags, edit bytes: List<u8>) {
  proved require entries.size <= page_rows
  proved require every entry in entries {
    entry.start <= base <= entry.end <= entry.start + widest and meaning.fits(format, entry)
  }

  claim never panics
  claim bytes.size == (old bytes).size + entries.size * (4 + format.width)
    and (old bytes).is_prefix_of(bytes)
  claim are_columns(bytes[(old bytes).size..], entries, base, format)

  at = bytes.size
  size = entries.size * (4 + format.width)
  bytes.grow_by(size + field.padding, 0)
  fill_columns(entries, base, format, edit bytes[at..])
  bytes.truncate(at + size)
}

inline fn fill_columns(entries: [Entry], base: Int, format: Tags, edit columns: [u8]) {
  spec count = entries.size
  spec size = 4 * count + count * format.width
  proved require count <= page_rows and size + field.padding <= columns.size
  proved require every entry in entries {
    entry.start <= base <= entry.end <= entry.start + widest and meaning.fits(format, entry)
  }

  claim never panics
  claim are_columns(columns[..size], entries, base, format)

  for k, entry in entries {
    invariant every j in 0..k { is_in_columns(columns, count, j, entries[j], base, format) }

    spec before = columns
    tag_at = 4 * entries.size + k * format.width
    columns.store_le16(2 * k, u16(distance(base, entry.end)))
    columns.store_le16(2 * (entries.size + k), u16(entry.length()))
    spec between = columns
    format.store(edit columns, tag_at, entry)
    prove every i in 0..tag_at { columns[i] == between[i] }
    prove every j in 0..k { is_in_columns(columns, count, j, entries[j], base, format) } by {
      spec from = 4 * count + j * format.width
      prove from + format.width <= tag_at
      prove is_in_columns(before, count, j, entries[j], base, format)
    }
  }
}

// Returns a bit for each used lane that passes a test.
pub inline fn Lanes.matching(self, passes: fn(Row) -> Bool) -> u32 {
  bits.among(@used, k => passes(k))
}

// The position can't be before the base. No lane ends after the highest offset, so that stands for
// any later position too.
inline fn Lanes.offset_of(self, position: Int) -> u16 {
  u16(min(distance(@base, position), widest))
}

internal inline fn Lanes.ending_after(self, position: Int) -> u32 {
  proved require position >= @base and @have(@used)
  claim never panics
  claim every k in 0..page_rows {
    has_bit32(result, k) == (has_bit32(@used, k) and @entries[k].end > position)
  }

  offset = @offset_of(position)
  @matching(k => @ends[k] > offset)
}

// This is only for a page's rows, since other spans may start before the base.
internal inline fn Lanes.starting_by(self, position: Int) -> u32 {
  proved require position >= @base
    and @have(@used)
    and every entry in @entries { entry.start >= @base }
  claim never panics
  claim every k in 0..page_rows {
    has_bit32(result, k) == (has_bit32(@used, k) and @entries[k].start <= position)
  }

  offset = @offset_of(position)
  @matching(k => @ends[k] -% @lengths[k] <= offset)
}

internal inline fn Lanes.entry(self, format: Tags, lane: Row) -> Entry {
  proved require format == @format and lane < @entries.size
  claim never panics
  claim result == @entries[lane]

  end = @base + @ends[lane]
  format.entry(@tags, lane * format.width, end - @lengths[lane], end)
}

internal inline fn Lanes.each<S: Sink, E>(
  self,
  format: Tags,
  set: u32,
  edit sink: S,
  visit: fn(edit S, Entry) fails E,
) fails E {
  proved require format == @format and @have(set)
  claim if succeeds { sink.took(old sink, picked(@entries, set)) }

  var picks = Picks.of(@entries, set)
  while picks.next() is some(lane) {
    invariant sink.took(old sink, picks.done)
    decreases picks.left

    visit(edit sink, @entry(format, lane))
  }
}

// The format of a packed index, and how to read it. All numbers are little-endian.
//
// The spans form nested containment lists, and each sublist is stored right after the span that
// encloses it. That puts the rows in the order that queries list them in, so the spans that start
// in a window are side by side. The rows are cut into pages, each of which can be read by itself.
//
// An index is a header, its pages, an appendix, and eight bytes of padding. The header is:
//
//   8 bytes   "NSPANIX", and the format's version
//   8 bytes   the size of the whole index in bytes
//   8 bytes   the number of spans. An id's width is that of this number
//   8 bytes   the number of pages
//   8 bytes   the lowest label, signed
//   8 bytes   the width of a label
//
// Every page has room for 32 rows, and unused ones are zeros. A page is:
//
//   8 bytes   its base, signed, which is the start of its first row
//   8 bytes   its shape, which `Shape` describes
//   64 bytes  for each row, its parent in 5 bits, and above them the low 11 bits of its offset
//   64 bytes  for each row, the low 16 bits of its length
//   the rest  for each row, its tag: its id, and then its label as an offset from the lowest label
//
// A row's parent is the row whose sublist it's in, and its offset is from that row's start. If its
// list began on an earlier page, or is the top list, its parent is 0, so its offset is from the
// base.
//
// Where a page's offsets or lengths need more bits, the appendix has them in planes of a byte for
// each row: first the offsets' planes, from the lowest, and then the lengths'.
import ../bits
import ../field { Width, width_for }
import ../span { Entry, advance, distance }
import ./meaning { Stored }
import ./nesting { Vector, vector_at }
import ./page_facts { joined }

pub const magic = "NSPANIX"
pub const version: u8 = 2
pub const header_size = 48

pub const page_rows = nesting.page_rows
pub type Row = Int where 0 <= it < page_rows
pub type RowCount = Int where 0 <= it <= page_rows

// Where the parts of a page begin.
pub const shape_at = 8
pub const places_at = 16
pub const lengths_at = places_at + 2 * page_rows
pub const tags_at = lengths_at + 2 * page_rows

pub const parent_bits = nesting.row_bits
pub const low_offset_bits = 16 - parent_bits
pub const low_length_bits = 16

// This many take a length to 64 bits. An offset takes seven, which is the most that a shape can
// say.
pub const max_length_planes = 6

// How an index's tags are stored.
pub type Tags {
  pub readonly width: Int where 0 <= it <= 16,
  pub readonly id_width: Width,
  id_mask: Size,
  label_mask: u64,
  pub readonly lowest_label: Int,
}
  claim @id_width <= @width <= @id_width + 8
  claim @id_mask == field.mask(min(@id_width, 7)) and @label_mask == field.mask(@width - @id_width)

pub fn Tags.of(span_count: Size, lowest_label: Int, label_width: Width) -> Tags {
  id_width = width_for(u64(span_count))

  // An id has to be below the number of spans, so it never needs an eighth byte.
  id_mask = Size(field.mask(min(id_width, 7)))
  Tags {
    width: id_width + label_width,
    id_width,
    id_mask,
    label_mask: field.mask(label_width),
    lowest_label,
  }
}

internal inline fn Tags.id(self, bytes: [u8], at: Size) -> Size {
  proved require at + @width + field.padding <= bytes.size
  claim never panics
  claim result == meaning.id(self, bytes[at..at + @width])

  proof field.reads_its_bytes(bytes, at, min(@id_width, 7))
  Int(bytes.load_le64(at) & u64(@id_mask))
}

internal inline fn Tags.label(self, bytes: [u8], at: Size) -> Int {
  proved require at + @width + field.padding <= bytes.size
  claim never panics
  claim result == meaning.label(self, bytes[at..at + @width])

  proof field.reads_its_bytes(bytes, at + @id_width, @width - @id_width)
  advance(@lowest_label, bytes.load_le64(at + @id_width) & @label_mask)
}

internal inline fn Tags.entry(self, bytes: [u8], at: Size, start: Int, end: Int) -> Entry {
  proved require at + @width + field.padding <= bytes.size and start <= end
  claim never panics
  claim result == meaning.entry(self, bytes[at..at + @width], start, end)

  label = @label(bytes, at)
  Entry { id: @id(bytes, at), start, end, label }
}

// This also overwrites up to eight bytes after the tag.
internal inline fn Tags.store(self, edit bytes: [u8], at: Size, entry: Entry) {
  proved require at + @width + field.padding <= bytes.size
  claim never panics
  claim bytes[..at] == (old bytes)[..at]
  claim if meaning.fits(self, entry) {
    meaning.entry(self, bytes[at..at + @width], entry.start, entry.end) == entry
  }

  spec (id_size, label_width) = (min(@id_width, 7), @width - @id_width)
  bytes.store_le64(at, u64(entry.id))
  proof {
    field.reads_its_bytes(bytes, at, id_size)
    field.a_mask_keeps_what_fits(u64(entry.id), id_size)
  }

  offset = distance(@lowest_label, entry.label)
  bytes.store_le64(at + @id_width, offset)
  proof {
    field.reads_its_bytes(bytes, at + @id_width, label_width)
    field.a_mask_keeps_what_fits(offset, label_width)
  }
}

pub data Header { size: Size, page_count: Size, tags: Tags }

pub inline fn Header.page_size(self) -> Int { tags_at + page_rows * @tags.width }

pub inline fn Header.page_at(self, number: Size) -> Size { header_size + number * @page_size() }

pub inline fn Header.appendix_at(self) -> Size { @page_at(@page_count) }

// Whether some bytes begin with this header. They can't begin with any other.
pub spec fn Header.is_stored_in(self, bytes: [u8]) -> Bool {
  bytes.size >= header_size
    and bytes[magic.size] == version
    and @size == Int.wrap(bytes.load_le64(16))
    and @page_count == Int.wrap(bytes.load_le64(24))
    and @tags.lowest_label == Int.wrap(bytes.load_le64(32))
    and @tags.width - @tags.id_width == Int.wrap(bytes.load_le64(40))
    and @tags.id_width == width_for(u64(@size))
}

// Fills in the header of an index that's otherwise finished.
pub fn Header.store(self, edit bytes: [u8]) {
  require bytes.size >= header_size
  claim if @tags.id_width == width_for(u64(@size)) { @is_stored_in(bytes) }
  claim every i in header_size..bytes.size { bytes[i] == (old bytes)[i] }

  bytes[..magic.size].copy_from(magic)
  bytes[magic.size] = version
  bytes.store_le64(8, u64(bytes.size))
  bytes.store_le64(16, u64(@size))
  bytes.store_le64(24, u64(@page_count))
  bytes.store_le64(32, u64.wrap(@tags.lowest_label))
  bytes.store_le64(40, u64(@tags.width - @tags.id_width))
}

// From the lowest bits up, these take 6, 3, 3 and 52 bits.
pub data Shape {
  row_count: Int where 0 <= it < 64,
  offset_planes: Int where 0 <= it < 8,
  length_planes: Int where 0 <= it < 8,
  // How many of the appendix's planes come before this page's.
  first_plane: Int where 0 <= it < 1 << 52,
}

pub inline fn Shape.bits(self) -> u64 {
  u64(@row_count + 64 * @offset_planes + 512 * @length_planes) + 4096 * u64(@first_plane)
}

pub inline fn Shape.of(word: u64) -> Shape {
  claim result.bits() == word

  Shape {
    row_count: Int(word % 64),
    offset_planes: Int(word / 64 % 8),
    length_planes: Int(word / 512 % 8),
    first_plane: Int(word / 4096),
  }
}

pub data Packed { header: Header, bytes: List<u8> }
  where header_size + header.page_count * (tags_at + page_rows * header.tags.width) + field.padding
    <= bytes.size

// The bytes of a page, and of its planes.
pub spec fn Packed.stored(self, number: Int) -> Stored {
  size = tags_at + page_rows * @header.tags.width
  page = meaning.part(@bytes, header_size + number * size, size)
  shape = meaning.shape(page)
  planes_at = header_size + @header.page_count * size + shape.first_plane * page_rows
  planes = meaning.part(@bytes, planes_at, (shape.offset_planes + shape.length_planes) * page_rows)
  Stored { tags: @header.tags, page, planes }
}

// Whether a page's shape makes sense, so that reading it stays within the bytes.
internal inline fn Packed.is_readable(self, number: Size) -> Bool {
  proved require number < @header.page_count
  claim never panics
  claim result == @can_read(number)

  shape = @shape(number)
  plane_count = (@bytes.size - field.padding - @header.appendix_at()) / page_rows
  1 <= shape.row_count <= page_rows
    and shape.length_planes <= max_length_planes
    and shape.first_plane + shape.offset_planes + shape.length_planes <= plane_count
}

pub spec fn Packed.can_read(self, number: Int) -> Bool {
  opaque
  shape = @stored(number).shape()
  planes = shape.first_plane + shape.offset_planes + shape.length_planes
  0 <= number < @header.page_count
    and 1 <= shape.row_count <= page_rows
    and shape.length_planes <= max_length_planes
    and header_size + @header.page_count * @header.page_size() + planes * page_rows + field.padding
      <= @bytes.size
}

// Whether a page can be read, begins at its base, and has no row that ends before it starts.
pub spec fn Packed.is_sound_page(self, number: Int) -> Bool {
  opaque
  stored = @stored(number)
  @can_read(number) and stored.start(0) == stored.base() and every k in 0..page_rows {
    k >= stored.shape().row_count or stored.start(k) <= stored.end(k)
  }
}

// Each page's entries.
pub spec fn Packed.by_page(self) -> [List<Entry>] {
  opaque

  claim result.size == @header.page_count

  range_list(0, @header.page_count).map(number => @stored(number).entries())
}

pub proof fn a_sound_page_has_its_rows(packed: Packed, number: Int) {
  spec stored = packed.stored(number)

  require packed.is_sound_page(number)

  claim packed.can_read(number) and 0 <= number < packed.header.page_count
  claim packed.by_page()[number].size == stored.shape().row_count
    and 0 < stored.shape().row_count <= page_rows
  claim stored.start(0) == stored.base()
  claim every k in 0..packed.by_page()[number].size {
    stored.start(k) <= stored.end(k)
      and packed.by_page()[number][k]
        == meaning.entry(packed.header.tags, stored.tag(k), stored.start(k), stored.end(k))
  }

  unfold packed.by_page()
}

pub proof fn page_is_inside(packed: Packed, number: Size) {
  require number < packed.header.page_count

  spec size = packed.header.page_size()
  spec at = header_size + number * size

  claim at + size + field.padding <= packed.bytes.size
  claim packed.stored(number).page == packed.bytes[at..at + size]
  claim packed.stored(number).shape() == Shape.of(packed.bytes.load_le64(at + shape_at))
  claim packed.stored(number).base() == Int.wrap(packed.bytes.load_le64(at))
}

internal inline fn Packed.base(self, number: Size) -> Int {
  proved require number < @header.page_count
  claim never panics
  claim result == @stored(number).base()

  Int.wrap(@bytes.load_le64(@header.page_at(number)))
}

pub inline fn Packed.shape(self, number: Size) -> Shape {
  Shape.of(@bytes.load_le64(@header.page_at(number) + shape_at))
}

// A pass over the pages asks for the one that's this far ahead.
pub const pages_ahead = 8

// Asks for a page from memory, without waiting for it. The number may be past the last page.
internal inline fn Packed.prefetch(self, number: Size) {
  proved require number <= @header.page_count + (1 << 32)
  claim never panics

  at = @header.page_at(number)
  for line in 0..4 { @bytes.prefetch(at + 64 * line) }
  @bytes.prefetch(at + @header.page_size() - 1)
}

internal inline fn Packed.prefetch_planes(self, number: Size) {
  proved require number < @header.page_count
  claim never panics

  proof page_is_inside(self, number)
  shape = @shape(number)
  for plane in 0..=shape.offset_planes + shape.length_planes by 2 {
    @bytes.prefetch(@header.appendix_at() + (shape.first_plane + plane) * page_rows)
  }
}

// Returns one of a page's planes.
internal inline fn Packed.plane(self, shape: Shape, plane: Size) -> Vector {
  spec from =
    header_size + @header.page_count * @header.page_size() + (shape.first_plane + plane) * page_rows
  proved require from + page_rows <= @bytes.size
  claim never panics
  claim every k in 0..page_rows { result[k] == @bytes[from + k] }

  at = @header.appendix_at() + (shape.first_plane + plane) * page_rows
  column = @bytes[at..at + page_rows]
  var vector = [u16(0); page_rows]
  for k in 0..page_rows { vector[k] = column[k] }
  vector
}

// A page whose rows' positions have been worked out. Those of unused rows mean nothing.
pub data Page {
  number: Size,
  row_count: RowCount,
  tags_at: Size,
  parents: Vector,
  starts: [Int; page_rows],
  ends: [Int; page_rows],
}

internal inline fn Packed.page(self, number: Size) -> Page {
  proved require @can_read(number)
  claim never panics
  claim result.number == number and result.is_read_from(self, number)
  claim 0 < result.row_count

  proof page_is_inside(self, number)

  spec stored = @stored(number)
  at = @header.page_at(number)
  shape = @shape(number)
  (parents, low_offsets) = split_places(vector_at(@bytes, at + places_at))
  prove parents == stored.parents()
  prove low_offsets == stored.offsets(0)
  prove every i in 0..shape.offset_planes + shape.length_planes {
    @plane(shape, i) == stored.plane(i)
  }

  // The offsets are added up a few bits at a time, so that each sum fits a 16-bit lane.
  var starts = [@base(number); page_rows]
  add_shifted(edit starts, nesting.sums_to_top(low_offsets, parents), 0)
  prove every k in 0..page_rows { starts[k] == stored.start_by(0, k) } by {
    nesting.path_sums_are_bounded(low_offsets, parents, nesting.row_bits, k)
  }

  for i in 0..shape.offset_planes {
    invariant every k in 0..page_rows { starts[k] == stored.start_by(i, k) }

    sums = nesting.sums_to_top(@plane(shape, i), parents)
    add_shifted(edit starts, sums, low_offset_bits + 8 * i)
    prove every k in 0..page_rows { starts[k] == stored.start_by(i + 1, k) } by {
      meaning.a_plane_adds_to_a_start(stored, i, k)
    }
  }

  var ends = starts
  add_shifted(edit ends, vector_at(@bytes, at + lengths_at), 0)
  prove every k in 0..page_rows { ends[k] == stored.end_by(0, k) }
  for i in 0..shape.length_planes {
    invariant every k in 0..page_rows { ends[k] == stored.end_by(i, k) }

    add_shifted(edit ends, @plane(shape, shape.offset_planes + i), low_length_bits + 8 * i)
  }

  Page { number, row_count: shape.row_count, tags_at: at + tags_at, parents, starts, ends }
}

pub spec fn Page.is_read_from(self, packed: Packed, number: Int) -> Bool {
  stored = packed.stored(number)
  @row_count == stored.shape().row_count
    and @tags_at == header_size + number * packed.header.page_size() + tags_at
    and every k in 0..page_rows { @starts[k] == stored.start(k) and @ends[k] == stored.end(k) }
}

// Whether this is one of an index's sound pages.
pub spec fn Page.is_from(self, packed: Packed) -> Bool {
  packed.is_sound_page(@number)
    and @number < packed.header.page_count
    and @tags_at == header_size + @number * packed.header.page_size() + tags_at
    and 0 < @row_count == packed.by_page()[@number].size
    and every k in 0..@row_count {
      @starts[k] == packed.by_page()[@number][k].start
        and @ends[k] == packed.by_page()[@number][k].end
    }
}

// Reads a page that has been checked.
internal inline fn Packed.sound_page(self, number: Size) -> Page {
  proved require @is_sound_page(number)
  claim never panics
  claim result.number == number and result.is_from(self)

  @page(number)
}

// Returns the rows' parents, and the low bits of their offsets.
pub inline fn split_places(places: Vector) -> (Vector, Vector) {
  claim never panics
  claim every k in 0..page_rows {
    result.0[k] == places[k] % 32 and result.1[k] == places[k] / 32
  }

  var parents = [u16(0); page_rows], offsets = [u16(0); page_rows]
  for k in 0..page_rows { parents[k] = places[k] % page_rows }
  for k in 0..page_rows { offsets[k] = places[k] >> parent_bits }
  (parents, offsets)
}

inline fn add_shifted(edit positions: [Int; page_rows], numbers: Vector, shift: Int) {
  require 0 <= shift < 64
  claim never panics
  claim every k in 0..page_rows {
    positions[k] == meaning.wrapped((old positions)[k] + (1 << shift) * numbers[k])
  }

  for k in 0..page_rows {
    positions[k] = advance(positions[k], u64(numbers[k]) <<% shift)
  }
}

// Returns the furthest end that's at or before a position, or else the lowest Int.
pub inline fn Page.furthest_end(self, position: Int) -> Int {
  claim never panics
  claim result <= position
  claim every k in 0..@row_count { @ends[k] > position or @ends[k] <= result }
  claim result == Int.min_value() or any k in 0..@row_count { @ends[k] == result }

  var best = Int.min_value()
  for k in 0..page_rows {
    best =
      max(best, if (k < @row_count) & (@ends[k] <= position) { @ends[k] } else { Int.min_value() })
  }

  best
}

// Returns a bit for each row that passes a test.
pub inline fn Page.rows_where(self, passes: fn(Row) -> Bool) -> u32 {
  claim every k in 0..page_rows { has_bit32(result, k) == (k < @row_count and passes(k)) }
  claim (result == 0) == every k in 0..@row_count { not passes(k) }

  bits.among(bits.first(@row_count), k => passes(k))
}

internal inline fn Packed.entry(self, page: Page, row: Row) -> Entry {
  proved require page.is_from(self) and row < page.row_count
  claim never panics
  claim result == @by_page()[page.number][row]

  proof a_sound_page_has_its_rows(self, page.number)

  tag_at = page.tags_at + row * @header.tags.width
  @header.tags.entry(@bytes, tag_at, page.starts[row], page.ends[row])
}

pub proof fn tag_is_inside(packed: Packed, number: Size, row: Row) {
  spec width = packed.header.tags.width
  spec at = header_size + number * packed.header.page_size() + tags_at + row * width

  require number < packed.header.page_count

  claim at + width + field.padding <= packed.bytes.size
  claim packed.stored(number).tag(row) == packed.bytes[at..at + width]
}

internal simd fn Packed.entries(self) -> List<Entry> {
  proved require every number in 0..@header.page_count { @is_sound_page(number) }
  claim never panics
  claim terminates
  claim result == joined(@by_page(), @header.page_count)

  var found = List<Entry>()
  found.reserve_exact(@header.size)
  for number in 0..@header.page_count {
    page = @sound_page(number)
    for row in 0..page.row_count {
      invariant found == joined(@by_page(), number) + @by_page()[number][..row]

      found.push(@entry(page, row))
    }
  }

  found
}

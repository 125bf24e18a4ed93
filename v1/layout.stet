// The first format of a packed index, and how to read it. It's no longer written, but saved bytes
// still load. All numbers are little-endian.
//
// An index is a header, its lists, and eight bytes of padding. Each list comes after its sublists,
// so the top list is last. The header is:
//
//   8 bytes   "NSPANIX", and the format's version
//   8 bytes   the size of the whole index in bytes
//   8 bytes   the number of spans. An id's width is that of this number
//   8 bytes   the lowest start, signed. With the highest end, it encloses the top list
//   8 bytes   the highest end, signed
//   8 bytes   the lowest label, signed
//   8 bytes   where the top list is
//   1 byte    the width of a label
//
// A list has the spans that are directly inside one enclosing range. None of them is inside
// another, so their starts and their ends both rise. A list is:
//
//   1 byte    the width of its links times 16, plus its number of rows, or 15 if it's a long list
//   id width  its number of rows, if it's a long list
//   varies    its directory, if it's a long list. directory.stet describes that
//   the rest  a row for each span
//
// A row is five fields. The width of the first two is that of the enclosing range's length.
//
//   end       as an offset from the enclosing range's start
//   start     the same
//   link      how far back the span's sublist is from this list's first row, or 0 if it has none
//   id
//   label     as an offset from the lowest label
import ./directory { Directory }
import ../field { Width, width_for }
import ../span { Entry, advance, distance }

pub const magic = "NSPANIX"
pub const version: u8 = 1
pub const header_size = 57

// A list is long if it has at least this many rows.
pub const long_list = 15

pub data Header {
  size: Size,
  start: Int,
  end: Int,
  lowest_label: Int,
  top: Size,
  id_width: Width,
  label_width: Width,
}

pub data Packed { header: Header, bytes: List<u8> }

// One list of an index.
pub data Rows {
  packed: read Packed,
  // The start of the enclosing range.
  base: Int,
  // Where the directory is, or 0 if there's none.
  directory_at: Size,
  // Where the first row is.
  first: Size,
  count: Size,
  offset_width: Width,
  link_width: Width,
  row_size: u8,
}

// Reads the head of the list that's at a given byte, and is enclosed by a given range.
pub inline fn Packed.list(self, at: Size, start: Int, end: Int) -> Rows {
  tag = Int(@bytes[at])
  offset_width = width_for(distance(start, end))
  var count: Size = tag % 16, directory_at: Size = 0, first: Size = at + 1
  if count == long_list {
    count = Size(field.get(@bytes, first, @header.id_width))
    directory_at = first + @header.id_width
    first = directory_at + Directory { at: directory_at, row_count: count, offset_width }.size()
  }

  link_width: Width = tag / 16
  row_size = u8(2 * offset_width + link_width + @header.id_width + @header.label_width)
  Rows { packed: self, base: start, directory_at, first, count, offset_width, link_width, row_size }
}

pub inline fn Rows.directory(self) -> Directory? {
  if @directory_at == 0 { return none }
  Directory { at: @directory_at, row_count: @count, offset_width: @offset_width }
}

// Whether the rows are within the bytes, so that all of their fields can be read.
pub spec fn Rows.are_inside(self) -> Bool {
  header = @packed.header
  @row_size == 2 * @offset_width + @link_width + header.id_width + header.label_width
    and header_size <= @first
    and @first + @count * @row_size <= @packed.bytes.size - field.padding
}

// What `field` returns.
pub spec fn Rows.number(self, row: Int, skipped: Int, width: Width) -> u64 {
  opaque
  at = @first + row * @row_size + skipped
  if 0 <= at <= @packed.bytes.size - field.padding {
    @packed.bytes.load_le64(at) & field.mask(width)
  } else {
    0
  }
}

// Whether a row has a range and an id, and its link stays among the lists.
pub spec fn Rows.is_usable(self, row: Int) -> Bool {
  end = @number(row, 0, @offset_width)
  @number(row, @offset_width, @offset_width) <= end
    and @base + end <= Int.max_value()
    and @number(row, 2 * @offset_width, @link_width) <= @first - header_size
    and @number(row, 2 * @offset_width + @link_width, @packed.header.id_width) < @packed.header.size
}

// Reads the field that comes after `skipped` bytes of a row.
inline fn Rows.field(self, row: Size, skipped: Int, width: Width) -> u64 {
  claim result == @number(row, skipped, width)

  proof unfold @number(row, skipped, width)
  field.get(@packed.bytes, @first + row * @row_size + skipped, width)
}

pub inline fn Rows.end_offset(self, row: Size) -> u64 { @field(row, 0, @offset_width) }

pub inline fn Rows.start_offset(self, row: Size) -> u64 {
  @field(row, @offset_width, @offset_width)
}

pub inline fn Rows.link(self, row: Size) -> u64 { @field(row, 2 * @offset_width, @link_width) }

pub inline fn Rows.id(self, row: Size) -> u64 {
  @field(row, 2 * @offset_width + @link_width, @packed.header.id_width)
}

pub inline fn Rows.start(self, row: Size) -> Int { advance(@base, @start_offset(row)) }

pub inline fn Rows.end(self, row: Size) -> Int { advance(@base, @end_offset(row)) }

pub inline fn Rows.label(self, row: Size) -> Int {
  width = @packed.header.label_width
  advance(@packed.header.lowest_label, @field(row, Int(@row_size) - width, width))
}

pub inline fn Rows.entry(self, row: Size) -> Entry {
  Entry { id: Size(@id(row)), start: @start(row), end: @end(row), label: @label(row) }
}

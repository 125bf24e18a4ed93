// The first format of a packed index, and how to read it. It's no longer written, but saved bytes
// still load. All numbers are little-endian.
//
// An index is a header, its lists, and eight bytes of padding. Each list comes after its sublists,
// so the top list is last. The header is:
//
//   8 bytes   "NSPANIX", and the format's version
//   8 bytes   the size of the whole index in bytes
//   8 bytes   the number of spans. An id's width is that of this number
//   8 bytes   the lowest start, signed. With the highest end, it encloses the top list
//   8 bytes   the highest end, signed
//   8 bytes   the lowest label, signed
//   8 bytes   where the top list is
//   1 byte    the width of a label
//
// A list has the spans that are directly inside one enclosing range. None of them is inside
// another, so their starts and their ends both rise. A list is:
//
//   1 byte    the width of its links times 16, plus its number of rows, or 15 if it's a long list
//   id width  its number of rows, if it's a long list
//   varies    its directory, if it's a long list. directory.stet describes that
//   the rest  a row for each span
//
// A row is five fields. The width of the first two is that of the enclosing range's length.
//
//   end       as an offset from the enclosing range's start
//   start     the same
//   link      how far back the span's sublist is from this list's first row, or 0 if it has none
//   id
//   label     as an offset from the lowest label
import ./directory { Directory }
import ../field { Width, width_for }
import ../span { Entry, advance, distance }

pub const magic = "NSPANIX"
pub const version: u8 = 1
pub const header_size = 57

// A list is long if it has at least this many rows.
pub const long_list = 15

pub data Header {
  size: Size,
  start: Int,
  end: Int,
  lowest_label: Int,
  top: Size,
  id_width: Width,
  label_width: Width,
}

pub data Packed { header: Header, bytes: List<u8> }

// One list of an index.
pub data Rows {
  packed: read Packed,
  // The start of the enclosing range.
  base: Int,
  // Where the directory is, or 0 if there's none.
  directory_at: Size,
  // Where the first row is.
  first: Size,
  count: Size,
  offset_width: Width,
  link_width: Width,
  row_size: u8,
}

pub inline fn Packed.top(self) -> Rows { @list(@header.top, @header.start, @header.end) }

// Reads the head of the list that's at a given byte, and is enclosed by a given range.
pub inline fn Packed.list(self, at: Size, start: Int, end: Int) -> Rows {
  tag = Int(@bytes[at])
  offset_width = width_for(distance(start, end))
  var count: Size = tag % 16, directory_at: Size = 0, first: Size = at + 1
  if count == long_list {
    count = Size(field.get(@bytes, first, @header.id_width))
    directory_at = first + @header.id_width
    first = directory_at + Directory { at: directory_at, row_count: count, offset_width }.size()
  }

  link_width: Width = tag / 16
  row_size = u8(2 * offset_width + link_width + @header.id_width + @header.label_width)
  Rows { packed: self, base: start, directory_at, first, count, offset_width, link_width, row_size }
}

pub inline fn Rows.directory(self) -> Directory? {
  if @directory_at == 0 { return none }
  Directory { at: @directory_at, row_count: @count, offset_width: @offset_width }
}

// Reads the field that comes after `skipped` bytes of a row.
inline fn Rows.field(self, row: Size, skipped: Int, width: Width) -> u64 {
  field.get(@packed.bytes, @first + row * @row_size + skipped, width)
}

pub inline fn Rows.end_offset(self, row: Size) -> u64 { @field(row, 0, @offset_width) }

pub inline fn Rows.start_offset(self, row: Size) -> u64 {
  @field(row, @offset_width, @offset_width)
}

pub inline fn Rows.link(self, row: Size) -> u64 { @field(row, 2 * @offset_width, @link_width) }

pub inline fn Rows.id(self, row: Size) -> u64 {
  @field(row, 2 * @offset_width + @link_width, @packed.header.id_width)
}

pub inline fn Rows.start(self, row: Size) -> Int { advance(@base, @start_offset(row)) }

pub inline fn Rows.end(self, row: Size) -> Int { advance(@base, @end_offset(row)) }

pub inline fn Rows.label(self, row: Size) -> Int {
  width = @packed.header.label_width
  advance(@packed.header.lowest_label, @field(row, Int(@row_size) - width, width))
}

pub inline fn Rows.entry(self, row: Size) -> Entry {
  Entry { id: Size(@id(row)), start: @start(row), end: @end(row), label: @label(row) }
}

// Returns the list of the spans that are directly inside a row's span, if there are any.
pub inline fn Rows.sublist(self, row: Size) -> Rows? {
  from self

  link = @link(row)
  if link == 0 { return none }
  @packed.list(@first - Int(link), @start(row), @end(row))
}

// Visits every row, in the order of `Entry.precedes`. A row's sublist isn't read until the visit to
// that row has succeeded. It uses a loop, since spans can be nested millions deep.
pub inline fn Packed.each_row<E>(self, visit: fn(Rows, Size) fails E) fails E {
  var rows = @top(), row = 0, put_aside = List<(Rows, Size)>()
  loop {
    if row == rows.count { (rows, row) = put_aside.pop() else return }
    visit(rows, row)
    if rows.sublist(row) is some(inner) {
      if row + 1 < rows.count { put_aside.push((rows, row + 1)) }
      (rows, row) = (inner, 0)
    } else {
      row += 1
    }
  }
}

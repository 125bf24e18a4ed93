// Checks bytes in the first format, and reads their spans back.
import bitset { BitSet }
import ../damage { Damaged }
import ../field { Width, padding, width_for }
import ./layout { Header, Packed, Rows, header_size, long_list, magic }
import ../span { Entry, Span, distance }

// Returns the spans that the index was built from, in their order.
pub fn spans(take bytes: List<u8>) -> List<Span> fails Damaged {
  claim never panics
  claim terminates

  header = read_header(bytes)
  read_lists(Packed { header, bytes })
}

fn read_header(bytes: [u8]) -> Header fails Damaged {
  claim never panics

  // So a small input can't make the checks take much time or memory.
  claim if succeeds { result.size <= bytes.size }
  claim if succeeds {
    header_size <= result.top < bytes.size - padding and result.start <= result.end
  }

  if not bytes.starts_with(magic) { fail :not_an_index }
  version = bytes.get(magic.size) else fail :truncated
  if version != layout.version { fail :unknown_version(version) }
  if bytes.size < header_size { fail :truncated }

  (total, size, top) = (number_at(bytes, 8), number_at(bytes, 16), number_at(bytes, 48))
  (start, end, lowest_label) = (number_at(bytes, 24), number_at(bytes, 32), number_at(bytes, 40))
  if total > bytes.size { fail :truncated }
  if total < bytes.size { fail :trailing_bytes }
  label_width = Width.of(bytes[header_size - 1]) else fail :bad_header
  if not (0 <= size <= total and start <= end and header_size <= top < total - padding) {
    fail :bad_header
  }

  Header { size, start, end, lowest_label, top, id_width: width_for(u64(size)), label_width }
}

inline fn number_at(bytes: [u8], at: Size) -> Int { Int.wrap(bytes.load_le64(at)) }

spec fn is_checked(rows: Rows, packed: Packed) -> Bool {
  identical(rows.packed, packed)
    and rows.are_inside()
    and every row in 0..rows.count { rows.is_usable(row) }
}

// A list, and the next of its rows to visit.
data Place { rows: Rows, row: Size }

// Walks the index in the order of `Entry.precedes`, checking each list just before the walk enters
// it. It uses a loop, since spans can be nested millions deep.
fn read_lists(packed: Packed) -> List<Span> fails Damaged {
  proved require packed.header.size <= packed.bytes.size
    and packed.header.start <= packed.header.end
  proved require header_size <= packed.header.top < packed.bytes.size - padding
  claim never panics
  claim terminates

  header = packed.header
  var rows = checked_list(packed, header.top, header.start, header.end, header.size), row: Size = 0

  // Every list draws its rows from this, so lists that share bytes can't make the walk take long.
  var rows_left = header.size - rows.count
  var put_aside = List<Place>(), ids = BitSet.new(), previous: Entry? = none
  var found = List.filled(header.size, Span { start: 0, end: 0 })
  loop {
    invariant is_checked(rows, packed) and row <= rows.count and 0 <= rows_left <= header.size
    invariant every place in put_aside {
      is_checked(place.rows, packed) and place.row < place.rows.count
    }

    decreases rows_left
      + rows.count
      - row
      + put_aside.sum(place => max(place.rows.count - place.row, 0))

    if row == rows.count {
      place = put_aside.pop() else break
      (rows, row) = (place.rows, place.row)
    }

    prove rows.is_usable(row)
    entry = rows.entry(row)
    if not ids.add(entry.id) or (previous is some(other) and not other.precedes(entry)) {
      fail Damaged.bad_list(rows.first)
    }

    previous = entry
    found[entry.id] = Span { start: entry.start, end: entry.end, label: entry.label }
    link = rows.link(row)
    row += 1
    if link == 0 { continue }

    inner = checked_list(packed, rows.first - Int(link), entry.start, entry.end, rows_left)
    if inner.count == 0 { fail Damaged.bad_list(rows.first) }
    rows_left -= inner.count
    if row < rows.count { put_aside.push(Place { rows, row }) }
    (rows, row) = (inner, 0)
  }

  if rows_left != 0 { fail :bad_header }
  found
}

// Checks all that can be told from one list alone, and returns it.
inline fn checked_list(packed: Packed, at: Size, start: Int, end: Int, max_rows: Size) -> Rows
    fails Damaged {
  proved require header_size <= at < packed.bytes.size - padding
    and start <= end
    and max_rows <= packed.bytes.size
  claim never panics
  claim terminates
  claim if succeeds { is_checked(result, packed) and result.count <= max_rows }

  header = packed.header
  tag = packed.bytes[at]
  count = if tag % 16 == long_list {
    field.get(packed.bytes, at + 1, header.id_width)
  } else {
    u64(tag % 16)
  }

  if Width.of(tag / 16) is none or count > u64(max_rows) { fail :bad_list(at) }
  rows = packed.list(at, start, end)
  if rows.first + rows.count * rows.row_size > packed.bytes.size - padding { fail :bad_list(at) }

  prove rows.are_inside()
  for row in 0..rows.count {
    invariant every earlier in 0..row { rows.is_usable(earlier) }

    is_sound = rows.start_offset(row) <= rows.end_offset(row) <= distance(start, end)
      and (row == 0 or rows.end_offset(row - 1) < rows.end_offset(row))
      and rows.link(row) <= u64(rows.first - header_size)
      and rows.id(row) < u64(header.size)
      and rows.label(row) >= header.lowest_label
    if not is_sound { fail :bad_list(at) }
  }

  if rows.directory() is some(found) and not found.is_sound(packed.bytes, i => rows.end_offset(i)) {
    fail :bad_list(at)
  }

  rows
}

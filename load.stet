// Checks bytes from outside, so that queries can take the format for granted.
import parallel
import ./damage { Damaged }
import ./field { Width, padding }
import ./layout { Header, Packed, Tags, header_size, magic, page_rows }
import ./nesting
import ./pack
import ./span { Entry }
import ./v1/layout as v1_layout
import ./v1/load as v1_load

// The pages are checked in at most this many parts, each of which needs a bit for every id.
const max_parts = 8
const min_part_pages = 1024

pub fn load(take bytes: List<u8>) -> Packed fails Damaged {
  if bytes.get(magic.size) == v1_layout.version { return pack.pack(v1_load.spans(bytes)) }
  header = read_header(bytes)
  packed = Packed { header, bytes }
  check_pages(packed, min(header.page_count / min_part_pages + 1, max_parts))
  packed
}

fn read_header(bytes: [u8]) -> Header fails Damaged {
  claim never panics

  // So a small input can't make the checks take much time or memory.
  claim if succeeds { result.size <= bytes.size }
  claim if succeeds {
    header_size + result.page_count * result.page_size() <= bytes.size - padding
  }

  if not bytes.starts_with(magic) { fail :not_an_index }
  version = bytes.get(magic.size) else fail :truncated
  if version != layout.version { fail :unknown_version(version) }
  if bytes.size < header_size { fail :truncated }

  (total, size, page_count) = (number_at(bytes, 8), number_at(bytes, 16), number_at(bytes, 24))
  if total > bytes.size { fail :truncated }
  if total < bytes.size { fail :trailing_bytes }
  label_width = Width.of(number_at(bytes, 40)) else fail :bad_header
  if not (0 <= size <= total and 0 <= page_count <= total / layout.tags_at) { fail :bad_header }

  header = Header { size, page_count, tags: Tags.of(size, number_at(bytes, 32), label_width) }
  if header_size + page_count * header.page_size() > total - padding { fail :bad_header }
  header
}

inline fn number_at(bytes: [u8], at: Size) -> Int { Int.wrap(bytes.load_le64(at)) }

// What a run of sound pages has, for the checks that go beyond it.
type Part { first_page: Size, row_count: Size, ids: List<u64>, first: Entry?, last: Entry? }

fn check_pages(packed: Packed, part_count: Size) fails Damaged {
  require part_count > 0

  header = packed.header
  parts = parallel.filled_by(part_count, i => {
    check_part(packed, header.page_count * i / part_count, header.page_count * (i + 1) / part_count)
  })

  var previous: Entry? = none
  for part in parts {
    first = part.first else continue
    if previous is some(other) and not other.precedes(first) {
      fail :bad_list(header.page_at(part.first_page))
    }

    previous = part.last
  }

  if parts.sum(part => part.row_count) != header.size { fail :bad_header }

  // There are as many rows as ids. So if no id is missing, none is used twice.
  for word in 0..header.size.ceil_div(64) {
    var seen: u64 = 0
    for part in parts { seen |= part.ids[word] }
    if seen.count_ones() != min(header.size - 64 * word, 64) { fail :bad_list(header_size) }
  }
}

simd fn check_part(packed: Packed, from: Size, to: Size) -> Part fails Damaged {
  header = packed.header
  plane_count = (packed.bytes.size - padding - header.appendix_at()) / page_rows
  var seen = List.filled(header.size.ceil_div(64), u64(0))
  var row_count: Size = 0, first: Entry? = none, last: Entry? = none
  var ids = [u64(0); page_rows], labels = [0; page_rows]
  for number in from..to {
    at = header.page_at(number)
    packed.prefetch(number + layout.pages_ahead)
    shape = packed.shape(number)
    is_readable = 1 <= shape.row_count <= page_rows
      and shape.length_planes <= layout.max_length_planes
      and shape.first_plane + shape.offset_planes + shape.length_planes <= plane_count
    if not is_readable { fail Damaged.bad_list(at) }

    page = packed.page(number)
    for k in 0..page.row_count {
      tag_at = page.tags_at + k * header.tags.width
      (ids[k], labels[k]) =
        (u64(header.tags.id(packed.bytes, tag_at)), header.tags.label(packed.bytes, tag_at))
    }

    // A sum that has wrapped around is lower than what it was added to.
    parents = nesting.parents_by(page.ends, page.starts[0])
    unsound = page.rows_where(k => {
      (page.ends[k] < page.starts[k])
        | (page.parents[k] != parents[k])
        | (ids[k] >= u64(header.size))
        | (labels[k] < header.tags.lowest_label)
    })

    if unsound != 0 or page.starts[0] != packed.base(number) or not is_in_order(page, ids) {
      fail Damaged.bad_list(at)
    }

    if last is some(other) and not other.precedes(packed.entry(page, 0)) {
      fail Damaged.bad_list(at)
    }

    if first is none { first = packed.entry(page, 0) }
    last = packed.entry(page, page.row_count - 1)
    row_count += page.row_count
    for k in 0..page.row_count { seen[Int(ids[k] / 64)] |= u64(1) << Int(ids[k] % 64) }
  }

  Part { first_page: from, row_count, ids: seen, first, last }
}

// Whether each row precedes the next, as `Entry.precedes` has it.
inline fn is_in_order(page: layout.Page, ids: [u64; page_rows]) -> Bool {
  var misplaced: u32 = 0
  for k in 1..page_rows {
    is_after = (page.starts[k - 1] < page.starts[k])
      | ((page.starts[k - 1] == page.starts[k])
        & ((page.ends[k - 1] > page.ends[k])
          | ((page.ends[k - 1] == page.ends[k]) & (ids[k - 1] < ids[k]))))
    misplaced |= if is_after { 0 } else { u32(1) << k }
  }

  misplaced & page.rows_where(_ => true) == 0
}

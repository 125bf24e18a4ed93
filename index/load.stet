// Checks bytes in the current format. survey.stet checks the part that queries take for granted.
import parallel
import ../damage { Damaged }
import ../field { Width, padding }
import ../rules { has_each_id }
import ./layout { Header, Packed, Tags, header_size, magic, page_rows }
import ./nesting
import ./page_facts
import ./pages { Pages }

// The pages are checked in at most this many parts, each of which needs a bit for every id.
const max_parts = 8
const min_part_pages = 1024

pub fn load(take bytes: List<u8>) -> Pages fails Damaged {
  claim never panics
  claim terminates
  claim if succeeds {
    result.packed.bytes == bytes and result.packed.header.is_stored_in(bytes)
  }

  claim if succeeds { has_each_id(result.all()) }

  header = read_header(bytes)
  pages = Pages.of(Packed { header, bytes })
  check_pages(pages, min(header.page_count / min_part_pages + 1, max_parts))
  pages
}

fn read_header(bytes: [u8]) -> Header fails Damaged {
  claim never panics
  claim if succeeds { result.is_stored_in(bytes) }

  // So a small input can't make the checks take much time or memory.
  claim if succeeds { result.size <= bytes.size }
  claim if succeeds {
    header_size + result.page_count * result.page_size() <= bytes.size - padding
  }

  if not bytes.starts_with(magic) { fail :not_an_index }
  version = bytes.get(magic.size) else fail :truncated
  if version != layout.version { fail :unknown_version(version) }
  if bytes.size < header_size { fail :truncated }

  (total, size, page_count) = (number_at(bytes, 8), number_at(bytes, 16), number_at(bytes, 24))
  if total > bytes.size { fail :truncated }
  if total < bytes.size { fail :trailing_bytes }
  label_width = Width.of(number_at(bytes, 40)) else fail :bad_header
  if not (0 <= size <= total and 0 <= page_count <= total / layout.tags_at) { fail :bad_header }

  header = Header { size, page_count, tags: Tags.of(size, number_at(bytes, 32), label_width) }
  if header_size + page_count * header.page_size() > total - padding { fail :bad_header }
  header
}

inline fn number_at(bytes: [u8], at: Size) -> Int { Int.wrap(bytes.load_le64(at)) }

// Checks what the survey leaves, which is the rows' parents, labels and ids.
fn check_pages(pages: Pages, part_count: Size) fails Damaged {
  require 0 < part_count <= max_parts
  claim never panics
  claim terminates
  claim if succeeds { has_each_id(pages.all()) }

  header = pages.packed.header
  parts = parallel.filled_by(part_count, i => {
    check_part(pages, header.page_count * i / part_count, header.page_count * (i + 1) / part_count)
  })

  prove every ids in parts {
    ids.size == header.size.ceil_div(64) and are_used(pages, ids)
  }

  // There are as many rows as ids. So if no id is missing, none is used twice.
  for word in 0..header.size.ceil_div(64) {
    invariant every id in 0..min(64 * word, header.size) { is_used(pages, id) }

    var seen: u64 = 0
    for ids in parts {
      invariant every k in 0..64 { not has_bit(seen, k) or is_used(pages, 64 * word + k) }

      seen |= ids[word]
    }

    wanted = u64.max_value() >> max(64 * (word + 1) - header.size, 0)
    if seen != wanted { fail :bad_list(header_size) }
  }

  proof every_id_is_listed(pages)
}

spec fn is_used(pages: Pages, id: Int) -> Bool {
  any entry in pages.all() { entry.id == id }
}

// Whether some row has each id whose bit is set.
spec fn are_used(pages: Pages, ids: [u64]) -> Bool {
  every word in 0..ids.size {
    every k in 0..64 { not has_bit(ids[word], k) or is_used(pages, 64 * word + k) }
  }
}

proof fn every_id_is_listed(pages: Pages) {
  require every id in 0..pages.packed.header.size { is_used(pages, id) }

  claim has_each_id(pages.all())

  // The ids that were found are as many as the rows, so no row is left to have another.
  pigeonhole(range_list(0, pages.all().size), id => id, pages.all().map(entry => Int(entry.id)))
}

// Returns a bit for each id that these pages have.
simd fn check_part(pages: Pages, from: Size, to: Size) -> List<u64> fails Damaged {
  require to <= pages.packed.header.page_count
  claim never panics
  claim terminates
  claim if succeeds { result.size == pages.packed.header.size.ceil_div(64) }
  claim if succeeds { are_used(pages, result) }

  packed = pages.packed
  header = packed.header
  var seen = List.filled(header.size.ceil_div(64), u64(0))
  var ids = [u64(0); page_rows], labels = [0; page_rows]
  for number in from..to {
    packed.prefetch(number + layout.pages_ahead)
    page = packed.sound_page(number)
    proof layout.a_sound_page_has_its_rows(packed, number)
    for k in 0..page.row_count {
      invariant every j in 0..k { ids[j] == pages.by_page()[number][j].id }

      proof layout.tag_is_inside(packed, number, k)
      tag_at = page.tags_at + k * header.tags.width
      (ids[k], labels[k]) =
        (u64(header.tags.id(packed.bytes, tag_at)), header.tags.label(packed.bytes, tag_at))
    }

    // A label that has wrapped around is lower than what it was added to.
    parents = nesting.parents_by(page.ends, page.starts[0])
    unsound = page.rows_where(k => {
      (page.parents[k] != parents[k])
        | (ids[k] >= u64(header.size))
        | (labels[k] < header.tags.lowest_label)
    })

    if unsound != 0 { fail Damaged.bad_list(header.page_at(number)) }
    for k in 0..page.row_count {
      proof page_facts.around(pages.by_page(), number, k)
      seen[Int(ids[k] / 64)] |= u64(1) << Int(ids[k] % 64)
    }
  }

  seen
}

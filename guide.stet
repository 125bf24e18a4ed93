// For each page, a guide lists the spans of earlier pages that are still open at its base. A query
// then reads one list in place of the pages that those spans are on.
//
// Guides aren't saved. A page has one if all of this holds, and otherwise queries use search.stet:
// - The page is narrow, which means that its rows end within 65,535 positions of its base.
// - Its open spans are some far ones, and then at most 32 near ones. A near span is at most 65,535
//   long, so that it fits a 16-bit lane.
// - The far spans are still open at the next page's base, so they cover all of this page. They
//   seldom change, so many pages share one list of them.
import parallel
import ./layout { Header, page_rows }
import ./search { Pages }
import ./span { Entry, distance }

// Guides are made for this many pages at a time, on separate cores.
pub const section_pages = 1024

// These bound the time and memory that a section's guides take, however its spans overlap. A
// section that would pass one has no more guides.
const max_far_entries = 4096
const max_recent_entries = 2 * page_rows

// A list of near spans is read as whole vectors, so this many bytes have to follow the last one.
const near_padding = 4 * page_rows

pub type Kind = wide | narrow | guided

// Where a page's open spans are in its section, counted in spans.
pub data Guide {
  kind: Kind,
  near_count: u8 = 0,
  near_at: u16 = 0,
  far_count: u16 = 0,
  far_at: u16 = 0,
}

// Each page's part of `near` has three columns: the spans' ends as 16-bit offsets from its base,
// their 16-bit lengths, and their tags.
pub data Section { near: List<u8> = [], far: List<Entry> = [] }

pub inline fn near_size(header: Header) -> Int { 4 + header.tag_width() }

pub data Guides { pages: List<Guide>, sections: List<Section> }

pub fn Guides.of(pages: Pages) -> Guides {
  count = pages.packed.header.page_count
  var guides = List.filled(count, Guide { kind: :wide })
  var sections = List.filled(count.ceil_div(section_pages), Section {})
  parallel.each_index(sections.size, i => {
    edit part = guides.chunk_up_to(i, section_pages)
    sections[i] = write_section(pages, i * section_pages, edit part)
  })

  Guides { pages: guides, sections }
}

inline fn is_near(entry: Entry) -> Bool { entry.length() <= u16.max_value() }

// The spans that are open at a page's base, in order. `recent` begins at the first near one.
type Open {
  far: List<Entry> = [],
  recent: List<Entry> = [],
  soonest_far_end: Int = Int.max_value(),
  is_far_written: Bool = false,
}

data TooMany {}

inline fn Open.add(edit self, entry: Entry) fails TooMany {
  if @recent.is_empty() and not is_near(entry) {
    if @far.size == max_far_entries { fail TooMany {} }
    @far.push(entry)
    @soonest_far_end = min(@soonest_far_end, entry.end)
    @is_far_written = false
  } else {
    if @recent.size == max_recent_entries { fail TooMany {} }
    @recent.push(entry)
  }
}

simd fn write_section(pages: Pages, first: Size, edit guides: [Guide]) -> Section {
  for i, edit guide in guides {
    if pages.is_narrow(first + i) { guide.kind = :narrow }
  }

  var section = Section {}
  if guides.any(guide => guide.kind is :narrow) {
    sweep(pages, first, edit guides, edit section) catch _ {}
  }

  section.near.reserve_exact(near_padding)
  section.near.grow_by(near_padding, 0)
  section.near.shrink_to_fit()
  section.far.shrink_to_fit()
  section
}

inline fn sweep(pages: Pages, first: Size, edit guides: [Guide], edit section: Section)
    fails TooMany {
  header = pages.packed.header
  var open = Open {}, kept = List<Entry>()
  base = pages.bases.marks[first]
  _ = pages.reach.each_past(base, first, number => {
    search.each_on_page(pages.packed, number, base, base, entry => open.add(entry))
  })

  for i, edit guide in guides {
    number = first + i
    next_base = pages.bases.marks.get(number + 1) else Int.max_value()
    is_guided = guide.kind is :narrow
      and open.recent.size <= page_rows
      and open.recent.all(entry => is_near(entry))
      and (open.far.is_empty() or open.soonest_far_end > next_base)
    if is_guided {
      if not open.is_far_written {
        if section.far.size + open.far.size > max_far_entries { fail TooMany {} }
        section.far.extend(open.far)
        open.is_far_written = true
      }

      guide = Guide {
        kind: :guided,
        near_count: u8(open.recent.size),
        near_at: u16(section.near.size / near_size(header)),
        far_count: u16(open.far.size),
        far_at: u16(section.far.size - open.far.size),
      }

      write_near(header, pages.bases.marks[number], open.recent, edit section.near)
    }

    if open.soonest_far_end <= next_base and not open.far.is_empty() {
      open.far.retain(entry => entry.end > next_base)
      open.soonest_far_end = open.far.map(entry => entry.end).min() else Int.max_value()
      open.is_far_written = false
    }

    swap(edit kept, edit open.recent)
    open.recent.clear()
    for entry in kept {
      if entry.end > next_base { open.add(entry) }
    }

    search.each_on_page(pages.packed, number, next_base, next_base, entry => open.add(entry))
  }
}

inline fn write_near(header: Header, base: Int, near: [Entry], edit bytes: List<u8>) {
  at = bytes.size
  size = near.size * near_size(header)
  bytes.grow_by(size + 8, 0)
  for k, entry in near {
    bytes.store_le16(at + 2 * k, u16(distance(base, entry.end)))
    bytes.store_le16(at + 2 * (near.size + k), u16(entry.length()))
    tag_at = at + 4 * near.size + k * header.tag_width()
    bytes.store_le64(tag_at, u64(entry.id))
    bytes.store_le64(tag_at + header.id_width, distance(header.lowest_label, entry.label))
  }

  bytes.truncate(at + size)
}

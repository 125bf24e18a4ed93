// A page's guide lists the spans of earlier pages that are still open at its base. A query then
// reads that in place of the pages that those spans are on. Guides aren't saved.
//
// The last few open spans are "near": up to 32 that fit in lanes. Each page has its own copy of
// those. The rest are "far". They're usually long and seldom change, so pages share a list of them.
//
// This file says what a guide holds, and reads one. guide_sections.stet makes them, with the help
// of guide_open.stet.
import parallel
import ../../bounds { Bounds, between, between_again, between_has }
import ../../sink { Sink }
import ../../span { Entry }
import ../layout { Tags, page_rows }
import ../meaning
import ../page_facts { joined }
import ../pages { Pages, tables_bound_the_rows }
import ../picked { picked_are_between }
import ./fallback
import ./lanes { Lanes, are_columns, are_narrow, widest }

part guide_sections, guide_open

// A core makes the guides of this many pages at a time.
const section_pages = 1024

// A query goes through all of its page's far spans, even those that end before its position. So
// a page has no guide if more than this many of them end by the next page's base.
const max_far_ending = 64

// Where a page's open spans are in its section. It's small so that all of them stay in the cache.
pub data Guide { near_at: u16 = 0, near_count: u8, far_list: u8 = 0 }

// These take the place of a count, for a page that has no guide. A wide page never has one.
const unguided_narrow: u8 = 254
const wide: u8 = 255

pub inline fn Guide.is_present(self) -> Bool { @near_count <= page_rows }

pub inline fn Guide.is_narrow(self) -> Bool { @near_count != wide }

// A list is steady if its spans are all too long for a lane, and cover every position at which a
// query would use it. Then they can be listed without a test, and any span in a lane is tighter.
data FarList { at: Size, size: Size, is_steady: Bool }

pub data Far { entries: [Entry], is_steady: Bool }

// Where a section's parts begin.
data Section { near_at: Size, far_lists_at: Size }

type Lists { near: List<u8> = [], far: List<Entry> = [], far_lists: List<FarList> = [] }
  claim every list in @far_lists { list.at + list.size <= @far.size }

pub type Guides { pub readonly pages: List<Guide>, sections: List<Section>, lists: Lists }
  claim @pages.size <= @sections.size * section_pages
  claim every section in @sections { section.near_at <= @lists.near.size }

// The spans of earlier pages that end after a page's base, in order.
pub spec fn open_at(pages: Pages, number: Int) -> [Entry] {
  require 0 <= number < pages.by_page().size

  between(joined(pages.by_page(), number), pages.bases.marks[number], Int.max_value())
}

pub spec fn next_base(pages: Pages, number: Int) -> Int {
  pages.bases.marks.get(number + 1) else Int.max_value()
}

pub spec fn are_steady(entries: [Entry], next_base: Int) -> Bool {
  every entry in entries { entry.end - entry.start > widest and entry.end > next_base }
}

// Whether a query on a page goes through just a few of these spans in vain.
spec fn few_end_by(entries: [Entry], next_base: Int) -> Bool {
  entries.count(entry => entry.end <= next_base) <= max_far_ending
}

// Whether these far spans, and then those in these columns, are the ones that are open at a page.
spec fn are_open(
  pages: Pages,
  number: Int,
  far: [Entry],
  is_steady: Bool,
  near_count: Int,
  columns: [u8],
) -> Bool {
  opaque

  require 0 <= number < pages.by_page().size

  open = open_at(pages, number)
  open.size == far.size + near_count
    and near_count >= 0
    and open[..far.size] == far
    and (not is_steady or are_steady(far, next_base(pages, number)))
    and few_end_by(far, next_base(pages, number))
    and are_columns(columns, open[far.size..], pages.bases.marks[number], pages.packed.header.tags)
}

// Whether a guide is right for its page. The last `spare` bytes of the near spans aren't used.
spec fn is_right(
  pages: Pages,
  number: Int,
  guide: Guide,
  section: Section,
  lists: Lists,
  spare: Int,
) -> Bool {
  opaque
  if not (0 <= number < pages.by_page().size) { return false }
  if guide.is_narrow() and not are_narrow(pages.by_page()[number]) { return false }
  if not guide.is_present() { return true }

  stride = 4 + pages.packed.header.tags.width
  at = section.near_at + guide.near_at * stride
  list = lists.far_lists.get(section.far_lists_at + guide.far_list) else return false
  spare >= 0
    and at + guide.near_count * stride + spare <= lists.near.size
    and list.at + list.size <= lists.far.size
    and are_open(
      pages,
      number,
      lists.far[list.at..list.at + list.size],
      list.is_steady,
      guide.near_count,
      lists.near[at..at + guide.near_count * stride],
    )
}

pub spec fn Guides.fit(self, pages: Pages) -> Bool {
  opaque
  @pages.size == pages.by_page().size and every n in 0..@pages.size {
    is_right(pages, n, @pages[n], @sections[n / section_pages], @lists, lanes.columns_padding)
  }
}

// Returns where a page's near spans are, or would be.
internal inline fn Guides.near_at(self, number: Size, format: Tags) -> Size {
  proved require number < @pages.size
  claim never panics
  claim result <= 1 << 50

  @sections[number / section_pages].near_at + Int(@pages[number].near_at) * (4 + format.width)
}

// Asks for a few cache lines of near spans from memory, without waiting for them.
pub inline fn Guides.prefetch_near(self, at: Int, lines: Int) {
  for line in 0..lines { @lists.near.prefetch(at + 64 * line) }
}

// Returns the spans that are open at a guided page's base: the far ones, and then the near ones.
internal inline fn Guides.open(self, pages: Pages, number: Size, base: lanes.Base) -> (Far, Lanes) {
  proved require @fit(pages)
    and number < pages.by_page().size
    and number < @pages.size
    and @pages[number].is_present()
  proved require base == pages.bases.marks[number]
  claim never panics
  claim result.0.entries + result.1.entries == open_at(pages, number)
  claim not result.0.is_steady or are_steady(result.0.entries, next_base(pages, number))
  claim few_end_by(result.0.entries, next_base(pages, number))
  claim result.1.are_all_used()
    and result.1.base == base
    and result.1.format == pages.packed.header.tags

  (guide, section, format) =
    (@pages[number], @sections[number / section_pages], pages.packed.header.tags)
  proof {
    unfold @fit(pages)
    unfold is_right(pages, number, guide, section, @lists, lanes.columns_padding)
  }

  list = @lists.far_lists[section.far_lists_at + guide.far_list]
  far = Far { entries: @lists.far[list.at..list.at + list.size], is_steady: list.is_steady }
  at = section.near_at + Int(guide.near_at) * (4 + format.width)
  spec size = guide.near_count * (4 + format.width)
  proof unfold are_open(
    pages,
    number,
    far.entries,
    far.is_steady,
    guide.near_count,
    @lists.near[at..at + size],
  )
  near = Lanes.of_columns(
    @lists.near[at..],
    guide.near_count,
    base,
    proof_only(format),
    proof_only(open_at(pages, number)[list.size..]),
  )
  (far, near)
}

pub proof fn open_spans_are_earlier_rows(pages: Pages, number: Int) {
  require 0 <= number < pages.by_page().size

  spec base = pages.bases.marks[number]
  spec all = pages.by_page()

  claim every entry in open_at(pages, number) {
    entry.start <= base < entry.end and meaning.fits(pages.packed.header.tags, entry)
  }

  page_facts.around(all, number, 0)
  prove every n in 0..number {
    every k in 0..all[n].size { meaning.fits(pages.packed.header.tags, all[n][k]) }
  } by {
    spec stored = pages.packed.stored(n)
    layout.a_sound_page_has_its_rows(pages.packed, n)
    meaning.what_was_read_fits(
      pages.packed.header.tags,
      stored.tag(k),
      stored.start(k),
      stored.end(k),
    )
  }

  page_facts.joined_has_only_rows(all, number)
  between_has(joined(all, number), base, Int.max_value())
}

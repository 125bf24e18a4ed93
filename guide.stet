// A page's guide lists the spans of earlier pages that are still open at its base. A query then
// reads that in place of the pages that those spans are on. Guides aren't saved.
//
// The last few open spans are "near": up to 32 that fit in lanes. Each page has its own copy of
// those. The rest are "far". They're usually long and seldom change, so pages share a list of them.
import parallel
import ./bounds { Bounds, between, between_again, between_has }
import ./fallback
import ./lanes { Lanes, are_columns, are_narrow, widest }
import ./layout { Tags, page_rows }
import ./meaning
import ./page_facts { joined }
import ./pages { Pages, tables_bound_the_rows }
import ./picked { picked_are_between }
import ./sink { Sink }
import ./span { Entry }

// A core makes the guides of this many pages at a time.
const section_pages = 1024

// This many sections are made before they're joined to the rest, so their own lists stay small.
const wave_sections = 32

// These bound the time and memory that a section's guides take, however its spans overlap. Once it
// would pass one, its other pages go without, and their queries use fallback.stet.
const max_far_work = 8192
const max_far_lists = 256

// A query goes through all of its page's far spans, even those that end before its position. So
// a page has no guide if more than this many of them end by the next page's base.
const max_far_ending = 64

// Where a page's open spans are in its section. It's small so that all of them stay in the cache.
pub data Guide { near_at: u16 = 0, near_count: u8, far_list: u8 = 0 }

// These take the place of a count, for a page that has no guide. A wide page never has one.
const unguided_narrow: u8 = 254
const wide: u8 = 255

pub inline fn Guide.is_present(self) -> Bool { @near_count <= page_rows }

pub inline fn Guide.is_narrow(self) -> Bool { @near_count != wide }

// A list is steady if its spans are all too long for a lane, and cover every position at which a
// query would use it. Then they can be listed without a test, and any span in a lane is tighter.
data FarList { at: Size, size: Size, is_steady: Bool }

pub data Far { entries: [Entry], is_steady: Bool }

// Where a section's parts begin.
data Section { near_at: Size, far_lists_at: Size }

type Lists { near: List<u8> = [], far: List<Entry> = [], far_lists: List<FarList> = [] }
  claim every list in @far_lists { list.at + list.size <= @far.size }

pub type Guides { pub readonly pages: List<Guide>, sections: List<Section>, lists: Lists }
  claim @pages.size <= @sections.size * section_pages
  claim every section in @sections { section.near_at <= @lists.near.size }

// The spans of earlier pages that end after a page's base, in order.
pub spec fn open_at(pages: Pages, number: Int) -> [Entry] {
  require 0 <= number < pages.by_page().size

  between(joined(pages.by_page(), number), pages.bases.marks[number], Int.max_value())
}

pub spec fn next_base(pages: Pages, number: Int) -> Int {
  pages.bases.marks.get(number + 1) else Int.max_value()
}

pub spec fn are_steady(entries: [Entry], next_base: Int) -> Bool {
  every entry in entries { entry.end - entry.start > widest and entry.end > next_base }
}

// Whether a query on a page goes through just a few of these spans in vain.
spec fn few_end_by(entries: [Entry], next_base: Int) -> Bool {
  entries.count(entry => entry.end <= next_base) <= max_far_ending
}

// Whether these far spans, and then those in these columns, are the ones that are open at a page.
spec fn are_open(
  pages: Pages,
  number: Int,
  far: [Entry],
  is_steady: Bool,
  near_count: Int,
  columns: [u8],
) -> Bool {
  opaque

  require 0 <= number < pages.by_page().size

  open = open_at(pages, number)
  open.size == far.size + near_count
    and near_count >= 0
    and open[..far.size] == far
    and (not is_steady or are_steady(far, next_base(pages, number)))
    and few_end_by(far, next_base(pages, number))
    and are_columns(columns, open[far.size..], pages.bases.marks[number], pages.packed.header.tags)
}

// Whether a guide is right for its page. The last `spare` bytes of the near spans aren't used.
spec fn is_right(
  pages: Pages,
  number: Int,
  guide: Guide,
  section: Section,
  lists: Lists,
  spare: Int,
) -> Bool {
  opaque
  if not (0 <= number < pages.by_page().size) { return false }
  if guide.is_narrow() and not are_narrow(pages.by_page()[number]) { return false }
  if not guide.is_present() { return true }

  stride = 4 + pages.packed.header.tags.width
  at = section.near_at + guide.near_at * stride
  list = lists.far_lists.get(section.far_lists_at + guide.far_list) else return false
  spare >= 0
    and at + guide.near_count * stride + spare <= lists.near.size
    and list.at + list.size <= lists.far.size
    and are_open(
      pages,
      number,
      lists.far[list.at..list.at + list.size],
      list.is_steady,
      guide.near_count,
      lists.near[at..at + guide.near_count * stride],
    )
}

pub spec fn Guides.fit(self, pages: Pages) -> Bool {
  opaque
  @pages.size == pages.by_page().size and every n in 0..@pages.size {
    is_right(pages, n, @pages[n], @sections[n / section_pages], @lists, lanes.columns_padding)
  }
}

// Returns where a page's near spans are, or would be.
internal inline fn Guides.near_at(self, number: Size, format: Tags) -> Size {
  proved require number < @pages.size
  claim never panics
  claim result <= 1 << 50

  @sections[number / section_pages].near_at + Int(@pages[number].near_at) * (4 + format.width)
}

// Asks for a few cache lines of near spans from memory, without waiting for them.
pub inline fn Guides.prefetch_near(self, at: Int, lines: Int) {
  for line in 0..lines { @lists.near.prefetch(at + 64 * line) }
}

// Returns the spans that are open at a guided page's base: the far ones, and then the near ones.
internal inline fn Guides.open(self, pages: Pages, number: Size, base: lanes.Base) -> (Far, Lanes) {
  proved require @fit(pages)
    and number < pages.by_page().size
    and number < @pages.size
    and @pages[number].is_present()
  proved require base == pages.bases.marks[number]
  claim never panics
  claim result.0.entries + result.1.entries == open_at(pages, number)
  claim not result.0.is_steady or are_steady(result.0.entries, next_base(pages, number))
  claim few_end_by(result.0.entries, next_base(pages, number))
  claim result.1.are_all_used()
    and result.1.base == base
    and result.1.format == pages.packed.header.tags

  (guide, section, format) =
    (@pages[number], @sections[number / section_pages], pages.packed.header.tags)
  proof {
    unfold @fit(pages)
    unfold is_right(pages, number, guide, section, @lists, lanes.columns_padding)
  }

  list = @lists.far_lists[section.far_lists_at + guide.far_list]
  far = Far { entries: @lists.far[list.at..list.at + list.size], is_steady: list.is_steady }
  at = section.near_at + Int(guide.near_at) * (4 + format.width)
  spec size = guide.near_count * (4 + format.width)
  proof unfold are_open(
    pages,
    number,
    far.entries,
    far.is_steady,
    guide.near_count,
    @lists.near[at..at + size],
  )
  near = Lanes.of_columns(
    @lists.near[at..],
    guide.near_count,
    base,
    proof_only(format),
    proof_only(open_at(pages, number)[list.size..]),
  )
  (far, near)
}

// A section's guides, before they're joined to the rest.
type Made { guides: List<Guide>, lists: Lists }

const alone = Section { near_at: 0, far_lists_at: 0 }

spec fn Made.fits(self, pages: Pages, first: Int) -> Bool {
  @guides.size == min(pages.by_page().size - first, section_pages)
    and every i in 0..@guides.size { is_right(pages, first + i, @guides[i], alone, @lists, 0) }
}

// Whether these are the right guides for the first few sections.
spec fn Guides.fit_so_far(self, pages: Pages) -> Bool {
  @pages.size == min(pages.by_page().size, @sections.size * section_pages)
    and every n in 0..@pages.size {
      is_right(pages, n, @pages[n], @sections[n / section_pages], @lists, 0)
    }
}

pub fn Guides.of(pages: Pages) -> Guides {
  claim never panics
  claim terminates
  claim result.fit(pages) and result.pages.size == pages.by_page().size

  header = pages.packed.header
  var all = Guides { pages: [], sections: [], lists: Lists {} }
  all.pages.reserve_exact(header.page_count)

  // One large list gets huge pages, where each section's own wouldn't. Room that isn't used takes
  // no memory.
  all.lists.near.reserve_exact(
    header.page_count * page_rows * (4 + header.tags.width) + lanes.columns_padding
  )
  section_count = header.page_count.ceil_div(section_pages)
  while all.sections.size < section_count {
    decreases section_count - all.sections.size

    done = all.sections.size
    wave = make_wave(pages, done, min(section_count - done, wave_sections))
    for i, made in wave {
      invariant all.fit_so_far(pages) and all.sections.size == done + i

      all.append(made, pages)
    }
  }

  all.lists.near.grow_by(lanes.columns_padding, 0)

  // A small list's spare room does take memory, and it's cheap to copy.
  if section_count <= wave_sections { all.lists.near.shrink_to_fit() }

  all
}

fn make_wave(pages: Pages, first: Size, count: Size) -> List<Made> {
  proved require (first + count - 1) * section_pages < pages.by_page().size
  claim never panics
  claim terminates
  claim result.size == count
    and every i in 0..count { result[i].fits(pages, (first + i) * section_pages) }

  parallel.filled_by(count, i => make_section(pages, (first + i) * section_pages))
}

fn Guides.append(edit self, made: Made, pages: Pages) {
  proved require @fit_so_far(pages)
    and @sections.size * section_pages < pages.by_page().size
    and made.fits(pages, @sections.size * section_pages)
  claim never panics
  claim @fit_so_far(pages) and @sections.size == (old @sections).size + 1

  section = Section { near_at: @lists.near.size, far_lists_at: @lists.far_lists.size }
  @lists.append(made.lists)
  @sections.push(section)
  @pages.extend(made.guides)
  spec first = (old @pages).size
  prove every n in 0..first {
    is_right(pages, n, @pages[n], @sections[n / section_pages], @lists, 0)
  }
}

spec fn Lists.extends(self, earlier: Lists) -> Bool {
  earlier.near.is_prefix_of(@near)
    and earlier.far.is_prefix_of(@far)
    and earlier.far_lists.is_prefix_of(@far_lists)
}

spec fn Lists.is_join_of(self, a: Lists, b: Lists) -> Bool {
  @near == a.near + b.near
    and @far == a.far + b.far
    and @far_lists.size == a.far_lists.size + b.far_lists.size
    and every i in 0..b.far_lists.size {
      is_moved(@far_lists[a.far_lists.size + i], b.far_lists[i], a.far.size)
    }
}

spec fn is_moved(moved: FarList, list: FarList, by: Int) -> Bool {
  moved.at == list.at + by and moved.size == list.size and moved.is_steady == list.is_steady
}

fn Lists.append(edit self, more: Lists) {
  claim never panics
  claim @extends(old self) and @is_join_of(old self, more)

  for list in more.far_lists { @far_lists.push(FarList { ..list, at: @far.size + list.at }) }

  @far.extend(more.far)
  @near.extend(more.near)
}

proof fn a_guide_stays_right(
  pages: Pages,
  number: Int,
  guide: Guide,
  section: Section,
  earlier: Lists,
  later: Lists,
  spare: Int,
) {
  require is_right(pages, number, guide, section, earlier, 0),
    later.extends(earlier),
    0 <= spare <= later.near.size - earlier.near.size

  claim is_right(pages, number, guide, section, later, spare)
}

simd fn make_section(pages: Pages, first: Size) -> Made {
  proved require first < pages.by_page().size
  claim never panics
  claim terminates
  claim result.fits(pages, first)

  count = min(pages.packed.header.page_count - first, section_pages)
  var guides = List.filled_by(count, i => unguided(pages, first + i)), lists = Lists {}

  if guides.any(guide => guide.is_narrow()) {
    sweep(pages, first, edit guides, edit lists) catch TooMany(_) {}
  }

  Made { guides, lists }
}

inline fn unguided(pages: Pages, number: Size) -> Guide {
  proved require number < pages.by_page().size
  claim never panics
  claim not result.is_present() and (not result.is_narrow() or are_narrow(pages.by_page()[number]))

  proof tables_bound_the_rows(pages)
  is_narrow = lanes.is_narrow(pages.bases.marks[number], pages.reach.furthest_end(number))
  Guide { near_count: if is_narrow { unguided_narrow } else { wide } }
}

data TooMany {}

// Goes through a section's pages, keeping track of the open spans. If it gives up, the guides that
// it has made are still right.
inline fn sweep(pages: Pages, first: Size, edit guides: [Guide], edit lists: Lists) fails TooMany {
  spec stride = 4 + pages.packed.header.tags.width
  proved require 0 < guides.size <= section_pages and first + guides.size <= pages.by_page().size
  proved require lists.near.size == 0 and lists.far_lists.size == 0
  proved require every i in 0..guides.size {
    is_right(pages, first + i, guides[i], alone, lists, 0)
  }

  claim never panics
  claim terminates
  claim every i in 0..guides.size { is_right(pages, first + i, guides[i], alone, lists, 0) }

  var open = Open {}, near_at: u16 = 0
  fallback.each_on_first_pages(
    pages,
    first,
    Bounds.ending_after(pages.bases.marks[first]),
    edit open,
    (edit inner, entry) => inner.add(entry),
  )
  for i in 0..guides.size {
    invariant near_at <= i * page_rows and lists.near.size == near_at * stride

    number = first + i
    pages.packed.prefetch(number + layout.pages_ahead)
    is_narrow = guides[i].is_narrow()

    if is_narrow and open.few_far_end_by(last_position(pages, number)) {
      spec (earlier, earlier_guides) = (lists, guides)
      guides[i] = write_guide(pages, number, near_at, edit open, edit lists)
      prove every j in 0..guides.size {
        is_right(pages, first + j, guides[j], alone, lists, 0)
      } by {
        a_guide_stays_right(pages, first + j, earlier_guides[j], alone, earlier, lists, 0)
      }

      near_at += u16(open.near.size)
    }

    if i + 1 == guides.size { break }
    open.pass(pages, number, is_narrow)
  }
}

// Returns a position that no query on a page goes beyond.
inline fn last_position(pages: Pages, number: Size) -> Int {
  pages.bases.marks.get(number + 1) else Int.max_value()
}

inline fn write_guide(
  pages: Pages,
  number: Size,
  near_at: u16,
  edit open: Open,
  edit lists: Lists,
) -> Guide fails TooMany {
  spec stride = 4 + pages.packed.header.tags.width
  proved require number < pages.by_page().size and are_narrow(pages.by_page()[number])
  proved require open.entries() == open_at(pages, number)
    and open.fits(lists)
    and few_end_by(open.far, next_base(pages, number))
    and lists.near.size == near_at * stride
  claim never panics
  claim terminates
  claim if fails { identical(lists, old lists) }
  claim if succeeds {
    is_right(pages, number, result, alone, lists, 0) and lists.extends(old lists)
  }

  claim if succeeds { open.entries() == (old open).entries() and open.fits(lists) }
  claim if succeeds { lists.near.size == (near_at + open.near.size) * stride }

  (base, format) = (pages.bases.marks[number], pages.packed.header.tags)
  far_list = open.share_far(last_position(pages, number), edit lists)
  proof open_spans_are_earlier_rows(pages, number)
  lanes.write_columns(open.near, base, format, edit lists.near)
  Guide { near_at, near_count: u8(open.near.size), far_list }
}

pub proof fn open_spans_are_earlier_rows(pages: Pages, number: Int) {
  require 0 <= number < pages.by_page().size

  spec base = pages.bases.marks[number]
  spec all = pages.by_page()

  claim every entry in open_at(pages, number) {
    entry.start <= base < entry.end and meaning.fits(pages.packed.header.tags, entry)
  }

  page_facts.around(all, number, 0)
  prove every n in 0..number {
    every k in 0..all[n].size { meaning.fits(pages.packed.header.tags, all[n][k]) }
  } by {
    spec stored = pages.packed.stored(n)
    layout.a_sound_page_has_its_rows(pages.packed, n)
    meaning.what_was_read_fits(
      pages.packed.header.tags,
      stored.tag(k),
      stored.start(k),
      stored.end(k),
    )
  }

  page_facts.joined_has_only_rows(all, number)
  between_has(joined(all, number), base, Int.max_value())
}

// The spans that are open at a page's base, in order.
type Open {
  far: List<Entry> = [],
  near: List<Entry> = [],
  soonest_far_end: Int? = none,
  // Whether the section's last far list has just these far spans.
  is_shared: Bool = false,
  // How many far spans have been added or looked over.
  work: Size = 0,
}
  claim @near.size <= page_rows and every entry in @near { entry.end - entry.start <= widest }
  claim every entry in @far { @soonest_far_end is some(end) and end <= entry.end }
  claim @work <= max_far_work

spec fn Open.entries(self) -> [Entry] { @far + @near }

spec fn Open.keeps_sharing(self, earlier: Open) -> Bool {
  not @is_shared or (earlier.is_shared and @far == earlier.far)
}

// Whether `is_shared` is true to a section's lists.
spec fn Open.fits(self, lists: Lists) -> Bool {
  lists.far_lists.size <= max_far_lists
    and (not @is_shared
      or (lists.far_lists.last() is some(list)
        and list.at + list.size == lists.far.size
        and lists.far[list.at..] == @far
        and (not list.is_steady or every entry in @far { entry.end - entry.start > widest })))
}

Open is Sink {
  spec fn took(self, earlier: Open, entries: [Entry]) -> Bool {
    @entries() == earlier.entries() + entries and @keeps_sharing(earlier)
  }
}

// Moves on from one page's base to the next's.
inline fn Open.pass(edit self, pages: Pages, number: Size, is_narrow: Bool) fails TooMany {
  proved require number + 1 < pages.by_page().size and @entries() == open_at(pages, number)
  proved require not is_narrow or are_narrow(pages.by_page()[number])
  claim never panics
  claim terminates
  claim if succeeds {
    @entries() == open_at(pages, number + 1) and @keeps_sharing(old self)
  }

  base = pages.bases.marks[number + 1]
  spec (earlier, own) = (joined(pages.by_page(), number), pages.by_page()[number])

  proof between_again(earlier, pages.bases.marks[number], base, Int.max_value())
  @close_by(base)
  if is_narrow {
    page = Lanes.of_page(pages.packed, number)
    still_open = page.ending_after(base)
    proof picked_are_between(own, still_open, base, Int.max_value())
    page.each(
      pages.packed.header.tags,
      still_open,
      edit self,
      (edit inner, entry) => inner.add(entry),
    )
  } else {
    pages.each_on_page(
      number,
      Bounds.ending_after(base),
      edit self,
      (edit inner, entry) => inner.add(entry),
    )
  }
}

inline fn Open.add(edit self, entry: Entry) fails TooMany {
  claim never panics
  claim terminates
  claim if succeeds { @took(old self, [entry]) }

  if entry.length() > widest {
    @make_far(@near.size)
    @add_far(entry)
  } else {
    if @near.size == page_rows { @make_far(1) }
    @near.push(entry)
  }
}

// Moves the first few near spans to the far ones.
fn Open.make_far(edit self, count: Size) fails TooMany {
  proved require count <= @near.size
  claim never panics
  claim terminates
  claim if succeeds {
    @took(old self, []) and @near.size == (old @near).size - count
  }

  for k in 0..count { @add_far(@near[k]) }

  @near.remove_range(0, count)
}

fn Open.add_far(edit self, entry: Entry) fails TooMany {
  claim never panics
  claim if succeeds {
    @far == old @far + [entry] and @near == old @near and not @is_shared
  }

  @spend(1)
  @far.push(entry)
  @soonest_far_end = min(entry.end, @soonest_far_end else entry.end)
  @is_shared = false
}

inline fn Open.spend(edit self, work: Size) fails TooMany {
  if @work + work > max_far_work { fail TooMany {} }
  @work += work
}

// Drops the spans that end at or before a position.
inline fn Open.close_by(edit self, position: Int) fails TooMany {
  claim never panics
  claim terminates
  claim if succeeds {
    @entries() == between((old self).entries(), position, Int.max_value())
      and @keeps_sharing(old self)
  }

  if @soonest_far_end is some(end) and end <= position {
    @spend(@far.size)
    keep_open(edit @far, position)
    @soonest_far_end = @far.min_by(entry => entry.end)?.end
    @is_shared = false
  }

  keep_open(edit @near, position)
}

inline fn keep_open(edit entries: List<Entry>, position: Int) {
  claim never panics
  claim entries == between(old entries, position, Int.max_value())
    and entries.size <= (old entries).size

  // A branch here would be hard to predict.
  var kept = 0
  for k in 0..entries.size {
    invariant entries[..kept] == between((old entries)[..k], position, Int.max_value())
    invariant every j in k..entries.size { entries[j] == (old entries)[j] }

    entry = entries[k]
    entries[kept] = entry
    kept += Int(entry.end > position)
  }

  entries.truncate(kept)
}

// Whether just a few far spans end by a position. They're only counted if one does, and `close_by`
// is then about to look them all over anyway.
inline fn Open.few_far_end_by(self, position: Int) -> Bool {
  claim never panics
  claim terminates
  claim result == few_end_by(@far, position)

  @soonest_far_end is not some(end)
    or end > position
    or @far.count(entry => entry.end <= position) <= max_far_ending
}

// Returns the number of a list of the far spans, for a page that goes up to a position.
inline fn Open.share_far(edit self, next_base: Int, edit lists: Lists) -> u8 fails TooMany {
  proved require @fits(lists)
  claim never panics
  claim terminates
  claim if fails { identical(lists, old lists) }
  claim @far == old @far
    and @near == old @near
    and lists.near == (old lists).near
    and lists.extends(old lists)
  claim if succeeds {
    @is_shared and @fits(lists) and result == lists.far_lists.size - 1
  }

  claim if succeeds {
    not lists.far_lists[result].is_steady or are_steady(@far, next_base)
  }

  covers_page = @soonest_far_end is not some(end) or end > next_base
  if not (@is_shared and covers_page) {
    if lists.far_lists.size == max_far_lists { fail TooMany {} }
    if not @is_shared {
      @spend(@far.size)
      lists.far.extend(@far)
    }

    is_steady = covers_page and @far.all(entry => entry.length() > widest)
    lists.far_lists.push(FarList { at: lists.far.size - @far.size, size: @far.size, is_steady })
    @is_shared = true
  }

  u8(lists.far_lists.size - 1)
}

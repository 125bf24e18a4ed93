// Makes the guides. Each core sweeps through a section of the pages, and the sections are then
// joined.
part of guide

// This many sections are made before they're joined to the rest, so their own lists stay small.
const wave_sections = 32

// A section's guides, before they're joined to the rest.
type Made { guides: List<Guide>, lists: Lists }

const alone = Section { near_at: 0, far_lists_at: 0 }

spec fn Made.fits(self, pages: Pages, first: Int) -> Bool {
  @guides.size == min(pages.by_page().size - first, section_pages)
    and every i in 0..@guides.size { is_right(pages, first + i, @guides[i], alone, @lists, 0) }
}

// Whether these are the right guides for the first few sections.
spec fn Guides.fit_so_far(self, pages: Pages) -> Bool {
  @pages.size == min(pages.by_page().size, @sections.size * section_pages)
    and every n in 0..@pages.size {
      is_right(pages, n, @pages[n], @sections[n / section_pages], @lists, 0)
    }
}

pub fn Guides.of(pages: Pages) -> Guides {
  claim never panics
  claim terminates
  claim result.fit(pages) and result.pages.size == pages.by_page().size

  header = pages.packed.header
  var all = Guides { pages: [], sections: [], lists: Lists {} }
  all.pages.reserve_exact(header.page_count)

  // One large list gets huge pages, where each section's own wouldn't. Room that isn't used takes
  // no memory.
  all.lists.near.reserve_exact(
    header.page_count * page_rows * (4 + header.tags.width) + lanes.columns_padding
  )
  section_count = header.page_count.ceil_div(section_pages)
  while all.sections.size < section_count {
    decreases section_count - all.sections.size

    done = all.sections.size
    wave = make_wave(pages, done, min(section_count - done, wave_sections))
    for i, made in wave {
      invariant all.fit_so_far(pages) and all.sections.size == done + i

      all.append(made, pages)
    }
  }

  all.lists.near.grow_by(lanes.columns_padding, 0)

  // A small list's spare room does take memory, and it's cheap to copy.
  if section_count <= wave_sections { all.lists.near.shrink_to_fit() }

  all
}

fn make_wave(pages: Pages, first: Size, count: Size) -> List<Made> {
  proved require (first + count - 1) * section_pages < pages.by_page().size
  claim never panics
  claim terminates
  claim result.size == count
    and every i in 0..count { result[i].fits(pages, (first + i) * section_pages) }

  parallel.filled_by(count, i => make_section(pages, (first + i) * section_pages))
}

fn Guides.append(edit self, made: Made, pages: Pages) {
  proved require @fit_so_far(pages)
    and @sections.size * section_pages < pages.by_page().size
    and made.fits(pages, @sections.size * section_pages)
  claim never panics
  claim @fit_so_far(pages) and @sections.size == (old @sections).size + 1

  section = Section { near_at: @lists.near.size, far_lists_at: @lists.far_lists.size }
  @lists.append(made.lists)
  @sections.push(section)
  @pages.extend(made.guides)
  spec first = (old @pages).size
  prove every n in 0..first {
    is_right(pages, n, @pages[n], @sections[n / section_pages], @lists, 0)
  }
}

spec fn Lists.extends(self, earlier: Lists) -> Bool {
  earlier.near.is_prefix_of(@near)
    and earlier.far.is_prefix_of(@far)
    and earlier.far_lists.is_prefix_of(@far_lists)
}

spec fn Lists.is_join_of(self, a: Lists, b: Lists) -> Bool {
  @near == a.near + b.near
    and @far == a.far + b.far
    and @far_lists.size == a.far_lists.size + b.far_lists.size
    and every i in 0..b.far_lists.size {
      is_moved(@far_lists[a.far_lists.size + i], b.far_lists[i], a.far.size)
    }
}

spec fn is_moved(moved: FarList, list: FarList, by: Int) -> Bool {
  moved.at == list.at + by and moved.size == list.size and moved.is_steady == list.is_steady
}

fn Lists.append(edit self, more: Lists) {
  claim never panics
  claim @extends(old self) and @is_join_of(old self, more)

  for list in more.far_lists { @far_lists.push(FarList { ..list, at: @far.size + list.at }) }

  @far.extend(more.far)
  @near.extend(more.near)
}

proof fn a_guide_stays_right(
  pages: Pages,
  number: Int,
  guide: Guide,
  section: Section,
  earlier: Lists,
  later: Lists,
  spare: Int,
) {
  require is_right(pages, number, guide, section, earlier, 0),
    later.extends(earlier),
    0 <= spare <= later.near.size - earlier.near.size

  claim is_right(pages, number, guide, section, later, spare)
}

simd fn make_section(pages: Pages, first: Size) -> Made {
  proved require first < pages.by_page().size
  claim never panics
  claim terminates
  claim result.fits(pages, first)

  count = min(pages.packed.header.page_count - first, section_pages)
  var guides = List.filled_by(count, i => unguided(pages, first + i)), lists = Lists {}

  if guides.any(guide => guide.is_narrow()) {
    sweep(pages, first, edit guides, edit lists) catch TooMany(_) {}
  }

  Made { guides, lists }
}

inline fn unguided(pages: Pages, number: Size) -> Guide {
  proved require number < pages.by_page().size
  claim never panics
  claim not result.is_present() and (not result.is_narrow() or are_narrow(pages.by_page()[number]))

  proof tables_bound_the_rows(pages)
  is_narrow = lanes.is_narrow(pages.bases.marks[number], pages.reach.furthest_end(number))
  Guide { near_count: if is_narrow { unguided_narrow } else { wide } }
}

// Goes through a section's pages, keeping track of the open spans. If it gives up, the guides that
// it has made are still right.
inline fn sweep(pages: Pages, first: Size, edit guides: [Guide], edit lists: Lists) fails TooMany {
  spec stride = 4 + pages.packed.header.tags.width
  proved require 0 < guides.size <= section_pages and first + guides.size <= pages.by_page().size
  proved require lists.near.size == 0 and lists.far_lists.size == 0
  proved require every i in 0..guides.size {
    is_right(pages, first + i, guides[i], alone, lists, 0)
  }

  claim never panics
  claim terminates
  claim every i in 0..guides.size { is_right(pages, first + i, guides[i], alone, lists, 0) }

  var open = Open {}, near_at: u16 = 0
  fallback.each_on_first_pages(
    pages,
    first,
    Bounds.ending_after(pages.bases.marks[first]),
    edit open,
    (edit inner, entry) => inner.add(entry),
  )
  for i in 0..guides.size {
    invariant near_at <= i * page_rows and lists.near.size == near_at * stride

    number = first + i
    pages.packed.prefetch(number + layout.pages_ahead)
    is_narrow = guides[i].is_narrow()

    if is_narrow and open.few_far_end_by(last_position(pages, number)) {
      spec (earlier, earlier_guides) = (lists, guides)
      guides[i] = write_guide(pages, number, near_at, edit open, edit lists)
      prove every j in 0..guides.size {
        is_right(pages, first + j, guides[j], alone, lists, 0)
      } by {
        a_guide_stays_right(pages, first + j, earlier_guides[j], alone, earlier, lists, 0)
      }

      near_at += u16(open.near.size)
    }

    if i + 1 == guides.size { break }
    open.pass(pages, number, is_narrow)
  }
}

// Returns a position that no query on a page goes beyond.
inline fn last_position(pages: Pages, number: Size) -> Int {
  pages.bases.marks.get(number + 1) else Int.max_value()
}

inline fn write_guide(
  pages: Pages,
  number: Size,
  near_at: u16,
  edit open: Open,
  edit lists: Lists,
) -> Guide fails TooMany {
  spec stride = 4 + pages.packed.header.tags.width
  proved require number < pages.by_page().size and are_narrow(pages.by_page()[number])
  proved require open.entries() == open_at(pages, number)
    and open.fits(lists)
    and few_end_by(open.far, next_base(pages, number))
    and lists.near.size == near_at * stride
  claim never panics
  claim terminates
  claim if fails { identical(lists, old lists) }
  claim if succeeds {
    is_right(pages, number, result, alone, lists, 0) and lists.extends(old lists)
  }

  claim if succeeds { open.entries() == (old open).entries() and open.fits(lists) }
  claim if succeeds { lists.near.size == (near_at + open.near.size) * stride }

  (base, format) = (pages.bases.marks[number], pages.packed.header.tags)
  far_list = open.share_far(last_position(pages, number), edit lists)
  proof open_spans_are_earlier_rows(pages, number)
  lanes.write_columns(open.near, base, format, edit lists.near)
  Guide { near_at, near_count: u8(open.near.size), far_list }
}

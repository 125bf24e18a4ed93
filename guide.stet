// A page's guide lists the spans of earlier pages that are still open at its base. A query then
// reads that in place of the pages that those spans are on. Guides aren't saved.
//
// The last few open spans are "near": up to 32 that fit in lanes. Each page has its own copy of
// those. The rest are "far". They're usually long and seldom change, so pages share a list of them.
import parallel
import ./lanes { Lanes, widest }
import ./layout { Tags, page_rows }
import ./search { Pages }
import ./sink { Visited }
import ./span { Entry }

// A core makes the guides of this many pages at a time.
const section_pages = 1024

// This many sections are made before they're joined to the rest, so their own lists stay small.
const wave_sections = 32

// These bound the time and memory that a section's guides take, however its spans overlap. Once it
// would pass one, its other pages go without, and their queries use search.stet.
const max_far_work = 8192
const max_far_lists = 256

// Where a page's open spans are in its section. It's small so that all of them stay in the cache.
pub data Guide { near_at: u16 = 0, near_count: u8, far_list: u8 = 0 }

// These take the place of a count, for a page that has no guide. A wide page never has one.
const unguided_narrow: u8 = 254
const wide: u8 = 255

pub inline fn Guide.is_present(self) -> Bool { @near_count <= page_rows }

pub inline fn Guide.is_narrow(self) -> Bool { @near_count != wide }

// A list is steady if its spans are all too long for a lane, and cover every position at which a
// query would use it. Then they can be listed without a test, and any span in a lane is tighter.
data FarList { at: Size, size: Size, is_steady: Bool }

pub data Far { entries: [Entry], is_steady: Bool }

// Where a section's parts begin.
data Section { near_at: Size, far_lists_at: Size }

type Lists { near: List<u8> = [], far: List<Entry> = [], far_lists: List<FarList> = [] }

pub type Guides { pub readonly pages: List<Guide>, sections: List<Section>, lists: Lists }

// Returns where a page's near spans are, or would be.
pub inline fn Guides.near_at(self, number: Size, format: Tags) -> Size {
  @sections[number / section_pages].near_at + Int(@pages[number].near_at) * (4 + format.width)
}

pub inline fn Guides.near(self, number: Size, format: Tags, base: lanes.Base) -> Lanes {
  Lanes.of_columns(@lists.near[@near_at(number, format)..], @pages[number].near_count, base)
}

// Asks for a few cache lines of near spans from memory, without waiting for them.
pub inline fn Guides.prefetch_near(self, at: Int, lines: Int) {
  for line in 0..lines { @lists.near.prefetch(at + 64 * line) }
}

pub inline fn Guides.far(self, number: Size) -> Far {
  list = @lists.far_lists[@sections[number / section_pages].far_lists_at + @pages[number].far_list]
  Far { entries: @lists.far[list.at..list.at + list.size], is_steady: list.is_steady }
}

pub fn Guides.of(pages: Pages) -> Guides {
  header = pages.packed.header
  var guides = List.filled(header.page_count, Guide { near_count: wide })
  var sections = List<Section>(), all = Lists {}

  // One large list gets huge pages, where each section's own wouldn't. Room that isn't used takes
  // no memory.
  all.near.reserve_exact(
    header.page_count * page_rows * (4 + header.tags.width) + lanes.columns_padding
  )
  for first in 0..header.page_count by wave_sections * section_pages {
    edit wave = guides[first..].first_items(wave_sections * section_pages)
    var made = List.filled(wave.size.ceil_div(section_pages), Lists {})
    parallel.each_index(made.size, i => {
      edit part = wave.chunk_up_to(i, section_pages)
      made[i] = make_section(pages, first + i * section_pages, edit part)
    })

    for lists in made {
      sections.push(Section { near_at: all.near.size, far_lists_at: all.far_lists.size })
      for list in lists.far_lists {
        all.far_lists.push(FarList { ..list, at: all.far.size + list.at })
      }

      all.far.extend(lists.far)
      all.near.extend(lists.near)
    }
  }

  all.near.grow_by(lanes.columns_padding, 0)

  // A small list's spare room does take memory, and it's cheap to copy.
  if header.page_count <= wave_sections * section_pages { all.near.shrink_to_fit() }
  Guides { pages: guides, sections, lists: all }
}

simd fn make_section(pages: Pages, first: Size, edit guides: [Guide]) -> Lists {
  for i, edit guide in guides {
    if lanes.is_narrow(pages.bases.marks[first + i], pages.reach.furthest_end(first + i)) {
      guide.near_count = unguided_narrow
    }
  }

  var lists = Lists {}
  if guides.any(guide => guide.is_narrow()) {
    sweep(pages, first, edit guides, edit lists) catch TooMany(_) {}
  }

  lists
}

data TooMany {}

// Goes through a section's pages, keeping track of the open spans.
inline fn sweep(pages: Pages, first: Size, edit guides: [Guide], edit lists: Lists) fails TooMany {
  format = pages.packed.header.tags
  var open = Open {}, base = pages.bases.marks[first]
  var visited = Visited.new()
  pages.each_on_first_pages(
    first,
    base,
    base,
    edit visited,
    (edit inner, entry) => inner.add(entry, e => open.add(e)),
  )

  var near_at: u16 = 0
  for i, edit guide in guides {
    number = first + i
    pages.packed.prefetch(number + layout.pages_ahead)
    next_base = pages.bases.marks.get(number + 1) else Int.max_value()
    is_narrow = guide.is_narrow()
    if is_narrow {
      far_list = open.share_far(next_base, edit lists)
      guide = Guide { near_at, near_count: u8(open.near.size), far_list }
      lanes.write_columns(open.near, base, format, edit lists.near)
      near_at += u16(open.near.size)
    }

    if i + 1 == guides.size { break }
    base = next_base
    open.close_by(base)
    if is_narrow {
      rows = Lanes.of_page(pages.packed, number)
      rows.each(format, rows.ending_after(base), entry => open.add(entry))
    } else {
      pages.each_on_page(
        number,
        base,
        base,
        edit visited,
        (edit inner, entry) => inner.add(entry, e => open.add(e)),
      )
    }
  }
}

// The spans that are open at a page's base, in order.
type Open {
  far: List<Entry> = [],
  near: List<Entry> = [],
  soonest_far_end: Int? = none,
  // Whether the section's last far list has just these far spans.
  is_shared: Bool = false,
  // How many far spans have been added or looked over.
  work: Size = 0,
}

inline fn Open.add(edit self, entry: Entry) fails TooMany {
  @near.push(entry)
  if entry.length() > widest {
    @make_far(@near.size)
  } else if @near.size > page_rows {
    @make_far(1)
  }
}

// Moves the first few near spans to the far ones.
fn Open.make_far(edit self, count: Size) fails TooMany {
  @spend(count)
  for entry in @near[..count] {
    @far.push(entry)
    @soonest_far_end = min(entry.end, @soonest_far_end else entry.end)
  }

  @near.remove_range(0, count)
  @is_shared = false
}

inline fn Open.spend(edit self, work: Size) fails TooMany {
  @work += work
  if @work > max_far_work { fail TooMany {} }
}

// Drops the spans that end at or before a position.
inline fn Open.close_by(edit self, position: Int) fails TooMany {
  if @soonest_far_end is some(end) and end <= position {
    @spend(@far.size)
    @far.retain(entry => entry.end > position)
    @soonest_far_end = @far.min_by(entry => entry.end)?.end
    @is_shared = false
  }

  // A branch here would be hard to predict.
  var kept = 0
  for k in 0..@near.size {
    entry = @near[k]
    @near[kept] = entry
    kept += Int(entry.end > position)
  }

  @near.truncate(kept)
}

// Returns the number of a list of the far spans, for a page that goes up to a position.
inline fn Open.share_far(edit self, next_base: Int, edit lists: Lists) -> u8 fails TooMany {
  covers_page = @soonest_far_end is not some(end) or end > next_base
  if not (@is_shared and covers_page) {
    if lists.far_lists.size == max_far_lists { fail TooMany {} }
    if not @is_shared {
      @spend(@far.size)
      lists.far.extend(@far)
    }

    is_steady = covers_page and @far.all(entry => entry.length() > widest)
    lists.far_lists.push(FarList { at: lists.far.size - @far.size, size: @far.size, is_steady })
    @is_shared = true
  }

  u8(lists.far_lists.size - 1)
}

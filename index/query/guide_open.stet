// Keeps track of the open spans while a sweep goes from page to page, and of which are near or far.
part of guide

// These bound the time and memory that a section's guides take, however its spans overlap. Once it
// would pass one, its other pages go without, and their queries use fallback.stet.
const max_far_work = 8192
const max_far_lists = 256

// A sweep fails with this when it would pass one of those limits.
data TooMany {}

// The spans that are open at a page's base, in order.
type Open {
  far: List<Entry> = [],
  near: List<Entry> = [],
  soonest_far_end: Int? = none,
  // Whether the section's last far list has just these far spans.
  is_shared: Bool = false,
  // How many far spans have been added or looked over.
  work: Size = 0,
}
  claim @near.size <= page_rows and every entry in @near { entry.end - entry.start <= widest }
  claim every entry in @far { @soonest_far_end is some(end) and end <= entry.end }
  claim @work <= max_far_work

spec fn Open.entries(self) -> [Entry] { @far + @near }

spec fn Open.keeps_sharing(self, earlier: Open) -> Bool {
  not @is_shared or (earlier.is_shared and @far == earlier.far)
}

// Whether `is_shared` is true to a section's lists.
spec fn Open.fits(self, lists: Lists) -> Bool {
  lists.far_lists.size <= max_far_lists
    and (not @is_shared
      or (lists.far_lists.last() is some(list)
        and list.at + list.size == lists.far.size
        and lists.far[list.at..] == @far
        and (not list.is_steady or every entry in @far { entry.end - entry.start > widest })))
}

Open is Sink {
  spec fn took(self, earlier: Open, entries: [Entry]) -> Bool {
    @entries() == earlier.entries() + entries and @keeps_sharing(earlier)
  }
}

// Moves on from one page's base to the next's.
inline fn Open.pass(edit self, pages: Pages, number: Size, is_narrow: Bool) fails TooMany {
  proved require number + 1 < pages.by_page().size and @entries() == open_at(pages, number)
  proved require not is_narrow or are_narrow(pages.by_page()[number])
  claim never panics
  claim terminates
  claim if succeeds {
    @entries() == open_at(pages, number + 1) and @keeps_sharing(old self)
  }

  base = pages.bases.marks[number + 1]
  spec (earlier, own) = (joined(pages.by_page(), number), pages.by_page()[number])

  proof between_again(earlier, pages.bases.marks[number], base, Int.max_value())
  @close_by(base)
  if is_narrow {
    page = Lanes.of_page(pages.packed, number)
    still_open = page.ending_after(base)
    proof picked_are_between(own, still_open, base, Int.max_value())
    page.each(
      pages.packed.header.tags,
      still_open,
      edit self,
      (edit inner, entry) => inner.add(entry),
    )
  } else {
    pages.each_on_page(
      number,
      Bounds.ending_after(base),
      edit self,
      (edit inner, entry) => inner.add(entry),
    )
  }
}

inline fn Open.add(edit self, entry: Entry) fails TooMany {
  claim never panics
  claim terminates
  claim if succeeds { @took(old self, [entry]) }

  if entry.length() > widest {
    @make_far(@near.size)
    @add_far(entry)
  } else {
    if @near.size == page_rows { @make_far(1) }
    @near.push(entry)
  }
}

// Moves the first few near spans to the far ones.
fn Open.make_far(edit self, count: Size) fails TooMany {
  proved require count <= @near.size
  claim never panics
  claim terminates
  claim if succeeds {
    @took(old self, []) and @near.size == (old @near).size - count
  }

  for k in 0..count { @add_far(@near[k]) }

  @near.remove_range(0, count)
}

fn Open.add_far(edit self, entry: Entry) fails TooMany {
  claim never panics
  claim if succeeds {
    @far == old @far + [entry] and @near == old @near and not @is_shared
  }

  @spend(1)
  @far.push(entry)
  @soonest_far_end = min(entry.end, @soonest_far_end else entry.end)
  @is_shared = false
}

inline fn Open.spend(edit self, work: Size) fails TooMany {
  if @work + work > max_far_work { fail TooMany {} }
  @work += work
}

// Drops the spans that end at or before a position.
inline fn Open.close_by(edit self, position: Int) fails TooMany {
  claim never panics
  claim terminates
  claim if succeeds {
    @entries() == between((old self).entries(), position, Int.max_value())
      and @keeps_sharing(old self)
  }

  if @soonest_far_end is some(end) and end <= position {
    @spend(@far.size)
    keep_open(edit @far, position)
    @soonest_far_end = @far.min_by(entry => entry.end)?.end
    @is_shared = false
  }

  keep_open(edit @near, position)
}

inline fn keep_open(edit entries: List<Entry>, position: Int) {
  claim never panics
  claim entries == between(old entries, position, Int.max_value())
    and entries.size <= (old entries).size

  // A branch here would be hard to predict.
  var kept = 0
  for k in 0..entries.size {
    invariant entries[..kept] == between((old entries)[..k], position, Int.max_value())
    invariant every j in k..entries.size { entries[j] == (old entries)[j] }

    entry = entries[k]
    entries[kept] = entry
    kept += Int(entry.end > position)
  }

  entries.truncate(kept)
}

// Whether just a few far spans end by a position. They're only counted if one does, and `close_by`
// is then about to look them all over anyway.
inline fn Open.few_far_end_by(self, position: Int) -> Bool {
  claim never panics
  claim terminates
  claim result == few_end_by(@far, position)

  @soonest_far_end is not some(end)
    or end > position
    or @far.count(entry => entry.end <= position) <= max_far_ending
}

// Returns the number of a list of the far spans, for a page that goes up to a position.
inline fn Open.share_far(edit self, next_base: Int, edit lists: Lists) -> u8 fails TooMany {
  proved require @fits(lists)
  claim never panics
  claim terminates
  claim if fails { identical(lists, old lists) }
  claim @far == old @far
    and @near == old @near
    and lists.near == (old lists).near
    and lists.extends(old lists)
  claim if succeeds {
    @is_shared and @fits(lists) and result == lists.far_lists.size - 1
  }

  claim if succeeds {
    not lists.far_lists[result].is_steady or are_steady(@far, next_base)
  }

  covers_page = @soonest_far_end is not some(end) or end > next_base
  if not (@is_shared and covers_page) {
    if lists.far_lists.size == max_far_lists { fail TooMany {} }
    if not @is_shared {
      @spend(@far.size)
      lists.far.extend(@far)
    }

    is_steady = covers_page and @far.all(entry => entry.length() > widest)
    lists.far_lists.push(FarList { at: lists.far.size - @far.size, size: @far.size, is_steady })
    @is_shared = true
  }

  u8(lists.far_lists.size - 1)
}

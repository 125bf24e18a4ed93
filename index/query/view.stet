// A guided page's rows, and the spans that are open at its base. Those are all the spans that can
// cover a position on the page.
import ../../bits
import ../../bounds {
  Bounds, all_start_in_time, between, between_again, between_has, between_is_in_order, within,
}
import ../../rules { comes_before, is_in_order, is_tighter }
import ../../sink { Sink }
import ../../span { Entry }
import ../layout { Tags, page_rows }
import ../page_facts { joined }
import ../pages { Pages }
import ../picked { picked, picked_are_between, picked_has }
import ./guide { Far, Guides, are_steady, next_base, open_at }
import ./lanes { Lanes }

// `own` has the page's rows.
pub data View { far: Far, near: Lanes, own: Lanes }

pub spec fn View.entries(self) -> [Entry] { @far.entries + @near.entries + @own.entries }

// Whether this has a page's spans, whichever lanes are in use.
pub spec fn View.shows(self, pages: Pages, number: Int) -> Bool {
  0 <= number < pages.by_page().size
    and @far.entries + @near.entries == open_at(pages, number)
    and @own.entries == pages.by_page()[number]
    and @own.base == pages.bases.marks[number]
    and @is_tidy(pages.packed.header.tags)
    and (not @far.is_steady or are_steady(@far.entries, next_base(pages, number)))
}

pub spec fn View.is_tidy(self, format: Tags) -> Bool {
  @near.base == @own.base
    and @near.format == format
    and @own.format == format
    and @near.have(@near.used)
    and @own.have(@own.used)
    and (every entry in @far.entries { entry.start <= @own.base < entry.end })
    and (every entry in @near.entries { entry.start <= @own.base < entry.end })
    and every entry in @own.entries { entry.start >= @own.base }
}

internal inline fn View.of(pages: Pages, guides: Guides, number: Size) -> View {
  proved require guides.fit(pages)
    and number < pages.by_page().size
    and number < guides.pages.size
    and guides.pages[number].is_present()
  claim never panics
  claim result.shows(pages, number) and result.near.are_all_used() and result.own.are_all_used()

  proof guide.open_spans_are_earlier_rows(pages, number)

  own = Lanes.of_page(pages.packed, number)
  (far, near) = guides.open(pages, number, own.base)

  View { far, near, own }
}

// Whether two views differ only in which lanes are in use.
pub spec fn View.is_like(self, other: View) -> Bool {
  identical(@far, other.far) and @near.is_like(other.near) and @own.is_like(other.own)
}

// Leaves just the lanes that are within bounds.
internal inline fn View.keep_within(edit self, bounds: Bounds) {
  proved require @is_tidy(@own.format) and @near.are_all_used() and @own.are_all_used()
  proved require bounds.ends_after >= @own.base and bounds.last_start >= @own.base
  claim never panics
  claim @is_like(old self) and @near.have(@near.used) and @own.have(@own.used)
  claim @near.are_those_within(bounds) and @own.are_those_within(bounds)

  @near.used = @near.ending_after(bounds.ends_after)
  @own.used = bits.both(@own.ending_after(bounds.ends_after), @own.starting_by(bounds.last_start))
}

pub spec fn View.in_lanes(self) -> [Entry] {
  picked(@near.entries, @near.used) + picked(@own.entries, @own.used)
}

internal inline fn View.each_in_lanes<S: Sink, E>(
  self,
  format: Tags,
  edit sink: S,
  visit: fn(edit S, Entry) fails E,
) fails E {
  proved require @near.format == format
    and @own.format == format
    and @near.have(@near.used)
    and @own.have(@own.used)
  claim if succeeds { sink.took(old sink, @in_lanes()) }

  @near.each(format, @near.used, edit sink, (edit inner, entry) => visit(edit inner, entry))
  @own.each(format, @own.used, edit sink, (edit inner, entry) => visit(edit inner, entry))
}

pub inline fn View.each_far_ending_after<S: Sink, E>(
  self,
  position: Int,
  edit sink: S,
  visit: fn(edit S, Entry) fails E,
) fails E {
  claim if succeeds {
    sink.took(old sink, between(@far.entries, position, Int.max_value()))
  }

  for entry in @far.entries {
    if entry.end > position { visit(edit sink, entry) }
  }
}

// A view has all that a query from its base on can find, on its page and the earlier ones.
pub proof fn a_view_is_enough(view: View, pages: Pages, number: Int, bounds: Bounds) {
  require view.shows(pages, number),
    bounds.ends_after >= view.own.base,
    bounds.last_start >= view.own.base
  require view.near.are_those_within(bounds), view.own.are_those_within(bounds)

  claim within(joined(pages.by_page(), number + 1), bounds)
    == between(view.far.entries, bounds.ends_after, Int.max_value()) + view.in_lanes()

  between_again(
    joined(pages.by_page(), number),
    view.own.base,
    bounds.ends_after,
    bounds.last_start,
  )
  all_start_in_time(view.far.entries, bounds.ends_after, bounds.last_start)
  picked_are_between(view.near.entries, view.near.used, bounds.ends_after, bounds.last_start)
  picked_are_between(view.own.entries, view.own.used, bounds.ends_after, bounds.last_start)
}

// Returns each lane's key, or the highest there is for a lane that isn't in use.
inline fn keys_of(lanes: Lanes, key: fn(u16, u16) -> u16) -> [u16; page_rows] {
  claim every k in 0..page_rows {
    result[k]
      == if has_bit32(lanes.used, k) {
        key(lanes.ends[k], lanes.lengths[k])
      } else {
        u16.max_value()
      }
  }

  var keys = [u16(0); page_rows]
  for k in 0..page_rows {
    keys[k] = if bits.has(lanes.used, k) {
      key(lanes.ends[k], lanes.lengths[k])
    } else {
      u16.max_value()
    }
  }

  keys
}

inline fn lowest_of(a: [u16; page_rows], b: [u16; page_rows]) -> u16 {
  claim every k in 0..page_rows { result <= a[k] and result <= b[k] }
  claim result == u16.max_value() or any k in 0..page_rows { a[k] == result or b[k] == result }

  var lowest = u16.max_value()
  for k in 0..page_rows { lowest = min(lowest, min(a[k], b[k])) }

  lowest
}

// Leaves just the lanes for which a key is lowest, and returns that key.
inline fn View.keep_lowest(edit self, key: fn(u16, u16) -> u16) -> u16 {
  spec near = old @near
  spec own = old @own
  claim never panics
  claim @is_like(old self)
  claim every k in 0..page_rows {
    has_bit32(@near.used, k)
        == (has_bit32(near.used, k) and key(near.ends[k], near.lengths[k]) == result)
      and (not has_bit32(near.used, k) or key(near.ends[k], near.lengths[k]) >= result)
  }

  claim every k in 0..page_rows {
    has_bit32(@own.used, k)
        == (has_bit32(own.used, k) and key(own.ends[k], own.lengths[k]) == result)
      and (not has_bit32(own.used, k) or key(own.ends[k], own.lengths[k]) >= result)
  }

  claim (@near.used == 0 and @own.used == 0) == (near.used == 0 and own.used == 0)
  claim result == u16.max_value() or @near.used != 0 or @own.used != 0

  (near_keys, own_keys) = (
    keys_of(@near, (end, length) => key(end, length)),
    keys_of(@own, (end, length) => key(end, length)),
  )
  lowest = lowest_of(near_keys, own_keys)

  @near.used = @near.matching(k => near_keys[k] == lowest)
  @own.used = @own.matching(k => own_keys[k] == lowest)

  lowest
}

// Leaves just the shortest of the lanes in use.
internal inline fn View.keep_shortest(edit self) {
  proved require @near.have(@near.used) and @own.have(@own.used)
  claim never panics
  claim @is_like(old self) and @near.have(@near.used) and @own.have(@own.used)
  claim (@in_lanes().size == 0) == ((old self).in_lanes().size == 0)
  claim every entry in @in_lanes() { (old self).in_lanes().has(entry) }
  claim every entry in (old self).in_lanes() {
    @in_lanes().has(entry)
      or every kept in @in_lanes() { kept.end - kept.start < entry.end - entry.start }
  }

  spec was = self
  shortest = @keep_lowest((_, length) => length)
  proof {
    lanes_in_use(was)
    lanes_in_use(self)
  }

  prove every entry in @in_lanes() {
    entry.end - entry.start == shortest and was.in_lanes().has(entry)
  }
}

pub proof fn lanes_in_use(view: View) {
  require view.near.have(view.near.used), view.own.have(view.own.used)

  claim every k in 0..page_rows {
    if has_bit32(view.near.used, k) { view.in_lanes().has(view.near.entries[k]) }
  }

  claim every k in 0..page_rows {
    if has_bit32(view.own.used, k) { view.in_lanes().has(view.own.entries[k]) }
  }

  claim every entry in view.in_lanes() {
    (any k in 0..page_rows {
      has_bit32(view.near.used, k) and view.near.entries[k] == entry
    }) or any k in 0..page_rows { has_bit32(view.own.used, k) and view.own.entries[k] == entry }
  }

  claim (view.in_lanes().size == 0) == (view.near.used == 0 and view.own.used == 0)

  picked_has(view.near.entries, view.near.used)
  picked_has(view.own.entries, view.own.used)
  bits.an_empty_set_has_no_lanes(view.near.used)
  bits.an_empty_set_has_no_lanes(view.own.used)
}

pub type Latest = found(Entry) | nothing | unsettled

pub spec fn is_no_better(entry: Entry, best: Entry, position: Int) -> Bool {
  entry.end > position
    or entry.end < best.end
    or (entry.end == best.end and not is_tighter(entry, best))
}

// Of the lanes that end by a position, finds the one that ends last. It has to end after the base,
// since an empty span at the base may have a duplicate on the page before.
internal inline fn View.latest(self, format: Tags, position: Int) -> Latest {
  spec near = @near.entries
  spec own = @own.entries
  proved require @is_tidy(format)
    and @near.are_all_used()
    and @own.are_all_used()
    and position >= @own.base
  proved require is_in_order(near) and is_in_order(own) and every a in near {
    every b in own { comes_before(a, b) }
  }

  claim never panics
  claim if result is :nothing {
    (every entry in near { entry.end > position }) and every entry in own { entry.end > position }
  }

  claim if result is :found(best) {
    (near.has(best) or own.has(best))
      and @own.base < best.end <= position
      and (every entry in near { is_no_better(entry, best, position) })
      and every entry in own { is_no_better(entry, best, position) }
  }

  var view = copy self
  view.near.used = bits.without(view.near.used, view.near.ending_after(position))
  view.own.used = bits.without(view.own.used, view.own.ending_after(position))
  spec ending = view
  prove every k in 0..near.size { has_bit32(ending.near.used, k) == (near[k].end <= position) }
  prove every k in 0..own.size { has_bit32(ending.own.used, k) == (own[k].end <= position) }
  if view.near.used == 0 and view.own.used == 0 { return :nothing }
  edge = u16.max_value() - view.keep_lowest((end, _) => u16.max_value() - end)
  if edge == 0 { return :unsettled }

  // What's left are duplicates, of which the first was added earliest.
  spec end = view.own.base + edge
  prove every k in 0..near.size {
    has_bit32(view.near.used, k) == (near[k].end <= position and near[k].end >= end)
      and (near[k].end > position or near[k].end <= end)
  }

  prove every k in 0..own.size {
    has_bit32(view.own.used, k) == (own[k].end <= position and own[k].end >= end)
      and (own[k].end > position or own[k].end <= end)
  }

  _ = view.keep_lowest((_, length) => length)
  if view.near.used != 0 {
    return :found(view.near.entry(format, bits.lowest(view.near.used)))
  }

  :found(view.own.entry(format, bits.lowest(view.own.used)))
}

// What `latest` needs to know about order, and where the spans that aren't in a view are.
pub proof fn a_view_is_part_of_all(view: View, pages: Pages, number: Int) {
  spec all = pages.by_page()

  require 0 <= number < all.size, view.shows(pages, number)

  claim is_in_order(view.near.entries) and is_in_order(view.own.entries)
  claim every a in view.near.entries {
    every b in view.own.entries { comes_before(a, b) }
  }

  claim every entry in view.near.entries { pages.all().has(entry) }
  claim every entry in view.own.entries { pages.all().has(entry) }
  claim every n in 0..number {
    every entry in all[n] {
      entry.end <= view.own.base or view.far.entries.has(entry) or view.near.entries.has(entry)
    }
  }

  page_facts.joined_is_in_order(all, number)
  between_is_in_order(joined(all, number), view.own.base, Int.max_value())
  between_has(joined(all, number), view.own.base, Int.max_value())
  page_facts.joined_has_only_rows(all, number)

  prove every k in 0..all[number].size {
    every j in 0..k { comes_before(all[number][j], all[number][k]) }
  } by {
    page_facts.rows_are_in_order(all, number, j, number, k)
  }

  prove every n in 0..all.size {
    every k in 0..all[n].size { pages.all().has(all[n][k]) }
  } by {
    page_facts.around(all, n, k)
  }

  prove every n in 0..number {
    every k in 0..all[n].size { joined(all, number).has(all[n][k]) }
  } by {
    page_facts.joined_has_each_row(all, number, n, k)
  }

  prove every a in view.near.entries {
    every k in 0..all[number].size { comes_before(a, all[number][k]) }
  } by {
    page_facts.around(all, number, k)
  }
}

// The quick path of each plain query. It answers from one page and its guide, and from the later
// pages that a window reaches. Whatever that doesn't settle goes to fallback.stet.
import ../../bits
import ../../bounds { Bounds, between, between_has, within }
import ../../rules { is_first_to_start, is_last_to_end, is_nearest, is_tighter, is_tightest }
import ../../sink { Found, Sink, Tightest }
import ../../span { Entry, Neighbor }
import ../layout { Tags, page_rows }
import ../page_facts { around, joined }
import ../pages { Pages, later_pages_start_later, tables_bound_the_rows }
import ../ruler
import ./fallback
import ./forecast { Forecast }
import ./guide { Guides }
import ./lanes { Lanes }
import ./view { View, a_view_is_enough, a_view_is_part_of_all }

pub type Guided { pub readonly pages: Pages, guides: Guides, forecast: Forecast? }
  claim @guides.fit(@pages) and @guides.pages.size == @pages.by_page().size

pub fn Guided.of(take pages: Pages) -> Guided {
  claim never panics
  claim terminates
  claim identical(result.pages, pages)

  guides = Guides.of(pages)
  forecast = Forecast.of(pages, guides)
  Guided { pages, guides, forecast }
}

inline fn Guided.tags(self) -> Tags { @pages.packed.header.tags }

// Asks memory for what a query is likely to read: the view at one position, and the first few pages
// from there to another.
inline fn Guided.prepare(self, position: Int, last_position: Int) {
  claim never panics

  forecast = @forecast else return
  guess = forecast.guess(position)
  @pages.packed.prefetch(guess.page)
  @guides.prefetch_near(guess.near_at - 32, 4)
  @guides.pages.prefetch(guess.page)
  if last_position <= position { return }
  last = forecast.guess(last_position).page
  @pages.packed.prefetch(min(guess.page + 1, last))
  @pages.packed.prefetch(min(guess.page + 2, last))
  @pages.packed.prefetch(last)
}

inline fn Guided.prepare_rows(self, position: Int) {
  claim never panics

  if @forecast is some(forecast) { @pages.packed.prefetch(forecast.guess(position).page) }
}

spec fn Guided.is_page_at(self, position: Int, number: Int) -> Bool {
  ruler.is_count(@pages.bases.marks, position, number + 1)
}

// Returns the last page whose base is at or before a position, or -1.
inline fn Guided.page_at(self, position: Int) -> Int {
  claim never panics
  claim terminates
  claim @is_page_at(position, result)

  number = @pages.bases.count_through(position) - 1

  // This is in case the guess was wrong.
  if number >= 0 { @pages.packed.prefetch(number) }
  number
}

// Returns the same page, if it has a guide.
inline fn Guided.guided_page_at(self, position: Int) -> Size? {
  claim never panics
  claim terminates
  claim if result is some(number) {
    @is_page_at(position, number) and @guides.pages[number].is_present()
  }

  number = try Size.of(@page_at(position))
  if not @guides.pages[number].is_present() { return none }
  @guides.prefetch_near(@guides.near_at(number, @tags()), 3)
  number
}

// Returns the last page that a window reaches, given the first.
inline fn Guided.last_page(self, first: Size, bounds: Bounds) -> Size {
  proved require @is_page_at(bounds.first_position(), first)
  claim never panics
  claim terminates
  claim result >= first and @is_page_at(bounds.last_start, result)

  if bounds.last_start <= bounds.ends_after { return first }
  Size(@page_at(bounds.last_start))
}

// Reads a narrow page's rows.
inline fn Guided.lanes(self, number: Size) -> Lanes {
  proved require number < @pages.by_page().size and @guides.pages[number].is_narrow()
  claim never panics
  claim result.entries == @pages.by_page()[number]
    and result.are_all_used()
    and result.format == @tags()
  claim result.base == @pages.bases.marks[number] and result.entries.size > 0
  claim every entry in result.entries { entry.start >= result.base }
  claim rules.is_in_order(result.entries)

  spec own = @pages.by_page()[number]
  prove every k in 0..own.size {
    every j in 0..k { rules.comes_before(own[j], own[k]) }
  } by {
    page_facts.rows_are_in_order(@pages.by_page(), number, j, number, k)
  }

  Lanes.of_page(@pages.packed, number)
}

// Visits the rows that start by a position, on a narrow page that begins inside a window.
inline fn Guided.each_starting_by<S: Sink, E>(
  self,
  number: Size,
  last_start: Int,
  edit sink: S,
  visit: fn(edit S, Entry) fails E,
) fails E {
  proved require number < @pages.by_page().size
    and @guides.pages[number].is_narrow()
    and @pages.bases.marks[number] <= last_start
  claim if succeeds {
    sink.took(old sink, @pages.by_page()[number].filter(entry => entry.start <= last_start))
  }

  own = @lanes(number)
  format = @tags()
  starting = own.starting_by(last_start)
  proof bits.count_of_a_run(starting)
  count = starting.count_ones()
  prove count == 0 or has_bit32(starting, count - 1)
  for lane in 0..count {
    invariant sink.took(old sink, own.entries[..lane])

    visit(edit sink, own.entry(format, lane))
  }

  proof a_run_is_a_filter(own.entries, count, last_start)
}

proof fn a_run_is_a_filter(entries: [Entry], count: Int, last_start: Int) {
  require 0 <= count <= entries.size,
    every k in 0..entries.size { (k < count) == (entries[k].start <= last_start) }
  decreases entries.size

  claim entries.filter(entry => entry.start <= last_start) == entries[..count]

  if entries.size > 0 {
    a_run_is_a_filter(entries[..entries.size - 1], min(count, entries.size - 1), last_start)
  }
}

// Visits what a window finds after its first page. `earlier` is what it has found so far.
inline fn Guided.each_on_later_pages<S: Sink, E>(
  self,
  first: Size,
  last: Size,
  bounds: Bounds,
  edit sink: S,
  visit: fn(edit S, Entry) fails E,
) fails E {
  spec earlier = within(joined(@pages.by_page(), first + 1), bounds)
  spec all = within(@pages.all(), bounds)
  proved require first <= last
    and @is_page_at(bounds.first_position(), first)
    and @is_page_at(bounds.last_start, last)
  claim if succeeds {
    earlier.is_prefix_of(all) and sink.took(old sink, all[earlier.size..])
  }

  spec var later = earlier[..0]
  for number in first + 1..last + 1 {
    invariant sink.took(old sink, later)
      and earlier + later == within(joined(@pages.by_page(), number), bounds)

    spec own = @pages.by_page()[number]
    prove every entry in own { entry.end > bounds.ends_after } by { tables_bound_the_rows(@pages) }
    if @guides.pages[number].is_narrow() {
      @each_starting_by(
        number,
        bounds.last_start,
        edit sink,
        (edit inner, entry) => visit(edit inner, entry),
      )
    } else {
      @pages.each_on_page(
        number,
        bounds,
        edit sink,
        (edit inner, entry) => visit(edit inner, entry),
      )
    }

    spec later = later + within(own, bounds)
  }

  proof later_pages_start_later(@pages, last + 1, bounds)
}

// Visits the spans that are within bounds.
pub simd fn Guided.each_within<S: Sink, E>(
  self,
  bounds: Bounds,
  edit sink: S,
  visit: fn(edit S, Entry) fails E,
) fails E {
  claim if succeeds { sink.took(old sink, within(@pages.all(), bounds)) }

  @prepare(bounds.ends_after, bounds.last_start)
  first = @guided_page_at(bounds.first_position()) else return fallback.each_within(
    @pages,
    bounds,
    edit sink,
    (edit inner, entry) => visit(edit inner, entry),
  )

  last = @last_page(first, bounds)
  var shown = View.of(@pages, @guides, first)
  shown.keep_within(bounds)
  proof a_view_is_enough(shown, @pages, first, bounds)
  shown.each_far_ending_after(
    bounds.ends_after,
    edit sink,
    (edit inner, entry) => visit(edit inner, entry),
  )
  shown.each_in_lanes(@tags(), edit sink, (edit inner, entry) => visit(edit inner, entry))
  @each_on_later_pages(
    first,
    last,
    bounds,
    edit sink,
    (edit inner, entry) => visit(edit inner, entry),
  )
}

// Lists the same spans. This is a near copy of `each_within` for speed: it sizes the list once, and
// copies steady far spans in bulk. A list that's filled by `each_within` takes a quarter longer in
// bench/reading.stet.
pub simd fn Guided.list_within(self, bounds: Bounds) -> List<Entry> {
  claim never panics
  claim terminates
  claim result == within(@pages.all(), bounds)

  var found = Found {}
  @prepare(bounds.ends_after, bounds.last_start)
  first = @guided_page_at(bounds.first_position()) else {
    fallback.each_within(@pages, bounds, edit found, (edit inner, entry) => inner.add(entry))
    return found.entries
  }

  last = @last_page(first, bounds)
  var shown = View.of(@pages, @guides, first)
  shown.keep_within(bounds)
  proof a_view_is_enough(shown, @pages, first, bounds)
  in_lanes = shown.near.used.count_ones() + shown.own.used.count_ones()
  found.entries.reserve_exact(shown.far.entries.size + in_lanes + (last - first) * page_rows)
  if shown.far.is_steady {
    prove bounds.ends_after <= guide.next_base(@pages, first)
    prove between(shown.far.entries, bounds.ends_after, Int.max_value()) == shown.far.entries
    found.entries.extend(shown.far.entries)
  } else {
    shown.each_far_ending_after(
      bounds.ends_after,
      edit found,
      (edit inner, entry) => inner.add(entry),
    )
  }

  shown.each_in_lanes(@tags(), edit found, (edit inner, entry) => inner.add(entry))
  @each_on_later_pages(first, last, bounds, edit found, (edit inner, entry) => inner.add(entry))
  found.entries
}

pub simd fn Guided.tightest(self, point: Int) -> Entry? {
  claim never panics
  claim terminates
  claim is_tightest(@pages.all(), point, result)

  @prepare(point, point)
  number = @guided_page_at(point) else return fallback.tightest(@pages, point)
  var shown = View.of(@pages, @guides, number), tightest = Tightest.new()
  bounds = Bounds.of_point(point)
  shown.keep_within(bounds)
  proof {
    a_view_is_enough(shown, @pages, number, bounds)
    later_pages_start_later(@pages, number + 1, bounds)
  }

  spec (far, in_lanes) = (between(shown.far.entries, point, Int.max_value()), shown.in_lanes())
  spec covering = within(@pages.all(), bounds)
  prove covering == far + in_lanes
  prove every entry in in_lanes { entry.end - entry.start <= lanes.widest } by {
    view.lanes_in_use(shown)
  }

  shown.keep_shortest()
  shown.each_in_lanes(@tags(), edit tightest, (edit inner, entry) => inner.add(entry))
  prove every entry in in_lanes { tightest.best is some(best) and not is_tighter(entry, best) }
  prove tightest.best is not some(best) or in_lanes.has(best)
  proof between_has(shown.far.entries, point, Int.max_value())
  if tightest.best is none or not shown.far.is_steady {
    shown.each_far_ending_after(point, edit tightest, (edit inner, entry) => inner.add(entry))
  }

  prove every entry in covering { tightest.best is some(best) and not is_tighter(entry, best) }
  prove tightest.best is not some(best) or covering.has(best)
  proof between_has(@pages.all(), point, point)
  tightest.best
}

// Whether every span of the pages from one on ends after a position.
spec fn end_after(all: [List<Entry>], from: Int, position: Int) -> Bool {
  every n in 0..all.size {
    every k in 0..all[n].size { n < from or all[n][k].end > position }
  }
}

// Whether no span that's open at a page's base, or is on that page or a later one, ends by a
// position.
spec fn Guided.is_clear_from(self, number: Int, position: Int) -> Bool {
  all = @pages.by_page()
  end_after(all, number, position) and every n in 0..all.size {
    every k in 0..all[n].size {
      all[n][k].end > position or all[n][k].end <= guide.next_base(@pages, number - 1)
    }
  }
}

inline fn Guided.latest_in_view(self, number: Size, position: Int) -> view.Latest {
  spec all = @pages.by_page()
  proved require number < all.size
    and @guides.pages[number].is_present()
    and @pages.bases.marks[number] <= position
  proved require @is_clear_from(number + 1, position)
  claim never panics
  claim terminates
  claim if result is :nothing { @is_clear_from(number, position) }
  claim if result is :found(best) { is_last_to_end(@pages.all(), position, best) }

  shown = View.of(@pages, @guides, number)
  if not shown.far.is_steady and shown.far.entries.any(entry => entry.end <= position) {
    return :unsettled
  }

  proof a_view_is_part_of_all(shown, @pages, number)

  // No far span has ended, so only the lanes can have the answer.
  prove every entry in shown.far.entries { entry.end > position } by {
    between_has(joined(all, number), shown.own.base, Int.max_value())
    page_facts.joined_has_only_rows(all, number)
  }

  spec (near, base) = (shown.near.entries, shown.own.base)
  prove every n in 0..all.size {
    every k in 0..all[n].size {
      all[n][k].end > position
        or n == number
        or (n < number and (all[n][k].end <= base or near.has(all[n][k])))
    }
  }

  latest = shown.latest(@tags(), position)
  proof page_facts.joined_has_only_rows(all, all.size)

  latest
}

// If a span ends between a page's base and the position, the answer is in that page's view.
// Otherwise it's nearly always in the view of the page before.
inline fn Guided.before_on(self, page: Size?, position: Int) -> Entry? {
  proved require page is not some(number) or @is_page_at(position, number)
  claim never panics
  claim terminates
  claim is_last_to_end(@pages.all(), position, result)

  last = page else return fallback.before(@pages, position)
  prove @is_clear_from(last + 1, position) by { tables_bound_the_rows(@pages) }
  for number in reverse max(last - 1, 0)..last + 1 {
    if not @guides.pages[number].is_present() { break }
    match @latest_in_view(number, position) {
      :found(entry) => return entry
      :unsettled => break
      :nothing => {}
    }
  }

  fallback.before(@pages, position)
}

// Whether every span of the pages before one starts before a position.
spec fn start_before(all: [List<Entry>], to: Int, position: Int) -> Bool {
  every n in 0..all.size {
    every k in 0..all[n].size { n >= to or all[n][k].start < position }
  }
}

// Returns the tightest of the lanes that share the first start of those in use.
inline fn first_in_use(own: Lanes, format: Tags) -> Entry {
  spec entries = own.entries
  proved require own.used != 0
    and own.have(own.used)
    and own.format == format
    and rules.is_in_order(entries)
  proved require every entry in entries { entry.start >= own.base }
  claim never panics
  claim any k in 0..entries.size { has_bit32(own.used, k) and entries[k] == result }
  claim every k in 0..entries.size {
    if has_bit32(own.used, k) {
      entries[k].start > result.start
        or (entries[k].start == result.start and not is_tighter(entries[k], result))
    }
  }

  var left = copy own
  start = left.entry(format, bits.lowest(left.used)).start
  left.used = left.starting_by(start)

  // The last of them is the shortest, and the first of its duplicates was added earliest.
  last = bits.highest(left.used)
  shortest = left.lengths[last]

  duplicates = left.matching(k => left.lengths[k] == shortest)
  left.entry(format, bits.lowest(duplicates))
}

// The answer is among the rows that share the first start from the position on. They're on the page
// of the position before it, or else on the next.
inline fn Guided.after_on(self, page: Int, position: Int) -> Entry? {
  proved require @is_page_at(position - 1, page)
  claim never panics
  claim terminates
  claim is_first_to_start(@pages.all(), position, result)

  spec all = @pages.by_page()

  prove start_before(all, page, position) by {
    if page >= 0 { around(all, page, 0) }
  }

  for number in max(page, 0)..min(page + 2, @guides.pages.size) {
    if not @guides.pages[number].is_narrow() { break }
    var own = @lanes(number)
    if number == page {
      own.used = bits.without(own.used, own.starting_by(position - 1))
    }

    if own.used == 0 { continue }
    best = first_in_use(own, @tags())

    // The next page may have more that share its start.
    if @pages.bases.marks.get(number + 1) == best.start { break }
    proof first_on_a_page_is_first(@pages, number, position, best)
    return best
  }

  fallback.after(@pages, position)
}

proof fn first_on_a_page_is_first(pages: Pages, number: Int, position: Int, best: Entry) {
  spec all = pages.by_page()

  require 0 <= number < all.size,
    start_before(all, number, position),
    is_first_to_start(all[number], position, best)
  require pages.bases.marks.get(number + 1) != best.start

  claim is_first_to_start(pages.all(), position, best)

  prove every k in 0..all[number].size { pages.all().has(all[number][k]) } by {
    around(all, number, k)
  }

  if number + 1 < all.size { around(all, number + 1, 0) }

  page_facts.joined_has_only_rows(all, all.size)
}

inline fn Guided.page_before(self, position: Int) -> Int {
  claim never panics
  claim terminates
  claim @is_page_at(position - 1, result)

  @page_at(position.checked_sub(1) else return -1)
}

pub simd fn Guided.before(self, position: Int) -> Entry? {
  claim never panics
  claim terminates
  claim is_last_to_end(@pages.all(), position, result)

  @prepare(position, position)
  @before_on(@guided_page_at(position), position)
}

pub simd fn Guided.after(self, position: Int) -> Entry? {
  claim never panics
  claim terminates
  claim is_first_to_start(@pages.all(), position, result)

  @prepare_rows(position)
  @after_on(@page_before(position), position)
}

pub simd fn Guided.nearest(self, start: Int, end: Int) -> Neighbor? {
  require start <= end
  claim never panics
  claim terminates
  claim is_nearest(@pages.all(), start, end, result)

  @prepare(start, start)
  @prepare_rows(end)
  (earlier, later) = (@guided_page_at(start), @page_before(end))
  span.nearer(@before_on(earlier, start), start, end, @after_on(later, end))
}

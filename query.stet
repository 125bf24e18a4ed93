// Answers a query from one page and its guide, and from the later pages that a window reaches.
// Whatever that doesn't settle goes to search.stet.
import ./forecast { Forecast }
import ./guide { Far, Guides }
import ./lanes { Lanes }
import ./layout { Tags, page_rows }
import ./search { Pages }
import ./sink { Found, Visited }
import ./span { Entry, Neighbor }

pub data Guided { pages: Pages, guides: Guides, forecast: Forecast? }

pub fn Guided.of(take pages: Pages) -> Guided {
  guides = Guides.of(pages)
  forecast = Forecast.of(pages, guides)
  Guided { pages, guides, forecast }
}

inline fn Guided.tags(self) -> Tags { @pages.packed.header.tags }

// Asks memory for what a query is likely to read: the view at one position, and the first few pages
// from there to another.
inline fn Guided.prepare(self, position: Int, last_position: Int) {
  forecast = @forecast else return
  guess = forecast.guess(position)
  @pages.packed.prefetch(guess.page)
  @guides.prefetch_near(guess.near_at - 32, 4)
  @guides.pages.prefetch(guess.page)
  if last_position <= position { return }
  last = forecast.guess(last_position).page
  @pages.packed.prefetch(min(guess.page + 1, last))
  @pages.packed.prefetch(min(guess.page + 2, last))
  @pages.packed.prefetch(last)
}

inline fn Guided.prepare_rows(self, position: Int) {
  if @forecast is some(forecast) { @pages.packed.prefetch(forecast.guess(position).page) }
}

// Returns the last page whose base is at or before a position, or -1.
inline fn Guided.page_at(self, position: Int) -> Int {
  number = @pages.bases.count_through(position) - 1

  // This is in case the guess was wrong.
  if number >= 0 { @pages.packed.prefetch(number) }
  number
}

// Returns the same page, if it has a guide.
inline fn Guided.guided_page_at(self, position: Int) -> Size? {
  number = try Size.of(@page_at(position))
  if not @guides.pages[number].is_present() { return none }
  @guides.prefetch_near(@guides.near_at(number, @tags()), 3)
  number
}

// A guided page's rows, and the spans that are open at its base.
type View { far: Far, near: Lanes, rows: Lanes }

inline fn Guided.view(self, number: Size) -> View {
  rows = Lanes.of_page(@pages.packed, number)
  (far, near) = @guides.open(@pages, number, rows.base)
  View { far, near, rows }
}

// Leaves just the lanes that end after one position, and start at or before another.
inline fn View.keep_between(edit self, after: Int, last_start: Int) {
  @near.used = @near.ending_after(after)
  @rows.used = @rows.ending_after(after) & @rows.starting_by(last_start)
}

inline fn View.each_in_lanes<E>(self, format: Tags, visit: fn(Entry) fails E) fails E {
  var visited = Visited.new()
  @near.each(
    format,
    @near.used,
    edit visited,
    (edit inner, entry) => inner.add(entry, e => visit(e)),
  )
  @rows.each(
    format,
    @rows.used,
    edit visited,
    (edit inner, entry) => inner.add(entry, e => visit(e)),
  )
}

inline fn View.each_far_ending_after<E>(self, position: Int, visit: fn(Entry) fails E) fails E {
  for entry in @far.entries {
    if entry.end > position { visit(entry) }
  }
}

// Returns the last page that a window reaches, given the first.
inline fn Guided.last_page(self, first: Size, after: Int, last_start: Int) -> Size {
  if last_start <= after { return first }
  Size(@page_at(last_start))
}

// Visits the rows that start by a position, on pages that begin inside a window.
inline fn Guided.each_on_later_pages<E>(
  self,
  first: Size,
  last: Size,
  last_start: Int,
  visit: fn(Entry) fails E,
) fails E {
  for number in first + 1..=last {
    if @guides.pages[number].is_narrow() {
      rows = Lanes.of_page(@pages.packed, number)
      format = @tags()
      for lane in 0..rows.starting_by(last_start).count_ones() { visit(rows.entry(format, lane)) }
    } else {
      var visited = Visited.new()
      @pages.each_on_page(
        number,
        Int.min_value(),
        last_start,
        edit visited,
        (edit inner, entry) => inner.add(entry, e => visit(e)),
      )
    }
  }
}

// Visits the spans that end after one position, and start at or before another.
pub simd fn Guided.each_between<E>(self, after: Int, last_start: Int, visit: fn(Entry) fails E)
    fails E {
  @prepare(after, last_start)
  first = @guided_page_at(min(after, last_start)) else {
    var visited = Visited.new()
    return @pages.each_between(
      after,
      last_start,
      edit visited,
      (edit inner, entry) => inner.add(entry, e => visit(e)),
    )
  }

  last = @last_page(first, after, last_start)
  var view = @view(first)
  view.each_far_ending_after(after, entry => visit(entry))
  view.keep_between(after, last_start)
  view.each_in_lanes(@tags(), entry => visit(entry))
  @each_on_later_pages(first, last, last_start, entry => visit(entry))
}

// Lists the same spans.
pub simd fn Guided.between(self, after: Int, last_start: Int) -> List<Entry> {
  var found = List<Entry>()
  @prepare(after, last_start)
  first = @guided_page_at(min(after, last_start)) else {
    var listed = Found {}
    @pages.each_between(after, last_start, edit listed, (edit inner, entry) => inner.add(entry))
    return listed.entries
  }

  last = @last_page(first, after, last_start)
  var view = @view(first)
  view.keep_between(after, last_start)
  in_lanes = view.near.used.count_ones() + view.rows.used.count_ones()
  found.reserve_exact(view.far.entries.size + in_lanes + (last - first) * page_rows)
  if view.far.is_steady {
    found.extend(view.far.entries)
  } else {
    view.each_far_ending_after(after, entry => found.push(entry))
  }

  view.each_in_lanes(@tags(), entry => found.push(entry))
  @each_on_later_pages(first, last, last_start, entry => found.push(entry))
  found
}

// Leaves just the lanes for which a key is lowest, and returns that key.
inline fn View.keep_lowest(edit self, key: fn(u16, u16) -> u16) -> u16 {
  var near_keys = [u16(0); page_rows], row_keys = [u16(0); page_rows], lowest = u16.max_value()
  for k in 0..page_rows {
    near_keys[k] = if @near.used >> k & 1 != 0 {
      key(@near.ends[k], @near.lengths[k])
    } else {
      u16.max_value()
    }
  }

  for k in 0..page_rows {
    row_keys[k] = if @rows.used >> k & 1 != 0 {
      key(@rows.ends[k], @rows.lengths[k])
    } else {
      u16.max_value()
    }
  }

  for k in 0..page_rows { lowest = min(lowest, min(near_keys[k], row_keys[k])) }
  @near.used = @near.matching(k => near_keys[k] == lowest)
  @rows.used = @rows.matching(k => row_keys[k] == lowest)
  lowest
}

pub simd fn Guided.tightest(self, point: Int) -> Entry? {
  @prepare(point, point)
  number = @guided_page_at(point) else return @pages.tightest(point)
  var view = @view(number), best: Entry? = none
  view.keep_between(point, point)
  _ = view.keep_lowest((_, length) => length)
  view.each_in_lanes(@tags(), entry => {
    if best is not some(other) or entry.id < other.id { best = entry }
  })

  if best is none or not view.far.is_steady {
    view.each_far_ending_after(point, entry => {
      if best is not some(other) or entry.is_tighter_than(other) { best = entry }
    })
  }

  best
}

// If a span ends between a page's base and the position, the answer is in that page's view.
// Otherwise it's nearly always in the view of the page before.
inline fn Guided.before_on(self, page: Size?, position: Int) -> Entry? {
  last = page else return @pages.before(position)
  for number in reverse max(last - 1, 0)..=last {
    if not @guides.pages[number].is_present() { break }
    var view = @view(number)
    if not view.far.is_steady and view.far.entries.any(entry => entry.end <= position) { break }
    view.near.used &= ~view.near.ending_after(position)
    view.rows.used &= ~view.rows.ending_after(position)
    has_any = view.near.used | view.rows.used != 0
    if ~view.keep_lowest((end, _) => ~end) == 0 {
      // An empty span at the base may have a duplicate on the page before.
      if has_any { break }
      continue
    }

    // What's left are duplicates, of which the first was added earliest.
    _ = view.keep_lowest((_, length) => length)
    if view.near.used != 0 {
      return view.near.entry(@tags(), view.near.used.trailing_zeros())
    }

    return view.rows.entry(@tags(), view.rows.used.trailing_zeros())
  }

  @pages.before(position)
}

// The answer is among the rows that share the first start from the position on. They're on the page
// of the position before it, or else on the next.
inline fn Guided.after_on(self, page: Int, position: Int) -> Entry? {
  for number in max(page, 0)..min(page + 2, @guides.pages.size) {
    if not @guides.pages[number].is_narrow() { break }
    var rows = Lanes.of_page(@pages.packed, number)
    last_row = u32(1) << (31 - rows.used.leading_zeros())
    if number == page { rows.used &= ~rows.starting_by(position - 1) }
    if rows.used == 0 { continue }
    start = rows.entry(@tags(), rows.used.trailing_zeros()).start
    rows.used = rows.starting_by(start)
    if rows.used & last_row != 0 and @pages.bases.marks.get(number + 1) == start { break }

    // The last of them is the shortest, and the first of its duplicates was added earliest.
    shortest = rows.lengths[31 - rows.used.leading_zeros()]
    return rows.entry(@tags(), rows.matching(k => rows.lengths[k] == shortest).trailing_zeros())
  }

  @pages.after(position)
}

inline fn Guided.page_before(self, position: Int) -> Int {
  @page_at(position.checked_sub(1) else return -1)
}

pub simd fn Guided.before(self, position: Int) -> Entry? {
  @prepare(position, position)
  @before_on(@guided_page_at(position), position)
}

pub simd fn Guided.after(self, position: Int) -> Entry? {
  @prepare_rows(position)
  @after_on(@page_before(position), position)
}

pub simd fn Guided.nearest(self, start: Int, end: Int) -> Neighbor? {
  require start <= end

  @prepare(start, start)
  @prepare_rows(end)
  (earlier, later) = (@guided_page_at(start), @page_before(end))
  span.nearer(@before_on(earlier, start), start, end, @after_on(later, end))
}

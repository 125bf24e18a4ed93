// Queries on packed pages, for spans of any length and any depth of nesting.
import parallel
import ./layout { Packed, Page, Row }
import ./reach { Reach }
import ./ruler { Ruler }
import ./span { Entry }

// A core surveys this many pages at a time.
const survey_size = 1024

// A query asks for this many pages ahead of their use.
const queue_size = 32

// The packed bytes, and what it takes to find the pages that a query needs.
pub data Pages { packed: Packed, bases: Ruler, reach: Reach }

pub fn Pages.of(take packed: Packed) -> Pages {
  count = packed.header.page_count
  var bases = List.filled(count, 0), furthest_ends = List.filled(count, 0)
  parallel.each_index(count.ceil_div(survey_size), part => {
    edit some_bases = bases.chunk_up_to(part, survey_size)
    edit some_ends = furthest_ends.chunk_up_to(part, survey_size)
    survey(packed, part * survey_size, edit some_bases, edit some_ends)
  })

  Pages { packed, bases: Ruler.of(bases), reach: Reach.of(furthest_ends) }
}

simd fn survey(packed: Packed, first: Size, edit bases: [Int], edit furthest_ends: [Int]) {
  for i in 0..bases.size {
    packed.prefetch(first + i + layout.pages_ahead)
    page = packed.page(first + i)
    bases[i] = page.starts[0]
    furthest_ends[i] = page.furthest_end(Int.max_value())
  }
}

// Visits the rows of one page that end after one position, and start at or before another.
pub inline fn each_on_page<E>(
  packed: Packed,
  number: Size,
  after: Int,
  last_start: Int,
  visit: fn(Entry) fails E,
) fails E {
  page = packed.page(number)
  var rows = page.rows_where(k => (page.ends[k] > after) & (page.starts[k] <= last_start))
  while rows != 0 {
    visit(packed.entry(page, rows.trailing_zeros()))
    rows &= rows - 1
  }
}

// Visits the pages of a walk, but asks memory for several of them before it visits any.
inline fn Pages.each_past<E>(self, position: Int, page_count: Size, visit: fn(Size) fails E) -> Int
    fails E {
  var queue = [0; queue_size], count = 0
  var walk = @reach.walk(position, page_count)
  while walk.next() is some(number) {
    @packed.prefetch(number)
    if count >= queue_size { visit(queue[count % queue_size]) }
    queue[count % queue_size] = number
    count += 1
  }

  waiting = max(count - queue_size, 0)
  for i in waiting..count { @packed.prefetch_planes(queue[i % queue_size]) }
  for i in waiting..count { visit(queue[i % queue_size]) }
  walk.passed_over
}

// Visits the spans that end after one position, and start at or before another.
pub simd fn Pages.each_between<E>(self, after: Int, last_start: Int, visit: fn(Entry) fails E)
    fails E {
  _ = @each_past(after, @bases.count_through(last_start), number => {
    each_on_page(@packed, number, after, last_start, entry => visit(entry))
  })
}

// The innermost span isn't enough to look at, since spans that overlap without nesting can cover
// the same point.
pub fn Pages.tightest(self, point: Int) -> Entry? {
  var best: Entry? = none
  @each_between(point, point, entry => {
    if best is not some(other) or entry.is_tighter_than(other) { best = entry }
  })

  best
}

// Finds the last end first, and then the spans that share it.
pub simd fn Pages.before(self, position: Int) -> Entry? {
  page_count = @bases.count_through(position)
  var edge = Int.min_value(), edge_page = 0
  passed_over = @each_past(position, page_count, number => {
    end = @packed.page(number).furthest_end(position)
    if end >= edge { (edge, edge_page) = (end, number) }
  })

  // Of the spans that share the edge, the shortest are listed last. Their page is known if it was
  // read, and otherwise it's usually the position's page or the one before.
  last_page = if edge > passed_over { edge_page } else { page_count - 1 }
  edge = max(edge, passed_over)
  if edge == Int.min_value() {
    // There may be no such span. If there is, it's the shortest of those that start first.
    first = try @after(edge)
    return if first.end == edge { first } else { none }
  }

  for number in reverse max(last_page - 1, 0)..=last_page {
    page = @packed.page(number)
    rows = page.rows_where(k => page.ends[k] == edge)
    if rows != 0 {
      return @first_duplicate(number, page, 31 - rows.leading_zeros())
    }
  }

  var best: Entry? = none
  @each_between(edge - 1, edge, entry => {
    if entry.end == edge and (best is not some(other) or entry.is_tighter_than(other)) {
      best = entry
    }
  })

  best
}

// Finds the first start, and then the last row that shares it, which is the shortest.
pub simd fn Pages.after(self, position: Int) -> Entry? {
  earlier_pages = position.checked_sub(1).map(last => @bases.count_through(last)) else 0
  var edge = @bases.marks.get(earlier_pages)
  if earlier_pages > 0 {
    page = @packed.page(earlier_pages - 1)
    rows = page.rows_where(k => page.starts[k] >= position)
    if rows != 0 { edge = page.starts[rows.trailing_zeros()] }
  }

  start = try edge
  number = @bases.count_through(start) - 1
  page = @packed.page(number)
  @first_duplicate(number, page, 31 - page.rows_where(k => page.starts[k] == start).leading_zeros())
}

// Returns the earliest added of the spans that have the same start and end as a row's.
inline fn Pages.first_duplicate(self, number: Size, page: Page, row: Row) -> Entry {
  (start, end) = (page.starts[row], page.ends[row])
  var rows = page.rows_where(k => (page.starts[k] == start) & (page.ends[k] == end))
  var best = @packed.entry(page, rows.trailing_zeros())
  for earlier in reverse 0..number {
    if rows & 1 == 0 { break }
    other = @packed.page(earlier)
    rows = other.rows_where(k => (other.starts[k] == start) & (other.ends[k] == end))
    if rows != 0 { best = @packed.entry(other, rows.trailing_zeros()) }
  }

  best
}

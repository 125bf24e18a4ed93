// Queries on packed pages, for spans of any length and any depth of nesting.
import ./damage { Damaged }
import ./layout { Packed, Page, Row }
import ./reach { Reach }
import ./rows { are_in_order, around, is_furthest_end, joined }
import ./ruler { Ruler }
import ./span { Entry }
import ./survey { is_sound, survey }

// A query asks for this many pages ahead of their use.
const queue_size = 32

// The packed bytes, and what it takes to find the pages that a query needs.
pub type Pages { pub readonly packed: Packed, pub readonly bases: Ruler, pub readonly reach: Reach }
  claim is_sound(@packed)
  claim @bases.marks.size == @packed.rows().size <= @reach.ends().size
  claim tables_fit(@packed.rows(), @bases.marks, @reach.ends())

spec fn tables_fit(rows: [List<Entry>], bases: [Int], ends: [Int]) -> Bool {
  opaque
  bases.size == rows.size <= ends.size
    and (every n in 0..rows.size {
      rows[n].size > 0 and bases[n] == rows[n][0].start and is_furthest_end(rows[n], ends[n])
    })
    and every n in rows.size..ends.size { ends[n] == Int.min_value() }
}

pub spec fn Pages.rows(self) -> [List<Entry>] { @packed.rows() }

// All of the entries.
pub spec fn Pages.all(self) -> [Entry] { joined(@rows(), @rows().size) }

// It fails if the pages can't be read, or their rows aren't in order.
pub fn Pages.of(take packed: Packed) -> Pages fails Damaged {
  claim never panics
  claim terminates
  claim if succeeds { identical(result.packed, packed) }

  (bases, furthest_ends) = survey(packed)
  prove are_in_order(packed.rows()) by { unfold is_sound(packed) }
  prove every j in 0..bases.size {
    every i in 0..j { bases[i] <= bases[j] }
  } by {
    rows.rows_are_in_order(packed.rows(), i, 0, j, 0)
  }

  (ruler, reach) = (Ruler.of(bases), Reach.of(furthest_ends))
  prove tables_fit(packed.rows(), ruler.marks, reach.ends()) by {
    unfold tables_fit(packed.rows(), ruler.marks, reach.ends())
  }

  Pages { packed, bases: ruler, reach }
}

pub proof fn pages_are_sound(pages: Pages) {
  claim every n in 0..pages.rows().size { pages.packed.is_sound_page(n) }
  claim are_in_order(pages.rows()) and pages.all().size == pages.packed.header.size

  unfold is_sound(pages.packed)
}

// Visits the rows of one page that end after one position, and start at or before another.
pub inline fn each_on_page<E>(
  packed: Packed,
  number: Size,
  after: Int,
  last_start: Int,
  visit: fn(Entry) fails E,
) fails E {
  page = packed.page(number)
  var rows = page.rows_where(k => (page.ends[k] > after) & (page.starts[k] <= last_start))
  while rows != 0 {
    visit(packed.entry(page, rows.trailing_zeros()))
    rows &= rows - 1
  }
}

// Visits the pages of a walk, but asks memory for several of them before it visits any.
inline fn Pages.each_past<E>(self, position: Int, page_count: Size, visit: fn(Size) fails E) -> Int
    fails E {
  var queue = [0; queue_size], count = 0
  var walk = @reach.walk(position, page_count)
  while walk.next() is some(number) {
    @packed.prefetch(number)
    if count >= queue_size { visit(queue[count % queue_size]) }
    queue[count % queue_size] = number
    count += 1
  }

  waiting = max(count - queue_size, 0)
  for i in waiting..count { @packed.prefetch_planes(queue[i % queue_size]) }
  for i in waiting..count { visit(queue[i % queue_size]) }
  walk.passed_over
}

// Visits the spans that end after one position, and start at or before another.
pub simd fn Pages.each_between<E>(self, after: Int, last_start: Int, visit: fn(Entry) fails E)
    fails E {
  _ = @each_past(after, @bases.count_through(last_start), number => {
    each_on_page(@packed, number, after, last_start, entry => visit(entry))
  })
}

// The innermost span isn't enough to look at, since spans that overlap without nesting can cover
// the same point.
pub fn Pages.tightest(self, point: Int) -> Entry? {
  var best: Entry? = none
  @each_between(point, point, entry => {
    if best is not some(other) or entry.is_tighter_than(other) { best = entry }
  })

  best
}

// Finds the last end first, and then the spans that share it.
pub simd fn Pages.before(self, position: Int) -> Entry? {
  page_count = @bases.count_through(position)
  var edge = Int.min_value(), edge_page = 0
  passed_over = @each_past(position, page_count, number => {
    end = @packed.page(number).furthest_end(position)
    if end >= edge { (edge, edge_page) = (end, number) }
  })

  // Of the spans that share the edge, the shortest are listed last. Their page is known if it was
  // read, and otherwise it's usually the position's page or the one before.
  last_page = if edge > passed_over { edge_page } else { page_count - 1 }
  edge = max(edge, passed_over)
  if edge == Int.min_value() {
    // There may be no such span. If there is, it's the shortest of those that start first.
    first = try @after(edge)
    return if first.end == edge { first } else { none }
  }

  for number in reverse max(last_page - 1, 0)..=last_page {
    page = @packed.page(number)
    rows = page.rows_where(k => page.ends[k] == edge)
    if rows != 0 {
      return @first_duplicate(number, page, 31 - rows.leading_zeros())
    }
  }

  var best: Entry? = none
  @each_between(edge - 1, edge, entry => {
    if entry.end == edge and (best is not some(other) or entry.is_tighter_than(other)) {
      best = entry
    }
  })

  best
}

// Finds the first start, and then the last row that shares it, which is the shortest.
pub simd fn Pages.after(self, position: Int) -> Entry? {
  earlier_pages = position.checked_sub(1).map(last => @bases.count_through(last)) else 0
  var edge = @bases.marks.get(earlier_pages)
  if earlier_pages > 0 {
    page = @packed.page(earlier_pages - 1)
    rows = page.rows_where(k => page.starts[k] >= position)
    if rows != 0 { edge = page.starts[rows.trailing_zeros()] }
  }

  start = try edge
  number = @bases.count_through(start) - 1
  page = @packed.page(number)
  @first_duplicate(number, page, 31 - page.rows_where(k => page.starts[k] == start).leading_zeros())
}

// Returns the earliest added of the spans that have the same start and end as a row's.
inline fn Pages.first_duplicate(self, number: Size, page: Page, row: Row) -> Entry {
  (start, end) = (page.starts[row], page.ends[row])
  var rows = page.rows_where(k => (page.starts[k] == start) & (page.ends[k] == end))
  var best = @packed.entry(page, rows.trailing_zeros())
  for earlier in reverse 0..number {
    if rows & 1 == 0 { break }
    other = @packed.page(earlier)
    rows = other.rows_where(k => (other.starts[k] == start) & (other.ends[k] == end))
    if rows != 0 { best = @packed.entry(other, rows.trailing_zeros()) }
  }

  best
}

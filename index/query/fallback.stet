// The fallback for each plain query, where quick.stet's guides don't settle it. These work for
// spans of any length and any depth of nesting, by following the tree to the pages that they need.
import ../../bits
import ../../bounds { Bounds, within }
import ../../rules { is_first_to_start, is_last_to_end, is_tightest }
import ../../sink { Sink, Tightest }
import ../../span { Entry }
import ../layout { Page, Row }
import ../page_facts { around, joined, rows_are_in_order }
import ../pages { Pages, later_pages_start_later, tables_bound_the_rows }
import ./queue { Queue }

// Visits the spans that are within bounds.
pub simd fn each_within<S: Sink, E>(
  pages: Pages,
  bounds: Bounds,
  edit sink: S,
  visit: fn(edit S, Entry) fails E,
) fails E {
  claim if succeeds { sink.took(old sink, within(pages.all(), bounds)) }

  page_count = pages.bases.count_through(bounds.last_start)
  each_on_first_pages(
    pages,
    page_count,
    bounds,
    edit sink,
    (edit inner, entry) => visit(edit inner, entry),
  )
  proof later_pages_start_later(pages, page_count, bounds)
}

// Does the same on the first few pages.
internal inline fn each_on_first_pages<S: Sink, E>(
  pages: Pages,
  page_count: Size,
  bounds: Bounds,
  edit sink: S,
  visit: fn(edit S, Entry) fails E,
) fails E {
  proved require page_count <= pages.by_page().size
  claim if succeeds {
    sink.took(old sink, within(joined(pages.by_page(), page_count), bounds))
  }

  var queue = Queue.of(pages.packed, pages.reach.walk(bounds.ends_after, page_count))
  spec first = queue.walk
  loop {
    invariant queue.walk.is_for_the_same_as(first) and queue.from <= page_count
    invariant sink.took(old sink, within(joined(pages.by_page(), queue.from), bounds))
    decreases page_count - queue.from

    spec from = queue.from
    next = queue.next()
    proof skip_clear_pages(pages, from, next else page_count, bounds)
    number = next else return

    // A page isn't read just because a long span passes over it.
    prove any entry in pages.by_page()[number] { entry.end > bounds.ends_after }

    pages.each_on_page(number, bounds, edit sink, (edit inner, entry) => visit(edit inner, entry))
  }
}

proof fn skip_clear_pages(pages: Pages, from: Int, to: Int, bounds: Bounds) {
  require 0 <= from <= to <= pages.by_page().size, pages.reach.is_clear(bounds.ends_after, from, to)

  claim within(joined(pages.by_page(), to), bounds) == within(joined(pages.by_page(), from), bounds)

  // Every span on those pages ends too soon.
  page_facts.skip_pages(pages.by_page(), from, to, bounds)
}

// The innermost span isn't enough to look at, since spans that overlap without nesting can cover
// the same point.
pub fn tightest(pages: Pages, point: Int) -> Entry? {
  claim never panics
  claim terminates
  claim is_tightest(pages.all(), point, result)

  var found = Tightest.new()
  each_within(pages, Bounds.of_point(point), edit found, (edit inner, entry) => inner.add(entry))
  found.best
}

// Whether no row ends after `edge` and by the position, and none on a page after `last_page` ends
// at it. The lowest Int stands for no edge.
spec fn is_edge(by_page: [List<Entry>], position: Int, edge: Int, last_page: Int) -> Bool {
  edge <= position
    and (edge == Int.min_value() or any n in 0..by_page.size {
      any entry in by_page[n] { entry.end == edge }
    })
    and every n in 0..by_page.size {
      every k in 0..by_page[n].size {
        by_page[n][k].end > position
          or by_page[n][k].end < edge
          or (by_page[n][k].end == edge and n <= last_page)
      }
    }
}

// Returns the last end that's at or before a position, and the last page that may have it. That's
// known if the page was read, and otherwise it's the position's page.
inline fn last_end(pages: Pages, position: Int) -> (Int, Int) {
  claim never panics
  claim terminates
  claim -1 <= result.1 < pages.by_page().size
    and is_edge(pages.by_page(), position, result.0, result.1)

  page_count = pages.bases.count_through(position)
  var queue = Queue.of(pages.packed, pages.reach.walk(position, page_count, is_exact: true))
  var edge = Int.min_value(), edge_page = -1
  spec all = pages.by_page()
  proof tables_bound_the_rows(pages)
  loop {
    invariant every n in 0..queue.from {
      every k in 0..all[n].size {
        pages.reach.ends()[n] <= position
          or all[n][k].end > position
          or all[n][k].end < edge
          or (all[n][k].end == edge and n <= edge_page)
      }
    }

    decreases page_count - queue.from

    number = queue.next() else break
    end = pages.page(number).furthest_end(position)

    if end >= edge { (edge, edge_page) = (end, number) }
  }

  passed_over = queue.walk.passed_over
  prove every n in 0..all.size {
    every k in 0..all[n].size {
      all[n][k].end > position
        or (n < page_count
          and (all[n][k].end <= passed_over
            or all[n][k].end < edge
            or (all[n][k].end == edge and n <= edge_page)))
    }
  }

  if edge > passed_over { (edge, edge_page) } else { (passed_over, page_count - 1) }
}

// Finds the last end first, and then the last row that shares it.
pub simd fn before(pages: Pages, position: Int) -> Entry? {
  claim never panics
  claim terminates
  claim is_last_to_end(pages.all(), position, result)

  (edge, last_page) = last_end(pages, position)
  spec all = pages.by_page()
  proof page_facts.joined_has_only_rows(all, all.size)

  if edge == Int.min_value() {
    // There may be no such span. If there is, it's the shortest of those that start first.
    first = try after(pages, edge)
    return if first.end == edge { first } else { none }
  }

  // Of the spans that share the edge, the shortest are listed last. If a page reaches the edge and
  // has none of them, it has a span that covers the position.
  var page_count: Size = last_page + 1
  proof tables_bound_the_rows(pages)
  loop {
    invariant page_count <= all.size and every n in page_count..all.size {
      every k in 0..all[n].size { all[n][k].end != edge }
    }

    decreases page_count

    number =
      pages.reach.last_reaching(edge - 1, page_count) else panic("some page has the last end")
    page = pages.page(number)
    ending = page.rows_where(k => page.ends[k] == edge)
    if ending != 0 {
      row = bits.highest(ending)
      proof around(all, number, row)
      prove every n in 0..all.size {
        every k in 0..all[n].size { all[n][k].end != edge or all[n][k].start <= page.starts[row] }
      }

      return first_duplicate(pages, page, row)
    }

    page_count = number
  }
}

// Returns the number of pages whose bases are before a position.
inline fn pages_before(pages: Pages, position: Int) -> Size {
  claim never panics
  claim terminates
  claim result <= pages.by_page().size
    and every n in 0..pages.by_page().size { (n < result) == (pages.bases.marks[n] < position) }

  position.checked_sub(1).map(last => pages.bases.count_through(last)) else 0
}

// Returns the first start from a position on.
inline fn first_start(pages: Pages, position: Int) -> Int? {
  spec all = pages.by_page()
  claim never panics
  claim terminates
  claim result is not some(start)
    or (start >= position and any n in 0..all.size {
      any entry in all[n] { entry.start == start }
    })

  claim every n in 0..all.size {
    every k in 0..all[n].size {
      all[n][k].start < position or (result is some(start) and start <= all[n][k].start)
    }
  }

  proof tables_bound_the_rows(pages)

  earlier_pages = pages_before(pages, position)
  if earlier_pages > 0 {
    page = pages.page(earlier_pages - 1)
    later = page.rows_where(k => page.starts[k] >= position)
    proof around(all, earlier_pages - 1, 0)
    if later != 0 {
      proof around(all, earlier_pages - 1, bits.lowest(later))
      return page.starts[bits.lowest(later)]
    }
  }

  pages.bases.marks.get(earlier_pages)
}

// Finds the first start, and then the last row that shares it, which is the shortest.
pub simd fn after(pages: Pages, position: Int) -> Entry? {
  claim never panics
  claim terminates
  claim is_first_to_start(pages.all(), position, result)

  spec all = pages.by_page()
  proof {
    tables_bound_the_rows(pages)
    page_facts.joined_has_only_rows(all, all.size)
  }

  start = try first_start(pages, position)
  number = pages.bases.count_through(start) - 1
  proof around(all, number, 0)
  prove any entry in all[number] { entry.start == start }
  page = pages.page(number)
  row = bits.highest(page.rows_where(k => page.starts[k] == start))
  proof around(all, number, row)
  prove every n in 0..all.size {
    every k in 0..all[n].size { all[n][k].start != start or all[n][k].end >= page.ends[row] }
  }

  first_duplicate(pages, page, row)
}

// Returns the earliest added of the spans that have the same start and end as a row's.
inline fn first_duplicate(pages: Pages, page: Page, row: Row) -> Entry {
  proved require page.is_from(pages.packed) and row < page.row_count
  claim never panics
  claim terminates
  claim result.start == page.starts[row]
    and result.end == page.ends[row]
    and pages.all().has(result)
  claim every entry in pages.all() {
    entry.start != result.start or entry.end != result.end or entry.id >= result.id
  }

  (start, end) = (page.starts[row], page.ends[row])
  var first = bits.lowest(page.rows_where(k => (page.starts[k] == start) & (page.ends[k] == end)))
  var high = page.number, best = pages.packed.entry(page, first)
  spec all = pages.by_page()
  proof page_facts.joined_has_only_rows(all, all.size)

  // Duplicates are side by side, so a binary search finds the first page that has one.
  var low = if first > 0 { high } else { max(pages_before(pages, start) - 1, 0) }
  proof around(all, low, 0)
  while low < high {
    invariant 0 <= low <= high < all.size and first < all[high].size and best == all[high][first]
    invariant best.start == start and best.end == end
    invariant every k in 0..first { all[high][k].start != start or all[high][k].end != end }
    invariant every n in 0..low {
      every k in 0..all[n].size { all[n][k].start != start or all[n][k].end != end }
    }

    decreases high - low

    middle = (low + high) / 2
    other = pages.page(middle)
    duplicates = other.rows_where(k => (other.starts[k] == start) & (other.ends[k] == end))
    if duplicates == 0 {
      proof around(all, middle, 0)
      proof rows_are_in_order(all, middle, 0, high, first)
      low = middle + 1
    } else {
      (high, first) = (middle, bits.lowest(duplicates))
      best = pages.packed.entry(other, first)
    }
  }

  proof around(all, high, first)
  prove every n in 0..all.size {
    every k in 0..all[n].size {
      all[n][k].start != start or all[n][k].end != end or all[n][k].id >= best.id
    }
  }

  best
}

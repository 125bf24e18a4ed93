// An index whose pages have been checked, with the tables that find them. Every plain query reads
// one.
import ../bounds { Bounds, within }
import ../damage { Damaged }
import ../reach { Reach }
import ../rules { is_in_order }
import ../sink { Sink }
import ../span { Entry }
import ./layout { Packed, Page }
import ./page_facts { are_in_order, is_furthest_end, joined, rows_are_in_order }
import ./picked { Picks, picked_are_between }
import ./ruler { Ruler }
import ./survey { is_sound, survey }

// The packed bytes, and what it takes to find the pages that a query needs.
pub type Pages { pub readonly packed: Packed, pub readonly bases: Ruler, pub readonly reach: Reach }
  claim is_sound(@packed)
  claim @bases.marks.size == @packed.by_page().size <= @reach.ends().size
  claim tables_fit(@packed.by_page(), @bases.marks, @reach.ends())

spec fn tables_fit(by_page: [List<Entry>], bases: [Int], ends: [Int]) -> Bool {
  opaque
  bases.size == by_page.size <= ends.size
    and (every n in 0..by_page.size {
      by_page[n].size > 0
        and bases[n] == by_page[n][0].start
        and is_furthest_end(by_page[n], ends[n])
    })
    and every n in by_page.size..ends.size { ends[n] == Int.min_value() }
}

pub spec fn Pages.by_page(self) -> [List<Entry>] { @packed.by_page() }

// All of the entries.
pub spec fn Pages.all(self) -> [Entry] { joined(@by_page(), @by_page().size) }

// It fails if the pages can't be read, or their rows aren't in order.
pub fn Pages.of(take packed: Packed) -> Pages fails Damaged {
  claim never panics
  claim terminates
  claim if succeeds { identical(result.packed, packed) }

  (bases, furthest_ends) = survey(packed)
  prove every j in 0..bases.size {
    every i in 0..j { bases[i] <= bases[j] }
  } by {
    rows_are_in_order(packed.by_page(), i, 0, j, 0)
  }

  (ruler, reach) = (Ruler.of(bases), Reach.of(furthest_ends))

  Pages { packed, bases: ruler, reach }
}

pub fn Pages.entries(self) -> List<Entry> {
  claim never panics
  claim terminates
  claim result == @all() and is_in_order(result)

  proof page_facts.joined_is_in_order(@by_page(), @by_page().size)
  @packed.entries()
}

pub proof fn pages_are_sound(pages: Pages) {
  claim every n in 0..pages.by_page().size { pages.packed.is_sound_page(n) }
  claim are_in_order(pages.by_page()) and pages.all().size == pages.packed.header.size
}

// What the tables say about the rows.
pub proof fn tables_bound_the_rows(pages: Pages) {
  spec by_page = pages.by_page()

  claim every n in 0..by_page.size {
    by_page[n].size > 0 and pages.bases.marks[n] == by_page[n][0].start
  }

  claim every n in 0..by_page.size { is_furthest_end(by_page[n], pages.reach.ends()[n]) }
  claim every n in by_page.size..pages.reach.ends().size {
    pages.reach.ends()[n] == Int.min_value()
  }

  claim every n in 0..by_page.size {
    every k in 0..by_page[n].size { pages.bases.marks[n] <= by_page[n][k].start }
  } by {
    if k > 0 { rows_are_in_order(by_page, n, 0, n, k) }
  }
}

pub proof fn later_pages_start_later(pages: Pages, count: Int, bounds: Bounds) {
  require ruler.is_count(pages.bases.marks, bounds.last_start, count)

  claim within(pages.all(), bounds) == within(joined(pages.by_page(), count), bounds)

  tables_bound_the_rows(pages)
  page_facts.skip_pages(pages.by_page(), count, pages.by_page().size, bounds)
}

// Visits the rows of one page that are within bounds.
internal inline fn Pages.each_on_page<S: Sink, E>(
  self,
  number: Size,
  bounds: Bounds,
  edit sink: S,
  visit: fn(edit S, Entry) fails E,
) fails E {
  proved require number < @by_page().size
  claim if succeeds { sink.took(old sink, within(@by_page()[number], bounds)) }

  page = @page(number)
  set = page.rows_where(
    k => (page.ends[k] > bounds.ends_after) & (page.starts[k] <= bounds.last_start)
  )
  spec entries = @by_page()[number]
  proof picked_are_between(entries, set, bounds.ends_after, bounds.last_start)
  var picks = Picks.of(proof_only(entries), set)
  while picks.next() is some(row) {
    invariant sink.took(old sink, picks.done)
    decreases picks.left

    visit(edit sink, @packed.entry(page, row))
  }
}

internal inline fn Pages.page(self, number: Size) -> Page {
  proved require number < @by_page().size
  claim never panics
  claim result.number == number and result.is_from(@packed)

  @packed.sound_page(number)
}

// Reads every page of a new index once, whether it was built or loaded. That finds each page's base
// and furthest end, and checks all that the queries take for granted.
import parallel
import ../bits
import ../damage { Damaged }
import ../rules { comes_before }
import ../span { Entry }
import ./layout { Packed, Page, page_rows }
import ./page_facts { are_in_order, follows_on, is_furthest_end, joined }

// A core surveys this many pages at a time.
const part_size = 1024

// Whether each page can be read, and its rows are in order, and the header has their number.
pub spec fn is_sound(packed: Packed) -> Bool {
  opaque
  (every number in 0..packed.by_page().size { packed.is_sound_page(number) })
    and are_in_order(packed.by_page())
    and joined(packed.by_page(), packed.by_page().size).size == packed.header.size
}

spec fn is_surveyed(packed: Packed, number: Int, base: Int, furthest_end: Int) -> Bool {
  opaque
  0 <= number < packed.by_page().size
    and packed.is_sound_page(number)
    and follows_on(packed.by_page(), number)
    and base == packed.by_page()[number][0].start
    and is_furthest_end(packed.by_page()[number], furthest_end)
}

// A sound part has its number of rows, and a damaged one the number of the page.
type Verdict = sound(Size) | damaged(Size)

spec fn rows_before(packed: Packed, number: Int) -> Int {
  joined(packed.by_page(), number.clamp(0, packed.by_page().size)).size
}

// Returns the pages' bases, and their furthest ends.
pub fn survey(packed: Packed) -> (List<Int>, List<Int>) fails Damaged {
  claim never panics
  claim terminates
  claim if succeeds { is_sound(packed) }
  claim if succeeds {
    result.0.size == packed.by_page().size and result.1.size == packed.by_page().size
  }

  claim if succeeds {
    every n in 0..packed.by_page().size {
      packed.by_page()[n].size > 0
        and result.0[n] == packed.by_page()[n][0].start
        and is_furthest_end(packed.by_page()[n], result.1[n])
    }
  }

  count = packed.header.page_count
  var bases = List.filled(count, 0), ends = List.filled(count, 0)
  var verdicts = List.filled(count.ceil_div(part_size), Verdict.sound(0))
  parallel.each_index(verdicts.size, part => {
    invariant every p in 0..part {
      match verdicts[p] {
        :sound(size) =>
          size == rows_before(packed, (p + 1) * part_size) - rows_before(packed, p * part_size)
        :damaged(number) => number < count
      }
    }

    invariant every n in 0..min(part * part_size, count) {
      if verdicts[n / part_size] is :sound(_) { is_surveyed(packed, n, bases[n], ends[n]) }
    }

    edit some_bases = bases.chunk_up_to(part, part_size)
    edit some_ends = ends.chunk_up_to(part, part_size)
    verdicts[part] = survey_part(packed, part * part_size, edit some_bases, edit some_ends)
  })

  var row_count = 0
  for part, verdict in verdicts {
    invariant row_count == rows_before(packed, part * part_size) and row_count <= packed.header.size

    match verdict {
      :sound(size) => row_count += size
      :damaged(number) => fail :bad_list(packed.header.page_at(number))
    }

    if row_count > packed.header.size { fail :bad_header }
  }

  if row_count < packed.header.size { fail :bad_header }
  prove every n in 0..count { is_surveyed(packed, n, bases[n], ends[n]) }
  prove every n in 0..count {
    packed.is_sound_page(n)
      and follows_on(packed.by_page(), n)
      and packed.by_page()[n].size > 0
      and bases[n] == packed.by_page()[n][0].start
      and is_furthest_end(packed.by_page()[n], ends[n])
  }

  (bases, ends)
}

simd fn survey_part(packed: Packed, first: Size, edit bases: [Int], edit ends: [Int]) -> Verdict {
  proved require bases.size == ends.size <= part_size
    and first + bases.size <= packed.header.page_count
  claim never panics
  claim terminates
  claim match result {
    :sound(size) => size == rows_before(packed, first + bases.size) - rows_before(packed, first)
      and every i in 0..bases.size { is_surveyed(packed, first + i, bases[i], ends[i]) }
    :damaged(number) => number < packed.header.page_count
  }

  var last: Entry? = none, row_count: Size = 0
  if first > 0 {
    page = checked_page(packed, first - 1) else return :damaged(first - 1)
    last = packed.entry(page, page.row_count - 1)
  }

  for i in 0..bases.size {
    invariant last == if first + i == 0 { none } else { packed.by_page()[first + i - 1].last() }
    invariant first + i == 0 or last is not none
    invariant row_count == rows_before(packed, first + i) - rows_before(packed, first)
      and row_count <= i * page_rows

    number = first + i
    packed.prefetch(number + layout.pages_ahead)
    page = checked_page(packed, number) else return :damaged(number)
    if not is_in_order(packed, page) { return :damaged(number) }
    if last is some(other) and not other.precedes(packed.entry(page, 0)) { return :damaged(number) }

    prove follows_on(packed.by_page(), number)
    (bases[i], ends[i]) = (page.starts[0], page.furthest_end(Int.max_value()))
    prove is_surveyed(packed, number, bases[i], ends[i])

    last = packed.entry(page, page.row_count - 1)
    row_count += page.row_count
  }

  :sound(row_count)
}

inline fn checked_page(packed: Packed, number: Size) -> Page? {
  proved require number < packed.header.page_count
  claim never panics
  claim if result is some(page) { page.number == number and page.is_from(packed) }

  if not packed.is_readable(number) { return none }
  page = packed.page(number)

  // A sum that has wrapped around is lower than what it was added to.
  if page.rows_where(k => page.ends[k] < page.starts[k]) != 0 { return none }
  if page.starts[0] != packed.base(number) { return none }
  proof layout.a_sound_page_has_its_rows(packed, number)
  page
}

// Whether each row precedes the next. Only duplicates need their ids to be read.
inline fn is_in_order(packed: Packed, page: Page) -> Bool {
  spec entries = packed.by_page()[page.number]
  proved require page.is_from(packed)
  claim never panics
  claim terminates
  claim result == every k in 1..entries.size { comes_before(entries[k - 1], entries[k]) }

  var earlier_starts = [0; page_rows], earlier_ends = [0; page_rows]
  for k in 1..page_rows { earlier_starts[k] = page.starts[k - 1] }
  for k in 1..page_rows { earlier_ends[k] = page.ends[k - 1] }
  var unsettled = page.rows_where(k => {
    (k > 0)
      & ((earlier_starts[k] > page.starts[k])
        | ((earlier_starts[k] == page.starts[k]) & (earlier_ends[k] <= page.ends[k])))
  })

  while unsettled != 0 {
    invariant every k in 0..page_rows {
      if has_bit32(unsettled, k) {
        0 < k < entries.size
      } else {
        not (0 < k < entries.size) or comes_before(entries[k - 1], entries[k])
      }
    }

    decreases unsettled

    row = bits.lowest(unsettled)
    if not packed.entry(page, row - 1).precedes(packed.entry(page, row)) { return false }
    unsettled = bits.without_lowest(unsettled)
  }

  true
}

// Facts about entries that are cut into pages, for proofs. `by_page[n][k]` is page n's row k.
import ../bounds { Bounds, within }
import ../rules { comes_before, is_in_order }
import ../span { Entry }

// The entries of the first few pages.
pub spec fn joined(by_page: [List<Entry>], count: Int) -> [Entry] {
  require 0 <= count <= by_page.size
  decreases count

  if count == 0 { [] } else { joined(by_page, count - 1) + by_page[count - 1] }
}

// Whether a page's rows each come before the next, and after those of the page before.
pub spec fn follows_on(by_page: [List<Entry>], number: Int) -> Bool {
  opaque

  require 0 <= number < by_page.size

  page = by_page[number]
  page.size > 0
    and (every k in 1..page.size { comes_before(page[k - 1], page[k]) })
    and (number == 0 or (by_page[number - 1].last() is some(last) and comes_before(last, page[0])))
}

pub spec fn are_in_order(by_page: [List<Entry>]) -> Bool {
  opaque
  every number in 0..by_page.size { follows_on(by_page, number) }
}

pub proof fn joined_is_in_order(by_page: [List<Entry>], count: Int) {
  require are_in_order(by_page), 0 <= count <= by_page.size
  decreases count

  claim is_in_order(joined(by_page, count))
  claim count == 0 or joined(by_page, count).last() == by_page[count - 1].last()

  if count > 0 {
    joined_is_in_order(by_page, count - 1)
    unfold follows_on(by_page, count - 1)
  }
}

pub proof fn joined_has_each_row(by_page: [List<Entry>], count: Int, number: Int, row: Int) {
  require 0 <= number < count <= by_page.size, 0 <= row < by_page[number].size
  decreases count

  claim joined(by_page, number + 1).size <= joined(by_page, count).size
  claim joined(by_page, count)[joined(by_page, number).size + row] == by_page[number][row]

  if number < count - 1 { joined_has_each_row(by_page, count - 1, number, row) }
}

pub proof fn joined_has_only_rows(by_page: [List<Entry>], count: Int) {
  require 0 <= count <= by_page.size
  decreases count

  claim every entry in joined(by_page, count) {
    any n in 0..count {
      any k in 0..by_page[n].size { by_page[n][k] == entry }
    }
  }

  if count > 0 { joined_has_only_rows(by_page, count - 1) }
}

pub proof fn rows_are_in_order(by_page: [List<Entry>], m: Int, j: Int, n: Int, k: Int) {
  require are_in_order(by_page),
    0 <= m <= n < by_page.size,
    0 <= j < by_page[m].size,
    0 <= k < by_page[n].size
  require m < n or j < k

  claim comes_before(by_page[m][j], by_page[n][k])

  joined_is_in_order(by_page, n + 1)
  if m < n { joined_has_each_row(by_page, n, m, j) }
}

// Where every other row stands, compared with this one.
pub proof fn around(by_page: [List<Entry>], number: Int, row: Int) {
  require are_in_order(by_page), 0 <= number < by_page.size, 0 <= row < by_page[number].size

  claim joined(by_page, by_page.size).has(by_page[number][row]) by {
    joined_has_each_row(by_page, by_page.size, number, row)
  }

  claim every n in 0..by_page.size {
    every k in 0..by_page[n].size {
      if n < number or (n == number and k < row) {
        comes_before(by_page[n][k], by_page[number][row])
      } else {
        (n == number and k == row) or comes_before(by_page[number][row], by_page[n][k])
      }
    }
  } by {
    if n < number or (n == number and k < row) { rows_are_in_order(by_page, n, k, number, row) }
  }
}

pub spec fn is_furthest_end(entries: [Entry], end: Int) -> Bool {
  (every entry in entries { entry.end <= end }) and any entry in entries { entry.end == end }
}

// Pages that have nothing for a query can be skipped.
pub proof fn skip_pages(by_page: [List<Entry>], from: Int, to: Int, bounds: Bounds) {
  require 0 <= from <= to <= by_page.size
  require every n in from..to {
    every entry in by_page[n] {
      entry.end <= bounds.ends_after or entry.start > bounds.last_start
    }
  }

  decreases to

  claim within(joined(by_page, to), bounds) == within(joined(by_page, from), bounds)

  if from < to { skip_pages(by_page, from, to - 1, bounds) }
}

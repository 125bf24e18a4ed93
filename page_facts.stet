// Facts about entries that are cut into pages, for proofs. `rows[n][k]` is page n's row k.
import ./bounds { Bounds, within }
import ./rules { comes_before, is_in_order }
import ./span { Entry }

// The entries of the first few pages.
pub spec fn joined(rows: [List<Entry>], count: Int) -> [Entry] {
  require 0 <= count <= rows.size
  decreases count

  if count == 0 { [] } else { joined(rows, count - 1) + rows[count - 1] }
}

// Whether a page's rows each come before the next, and after those of the page before.
pub spec fn follows_on(rows: [List<Entry>], number: Int) -> Bool {
  opaque

  require 0 <= number < rows.size

  page = rows[number]
  page.size > 0
    and (every k in 1..page.size { comes_before(page[k - 1], page[k]) })
    and (number == 0 or (rows[number - 1].last() is some(last) and comes_before(last, page[0])))
}

pub spec fn are_in_order(rows: [List<Entry>]) -> Bool {
  opaque
  every number in 0..rows.size { follows_on(rows, number) }
}

pub proof fn joined_is_in_order(rows: [List<Entry>], count: Int) {
  require are_in_order(rows), 0 <= count <= rows.size
  decreases count

  claim is_in_order(joined(rows, count))
  claim count == 0 or joined(rows, count).last() == rows[count - 1].last()

  if count > 0 {
    joined_is_in_order(rows, count - 1)
    unfold follows_on(rows, count - 1)
  }
}

pub proof fn joined_has_each_row(rows: [List<Entry>], count: Int, number: Int, row: Int) {
  require 0 <= number < count <= rows.size, 0 <= row < rows[number].size
  decreases count

  claim joined(rows, number + 1).size <= joined(rows, count).size
  claim joined(rows, count)[joined(rows, number).size + row] == rows[number][row]

  if number < count - 1 { joined_has_each_row(rows, count - 1, number, row) }
}

pub proof fn joined_has_only_rows(rows: [List<Entry>], count: Int) {
  require 0 <= count <= rows.size
  decreases count

  claim every entry in joined(rows, count) {
    any n in 0..count {
      any k in 0..rows[n].size { rows[n][k] == entry }
    }
  }

  if count > 0 { joined_has_only_rows(rows, count - 1) }
}

pub proof fn rows_are_in_order(rows: [List<Entry>], m: Int, j: Int, n: Int, k: Int) {
  require are_in_order(rows), 0 <= m <= n < rows.size, 0 <= j < rows[m].size, 0 <= k < rows[n].size
  require m < n or j < k

  claim comes_before(rows[m][j], rows[n][k])

  joined_is_in_order(rows, n + 1)
  if m < n { joined_has_each_row(rows, n, m, j) }
}

// Where every other row stands, compared with this one.
pub proof fn around(rows: [List<Entry>], number: Int, row: Int) {
  require are_in_order(rows), 0 <= number < rows.size, 0 <= row < rows[number].size

  claim joined(rows, rows.size).has(rows[number][row]) by {
    joined_has_each_row(rows, rows.size, number, row)
  }

  claim every n in 0..rows.size {
    every k in 0..rows[n].size {
      if n < number or (n == number and k < row) {
        comes_before(rows[n][k], rows[number][row])
      } else {
        (n == number and k == row) or comes_before(rows[number][row], rows[n][k])
      }
    }
  } by {
    if n < number or (n == number and k < row) { rows_are_in_order(rows, n, k, number, row) }
  }
}

pub spec fn is_furthest_end(entries: [Entry], end: Int) -> Bool {
  (every entry in entries { entry.end <= end }) and any entry in entries { entry.end == end }
}

// Pages that have nothing for a query can be skipped.
pub proof fn skip_pages(rows: [List<Entry>], from: Int, to: Int, bounds: Bounds) {
  require 0 <= from <= to <= rows.size
  require every n in from..to {
    every entry in rows[n] {
      entry.end <= bounds.ends_after or entry.start > bounds.last_start
    }
  }

  decreases to

  claim within(joined(rows, to), bounds) == within(joined(rows, from), bounds)

  if from < to { skip_pages(rows, from, to - 1, bounds) }
}

// Queries on a packed index. They use loops, since spans can be nested millions deep.
import ./layout { Packed, Rows }
import ../span { Entry }

// Visits rows in the order of `Entry.precedes`. Each list is read from the row that `enter` chooses
// to the last row that starts at or before `last_start`, along with those rows' sublists.
inline fn walk<E>(
  packed: Packed,
  last_start: Int,
  enter: fn(Rows) -> Size,
  visit: fn(Rows, Size) fails E,
) fails E {
  var rows = packed.top(), row = enter(rows)

  // A list is only put aside if it has more to visit, so many queries never allocate.
  var put_aside = List<(Rows, Size)>()
  loop {
    if not reaches(rows, row, last_start) { (rows, row) = put_aside.pop() else return }
    visit(rows, row)
    if rows.sublist(row) is some(inner) {
      if reaches(rows, row + 1, last_start) { put_aside.push((rows, row + 1)) }
      rows = inner
      row = enter(rows)
    } else {
      row += 1
    }
  }
}

inline fn reaches(rows: Rows, row: Size, last_start: Int) -> Bool {
  row < rows.count and rows.start(row) <= last_start
}

// Visits every row. A row's sublist isn't read until the visit to that row has succeeded.
pub inline fn each_row<E>(packed: Packed, visit: fn(Rows, Size) fails E) fails E {
  walk(packed, Int.max_value(), _ => 0, (rows, row) => visit(rows, row))
}

pub fn entries(packed: Packed) -> List<Entry> {
  var found = List<Entry>()
  found.reserve(packed.header.size)
  each_row(packed, (rows, row) => found.push(rows.entry(row)))
  found
}

// Visits the spans that end after one position, and start at or before another. A span that fails
// either test has nothing inside it that passes, so its sublist is never read.
inline fn each_between<E>(packed: Packed, after: Int, last_start: Int, visit: fn(Entry) fails E)
    fails E {
  walk(
    packed,
    last_start,
    rows => rows.first_ending_after(after),
    (rows, row) => { visit(rows.entry(row)) },
  )
}

pub fn each_overlapping<E>(packed: Packed, start: Int, end: Int, visit: fn(Entry) fails E) fails E {
  last_start = end.checked_sub(1) else return  // Nothing starts before the lowest Int.
  each_between(packed, start, last_start, entry => visit(entry))
}

pub fn each_covering<E>(packed: Packed, point: Int, visit: fn(Entry) fails E) fails E {
  each_between(packed, point, point, entry => visit(entry))
}

// The innermost span isn't enough to look at, since spans that overlap without nesting can cover
// the same point.
pub fn tightest(packed: Packed, point: Int) -> Entry? {
  var best: Entry? = none
  each_between(packed, point, point, entry => {
    if best is not some(other) or entry.is_tighter_than(other) { best = entry }
  })

  best
}

// The answer is the last row to end by the position, either in the top list or in the sublist of
// a span that covers the position.
pub fn before(packed: Packed, position: Int) -> Entry? {
  var best: Entry? = none
  walk(
    packed,
    position,
    rows => {
      row = rows.first_ending_after(position)

      // Of two with the same end, the one that's found later starts later, and so is shorter.
      if row > 0 and (best is not some(other) or rows.end(row - 1) >= other.end) {
        best = tightest_at_edge(rows, row - 1, :end)
      }

      row
    },
    (_, _) => {},
  )

  best
}

// The spans under a row all start before the next row does. So only one sublist of each list can
// have a better answer, and any answer that it has is better.
pub fn after(packed: Packed, position: Int) -> Entry? {
  var best: (Rows, Size)? = none, rows = packed.top()
  loop {
    row = rows.first_starting_from(position)
    if row < rows.count { best = (rows, row) }
    if row == 0 or rows.end(row - 1) < position { break }
    rows = rows.sublist(row - 1) else break
  }

  (best_rows, best_row) = try best
  tightest_at_edge(best_rows, best_row, :start)
}

type Edge = start | end

// Returns the tightest of a row's span and those under it that have the same start, or the same
// end. They form a chain through the first row of each sublist, or through the last.
inline fn tightest_at_edge(rows: Rows, row: Size, edge: Edge) -> Entry {
  var best = rows.entry(row), next = rows.sublist(row)
  while next is some(inner) {
    at = if edge is :start { 0 } else { inner.count - 1 }
    entry = inner.entry(at)
    is_on_edge = if edge is :start { entry.start == best.start } else { entry.end == best.end }
    if not is_on_edge { break }
    if entry.is_tighter_than(best) { best = entry }
    next = inner.sublist(at)
  }

  best
}

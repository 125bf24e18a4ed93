// Queries on a packed index. They use loops, since spans can be nested millions deep.
import ./layout { Packed, Rows }
import ./span { Entry }

// Visits rows in the order of `Entry.precedes`. Each list is read from the row that `enter` chooses
// to the last row that starts at or before `last_start`, along with those rows' sublists.
inline fn walk<E>(
  packed: Packed,
  last_start: Int,
  enter: fn(Rows) -> Size,
  visit: fn(Rows, Size) fails E,
) fails E {
  var rows = packed.top(), row = enter(rows)

  // A list is only put aside if it has more to visit, so many queries never allocate.
  var put_aside = List<(Rows, Size)>()
  loop {
    if not reaches(rows, row, last_start) { (rows, row) = put_aside.pop() else return }
    visit(rows, row)
    if rows.sublist(row) is some(inner) {
      if reaches(rows, row + 1, last_start) { put_aside.push((rows, row + 1)) }
      rows = inner
      row = enter(rows)
    } else {
      row += 1
    }
  }
}

inline fn reaches(rows: Rows, row: Size, last_start: Int) -> Bool {
  row < rows.count and rows.start(row) <= last_start
}

pub fn entries(packed: Packed) -> List<Entry> {
  var found = List<Entry>()
  found.reserve(packed.header.size)
  walk(packed, Int.max_value(), _ => 0, (rows, row) => found.push(rows.entry(row)))
  found
}

// Visits the spans that end after one position, and start at or before another. A span that fails
// either test has nothing inside it that passes, so its sublist is never read.
inline fn each_between<E>(packed: Packed, after: Int, last_start: Int, visit: fn(Entry) fails E)
    fails E {
  walk(
    packed,
    last_start,
    rows => rows.first_ending_after(after),
    (rows, row) => { visit(rows.entry(row)) },
  )
}

pub fn each_overlapping<E>(packed: Packed, start: Int, end: Int, visit: fn(Entry) fails E) fails E {
  last_start = end.checked_sub(1) else return  // Nothing starts before the lowest Int.
  each_between(packed, start, last_start, entry => visit(entry))
}

pub fn each_covering<E>(packed: Packed, point: Int, visit: fn(Entry) fails E) fails E {
  each_between(packed, point, point, entry => visit(entry))
}

// The innermost span isn't enough to look at, since spans that overlap without nesting can cover
// the same point.
pub fn tightest(packed: Packed, point: Int) -> Entry? {
  var best: Entry? = none
  each_between(packed, point, point, entry => {
    if best is not some(other) or entry.is_tighter_than(other) { best = entry }
  })

  best
}

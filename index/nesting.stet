// How the rows of a page nest, worked out for all of them at once. A row's parent is the last
// earlier row that encloses it, or else 0.
import ../bits
import ../span { distance }
import ./meaning { wrapped }

pub const row_bits = 5
pub const page_rows = 1 << row_bits

pub type Vector = [u16; page_rows]

internal inline fn vector_at(bytes: [u8], at: Size) -> Vector {
  proved require at + 2 * page_rows <= bytes.size
  claim never panics
  claim every k in 0..page_rows { result[k] == bytes.load_le16(at + 2 * k) }

  column = bytes[at..at + 2 * page_rows]
  var vector = [u16(0); page_rows]
  for k in 0..page_rows { vector[k] = column.load_le16(2 * k) }
  vector
}

// Whether each row's parent is an earlier one, but for row 0, which is its own.
pub spec fn are_earlier(parents: [u16]) -> Bool {
  parents.size == page_rows and every k in 0..page_rows { parents[k] < max(k, 1) }
}

// Returns each row's parent, given the rows' ends. No earlier row starts later, so only the ends
// decide which of them enclose it.
pub inline fn parents_by(ends: [Int; page_rows], base: Int) -> Vector {
  claim are_earlier(result)

  var offsets = [u16(0); page_rows], all_bits: u64 = 0
  for k in 0..page_rows { offsets[k] = u16.wrap(distance(base, ends[k])) }
  for k in 0..page_rows { all_bits |= distance(base, ends[k]) }

  // Narrow numbers are several times faster to compare.
  if all_bits <= u16.max_value() and base <= Int.max_value() - u16.max_value() {
    parents_in(offsets)
  } else {
    parents_in(ends)
  }
}

inline fn parents_in<T: Ordered + Plain>(ends: [T; page_rows]) -> Vector {
  claim are_earlier(result)

  var parents = [u16(0); page_rows]
  for row in 1..page_rows - 1 {
    end = ends[row]
    for k in 0..page_rows {
      parents[k] = if (k > row) & (ends[k] <= end) { u16(row) } else { parents[k] }
    }
  }

  parents
}

// Whether each of the first few rows starts at its offset from its parent.
pub spec fn are_offsets(offsets: [Int], starts: [Int], parents: [u16], count: Int) -> Bool {
  offsets.size == page_rows
    and starts.size == page_rows
    and are_earlier(parents)
    and count <= page_rows
    and offsets[0] == 0
    and every k in 0..count { wrapped(starts[parents[k]] + offsets[k]) == starts[k] }
}

// Returns how far each of the first few rows starts after its parent.
internal inline fn offsets_by(
  starts: [Int; page_rows],
  parents: Vector,
  count: Int,
) -> [u64; page_rows] {
  proved require are_earlier(parents) and 0 < count <= page_rows
  claim are_offsets(result, starts, parents, count)

  var offsets = [u64(0); page_rows]
  if not are_close(starts, count) {
    for k in 0..page_rows {
      offsets[k] = distance(starts[parents[k] % page_rows], starts[k])
    }

    return offsets
  }

  // A difference that fits 16 bits depends only on the low 16 of each side.
  var low = [u16(0); page_rows], above = [u16(0); page_rows]
  for k in 0..page_rows { low[k] = u16.wrap(starts[k]) }
  for k in 0..page_rows { above[k] = low[Int(parents[k] % page_rows)] }
  for k in 0..page_rows { offsets[k] = u64(low[k] -% above[k]) }

  offsets
}

// Whether the first few starts rise, by no more than 16 bits hold. They're sorted already, but
// testing that here lets the offsets be proved right whatever the sort does.
inline fn are_close(starts: [Int; page_rows], count: Int) -> Bool {
  proved require 0 < count <= page_rows
  claim if result {
    every k in 0..count {
      every j in 0..=k { 0 <= starts[k] - starts[j] <= 65_535 }
    }
  }

  var earlier = [starts[0]; page_rows]
  for k in 1..page_rows { earlier[k] = starts[k - 1] }
  if bits.among(bits.first(count), k => starts[k] < earlier[k]) != 0 { return false }
  prove every k in 1..count { starts[k - 1] <= starts[k] }

  prove every k in 0..count {
    every j in 0..=k { starts[j] <= starts[k] }
  }

  distance(starts[0], starts[count - 1]) <= u16.max_value()
}

// For each row, adds up its number and those of the rows that enclose it. Row 0's has to be 0.
//
// Each round adds what a row's parent has, and moves on to the grandparent. So it doubles the
// number of rows that are accounted for.
pub inline fn sums_to_top(numbers: Vector, parents: Vector) -> Vector {
  claim never panics
  claim every k in 0..page_rows {
    result[k] == path_sum(numbers, parents, row_bits, k) % 65_536
  }

  var sums = numbers, above = parents
  for round in 0..row_bits {
    invariant every k in 0..page_rows { above[k] % page_rows == ancestor(parents, round, k) }
    invariant every k in 0..page_rows { sums[k] == path_sum(numbers, parents, round, k) % 65_536 }

    var added = [u16(0); page_rows], next = [u16(0); page_rows]
    for k in 0..page_rows { added[k] = sums[Int(above[k] % page_rows)] }
    for k in 0..page_rows { next[k] = above[Int(above[k] % page_rows)] }
    for k in 0..page_rows { sums[k] +%= added[k] }
    above = next
  }

  sums
}

// The row that's 2^rounds steps above another.
spec fn ancestor(parents: [u16], rounds: Int, row: Int) -> Int {
  require parents.size == page_rows, 0 <= row < page_rows
  decreases rounds
  claim 0 <= result < page_rows

  if rounds <= 0 { return parents[row] % page_rows }
  ancestor(parents, rounds - 1, ancestor(parents, rounds - 1, row))
}

// The exact sum of the numbers of 2^rounds rows, from one row up. The parents can be anything.
pub spec fn path_sum(numbers: [Int], parents: [u16], rounds: Int, row: Int) -> Int {
  require numbers.size == page_rows, parents.size == page_rows, 0 <= row < page_rows
  decreases rounds

  if rounds <= 0 { return numbers[row] }
  path_sum(numbers, parents, rounds - 1, row)
    + path_sum(numbers, parents, rounds - 1, ancestor(parents, rounds - 1, row))
}

pub proof fn path_sums_are_bounded(numbers: [Int], parents: [u16], rounds: Int, row: Int) {
  require numbers.size == page_rows,
    parents.size == page_rows,
    0 <= row < page_rows,
    0 <= rounds <= row_bits
  require every k in 0..page_rows { 0 <= numbers[k] <= 2047 }
  decreases rounds

  claim 0 <= path_sum(numbers, parents, rounds, row) <= 2047 << rounds

  if rounds > 0 {
    path_sums_are_bounded(numbers, parents, rounds - 1, row)
    path_sums_are_bounded(numbers, parents, rounds - 1, ancestor(parents, rounds - 1, row))
  }
}

// This is why offsets can be added up a few bits at a time.
pub proof fn path_sums_add(
  whole: [Int],
  low: [Int],
  high: [Int],
  unit: Int,
  parents: [u16],
  rounds: Int,
  row: Int,
) {
  require whole.size == page_rows,
    low.size == page_rows,
    high.size == page_rows,
    parents.size == page_rows,
    0 <= row < page_rows
  require every k in 0..page_rows { whole[k] == low[k] + unit * high[k] }
  decreases rounds

  claim path_sum(whole, parents, rounds, row)
    == path_sum(low, parents, rounds, row) + unit * path_sum(high, parents, rounds, row)

  if rounds > 0 {
    path_sums_add(whole, low, high, unit, parents, rounds - 1, row)
    path_sums_add(whole, low, high, unit, parents, rounds - 1, ancestor(parents, rounds - 1, row))
  }
}

// This is why a narrow page's offsets can be added up in lanes that wrap.
pub proof fn path_sums_wrap(a: [Int], b: [Int], parents: [u16], rounds: Int, row: Int) {
  require a.size == page_rows, b.size == page_rows, parents.size == page_rows, 0 <= row < page_rows
  require every k in 0..page_rows { a[k].floor_mod(65_536) == b[k].floor_mod(65_536) }
  decreases rounds

  claim path_sum(a, parents, rounds, row).floor_mod(65_536)
    == path_sum(b, parents, rounds, row).floor_mod(65_536)

  if rounds > 0 {
    path_sums_wrap(a, b, parents, rounds - 1, row)
    path_sums_wrap(a, b, parents, rounds - 1, ancestor(parents, rounds - 1, row))
  }
}

proof fn offsets_lead_down(
  offsets: [Int],
  starts: [Int],
  parents: [u16],
  count: Int,
  rounds: Int,
  row: Int,
) {
  spec top = ancestor(parents, rounds, row)

  require are_offsets(offsets, starts, parents, count), 0 <= row < count, 0 <= rounds <= row_bits
  decreases rounds

  claim top <= max(row - (1 << rounds), 0)
  claim wrapped(starts[top] + path_sum(offsets, parents, rounds, row)) == starts[row]

  if rounds > 0 {
    spec halfway = ancestor(parents, rounds - 1, row)
    offsets_lead_down(offsets, starts, parents, count, rounds - 1, row)
    offsets_lead_down(offsets, starts, parents, count, rounds - 1, halfway)
  }
}

// Adding up a row's offsets gives its start back, however deeply it's nested.
pub proof fn offsets_add_up(offsets: [Int], starts: [Int], parents: [u16], count: Int, row: Int) {
  require are_offsets(offsets, starts, parents, count), 0 <= row < count

  claim wrapped(starts[0] + path_sum(offsets, parents, row_bits, row)) == starts[row]

  offsets_lead_down(offsets, starts, parents, count, row_bits, row)
}

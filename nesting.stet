// How the rows of a page nest, worked out for all of them at once. A row's parent is the last
// earlier row that encloses it, or else 0.
import ./span { distance }

pub const row_bits = 5
pub const rows = 1 << row_bits

pub type Vector = [u16; rows]

pub inline fn vector_at(bytes: [u8], at: Size) -> Vector {
  column = bytes[at..at + 2 * rows]
  var vector = [u16(0); rows]
  for k in 0..rows { vector[k] = column.load_le16(2 * k) }
  vector
}

// Returns each row's parent, given the rows' ends. No earlier row starts later, so only the ends
// decide which of them enclose it.
pub inline fn parents_by(ends: [Int; rows], base: Int) -> Vector {
  var offsets = [u16(0); rows], all_bits: u64 = 0
  for k in 0..rows { offsets[k] = u16.wrap(distance(base, ends[k])) }
  for k in 0..rows { all_bits |= distance(base, ends[k]) }

  // Narrow numbers are several times faster to compare.
  if all_bits <= u16.max_value() and base <= Int.max_value() - u16.max_value() {
    parents_in(offsets)
  } else {
    parents_in(ends)
  }
}

inline fn parents_in<T: Ordered + Plain>(ends: [T; rows]) -> Vector {
  var parents = [u16(0); rows]
  for row in 1..rows - 1 {
    end = ends[row]
    for k in 0..rows {
      parents[k] = if (k > row) & (ends[k] <= end) { u16(row) } else { parents[k] }
    }
  }

  parents
}

// Returns how far each row starts after its parent. None that's in use is further than `extent`.
pub inline fn offsets_by(starts: [Int; rows], parents: Vector, extent: u64) -> [u64; rows] {
  var offsets = [u64(0); rows]
  if extent > u16.max_value() {
    for k in 0..rows { offsets[k] = distance(starts[parents[k] % rows], starts[k]) }
    return offsets
  }

  // A difference that fits 16 bits depends only on the low 16 of each side.
  var low = [u16(0); rows], above = [u16(0); rows]
  for k in 0..rows { low[k] = u16.wrap(starts[k]) }
  for k in 0..rows { above[k] = low[Int(parents[k] % rows)] }
  for k in 0..rows { offsets[k] = u64(low[k] -% above[k]) }
  offsets
}

// For each row, adds up its number and those of the rows that enclose it. Row 0's has to be 0.
//
// Each round adds what a row's parent has, and moves on to the grandparent. So it doubles the
// number of rows that are accounted for.
pub inline fn sums_to_top(numbers: Vector, parents: Vector) -> Vector {
  var sums = numbers, above = parents
  for _ in 0..row_bits {
    var added = [u16(0); rows], next = [u16(0); rows]
    for k in 0..rows { added[k] = sums[Int(above[k] % rows)] }
    for k in 0..rows { next[k] = above[Int(above[k] % rows)] }
    for k in 0..rows { sums[k] +%= added[k] }
    above = next
  }

  sums
}

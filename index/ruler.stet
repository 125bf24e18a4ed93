// Finds where a position falls among sorted marks, usually in two small reads. A binary search of
// many marks would miss the cache at most of its steps.
//
// The marks' range is divided into cells of equal length. One table says which marks are in each
// cell, and another has 16 bits of each mark, which are compared all at once. Where those don't
// settle it, the cell gets a binary search. So unevenly spread marks are only slower.
import ../bits
import ./scale { Scale, low_bits_settle_a_cell, ticks_are_in_order }

const marks_per_cell = 20

// This many marks are compared at once.
const lanes = 32

// A few marks need no cells.
pub type Ruler { pub readonly marks: List<Int>, cells: Cells? = none }
  claim is_rising(@marks)
  claim if @cells is some(cells) { cells.fit(@marks) }

type Cells {
  scale: Scale,
  // For each cell, and for one past the last, the number of marks in earlier cells.
  firsts: List<Size>,
  // The low bits of each mark's tick, and then padding.
  ticks: List<u16>,
}

pub spec fn is_rising(marks: [Int]) -> Bool {
  every j in 0..marks.size {
    every i in 0..j { marks[i] <= marks[j] }
  }
}

// Whether just the first `count` marks are in cells before this one.
spec fn is_boundary(scale: Scale, marks: [Int], cell: Int, count: Int) -> Bool {
  0 <= count <= marks.size
    and every i in 0..marks.size { (i < count) == (scale.cell_at(marks[i]) < cell) }
}

spec fn Cells.fit(self, marks: [Int]) -> Bool {
  @firsts.size == @scale.cell_count() + 1
    and @ticks.size == marks.size + lanes
    and (every i in 0..marks.size { @ticks[i] == u16.wrap(@scale.tick(marks[i])) })
    and every cell in 0..@firsts.size { is_boundary(@scale, marks, cell, @firsts[cell]) }
}

// The marks have to be sorted, and may repeat.
internal fn Ruler.of(take marks: List<Int>) -> Ruler {
  proved require is_rising(marks)
  claim never panics
  claim result.marks == marks

  if marks.size <= marks_per_cell { return Ruler { marks } }
  scale = Scale.of(marks, marks_per_cell)
  var firsts = List<Size>.filled(scale.cell_count() + 1, 0)
  var ticks = List.filled(marks.size + lanes, u16(0))
  prove every j in 0..marks.size {
    every i in 0..j { scale.cell_at(marks[i]) <= scale.cell_at(marks[j]) }
  }

  for i, mark in marks {
    invariant every j in 0..i { j < firsts[scale.cell_at(marks[j]) + 1] }
    invariant every c in 0..firsts.size {
      firsts[c] <= i and (firsts[c] == 0 or scale.cell_at(marks[firsts[c] - 1]) < c)
    }

    tick = scale.tick(mark)
    ticks[i] = u16.wrap(tick)
    firsts[scale.cell(tick) + 1] = i + 1
  }

  spec lasts = firsts
  for cell in 1..firsts.size {
    invariant every c in cell..firsts.size { firsts[c] == lasts[c] }
    invariant every c in 0..cell { is_boundary(scale, marks, c, firsts[c]) }

    firsts[cell] = max(firsts[cell], firsts[cell - 1])
  }

  Ruler { marks, cells: Cells { scale, firsts, ticks } }
}

pub spec fn is_count(marks: [Int], position: Int, count: Int) -> Bool {
  0 <= count <= marks.size and every i in 0..marks.size { (i < count) == (marks[i] <= position) }
}

// Returns the number of marks that are at or before a position.
pub inline fn Ruler.count_through(self, position: Int) -> Size {
  claim never panics
  claim terminates
  claim is_count(@marks, position, result)

  cells = @cells else return @search(0, @marks.size, position)
  tick = cells.scale.tick(position)
  cell = cells.scale.cell(tick)
  (low, high) = (cells.firsts[cell], cells.firsts[cell + 1])
  prove is_boundary(cells.scale, @marks, cell, low)
    and is_boundary(cells.scale, @marks, cell + 1, high)

  prove every i in 0..low { @marks[i] <= position } by {
    if position < @marks[i] { ticks_are_in_order(cells.scale, position, @marks[i]) }
  }

  prove every i in high..@marks.size { @marks[i] > position } by {
    if @marks[i] <= position { ticks_are_in_order(cells.scale, @marks[i], position) }
  }

  if high - low > lanes { return @search(low, high, position) }

  ticks = cells.ticks[low..low + lanes]
  in_cell = bits.first(high - low)
  if bits.among(in_cell, k => ticks[k] == u16.wrap(tick)) != 0 {
    return @search(low, high, position)
  }

  earlier = bits.among(in_cell, k => ticks[k] < u16.wrap(tick))
  prove every k in 0..high - low { has_bit32(earlier, k) == (@marks[low + k] <= position) } by {
    if ticks[k] < u16.wrap(tick) {
      low_bits_settle_a_cell(cells.scale, @marks[low + k], position)
    } else {
      low_bits_settle_a_cell(cells.scale, position, @marks[low + k])
    }
  }

  proof bits.count_of_a_run(earlier)
  prove every i in low..high { (i - low < earlier.count_ones()) == (@marks[i] <= position) } by {
    prove has_bit32(earlier, i - low) == (@marks[i] <= position)
  }

  low + earlier.count_ones()
}

fn Ruler.search(self, low: Size, high: Size, position: Int) -> Size {
  proved require low <= high <= @marks.size
  proved require every i in 0..low { @marks[i] <= position }
  proved require every i in high..@marks.size { @marks[i] > position }
  claim never panics
  claim terminates
  claim is_count(@marks, position, result)

  low + @marks[low..high].partition_point(mark => mark <= position)
}

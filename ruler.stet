// Finds where a position falls among sorted marks, usually in two small reads. A binary search of
// many marks would miss the cache at most of its steps.
//
// The marks' range is divided into cells of equal length. One table says which marks are in each
// cell, and another has 16 bits of each mark, which are compared all at once. Where those don't
// settle it, the cell gets a binary search. So unevenly spread marks are only slower.
import masks
import ./scale { Scale }

const marks_per_cell = 20

// This many marks are compared at once.
const lanes = 32

// A few marks need no cells.
pub type Ruler { pub readonly marks: List<Int>, cells: Cells? = none }

type Cells {
  scale: Scale,
  // For each cell, and for one past the last, the number of marks in earlier cells.
  firsts: List<Size>,
  // The low bits of each mark's tick, and then padding.
  ticks: List<u16>,
}

// The marks have to be sorted, and may repeat.
pub fn Ruler.of(take marks: List<Int>) -> Ruler {
  if marks.size <= marks_per_cell { return Ruler { marks } }
  scale = Scale.of(marks, marks_per_cell)
  var firsts = List<Size>.filled(scale.cell_count() + 1, 0)
  var ticks = List.filled(marks.size + lanes, u16(0))
  for i, mark in marks {
    tick = scale.tick(mark)
    ticks[i] = u16.wrap(tick)
    firsts[scale.cell(tick) + 1] = i + 1
  }

  for cell in 1..firsts.size { firsts[cell] = max(firsts[cell], firsts[cell - 1]) }
  Ruler { marks, cells: Cells { scale, firsts, ticks } }
}

// Returns the number of marks that are at or before a position.
pub inline fn Ruler.count_through(self, position: Int) -> Size {
  cells = @cells else return @search(0, @marks.size, position)
  tick = cells.scale.tick(position)
  cell = cells.scale.cell(tick)
  (low, high) = (cells.firsts[cell], cells.firsts[cell + 1])
  if high - low > lanes { return @search(low, high, position) }

  ticks = cells.ticks[low..low + lanes]
  in_cell = u32.wrap((u64(1) << (high - low)) - 1)
  if masks.bitmask_x32(k => ticks[k] == u16.wrap(tick)) & in_cell != 0 {
    return @search(low, high, position)
  }

  low + (masks.bitmask_x32(k => ticks[k] < u16.wrap(tick)) & in_cell).count_ones()
}

fn Ruler.search(self, low: Size, high: Size, position: Int) -> Size {
  low + @marks[low..high].partition_point(mark => mark <= position)
}

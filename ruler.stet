// Finds where a position falls among sorted marks, usually in two small reads. A binary search of
// many marks would miss the cache at most of its steps.
//
// The marks' range is divided into cells of equal length. One table says which marks are in each
// cell, and another has 16 bits of each mark, which are compared all at once. Where those don't
// settle it, the cell gets a binary search. So unevenly spread marks are only slower.
import masks
import ./span { distance }

// A cell has between half this many marks and this many, if they're evenly spread.
const marks_per_cell = 20

// This many marks are compared at once.
const lanes = 32

type Shift = Int where 0 <= it < 64

// Turns positions into ticks, of which a cell has at most 65,536. The first and last ticks also
// take whatever is beyond them.
type Scale { origin: Int, tick_shift: Shift, cell_shift: Shift, last_tick: u64 }

inline fn Scale.tick(self, position: Int) -> u64 {
  min(distance(@origin, max(position, @origin)) >> @tick_shift, @last_tick)
}

inline fn Scale.cell(self, tick: u64) -> Size { Size(tick >> @cell_shift) }

// A later position never gets an earlier tick, which is why a search can compare ticks.
pub proof fn ticks_are_in_order(scale: Scale, a: Int, b: Int) {
  require a <= b

  claim scale.tick(a) <= scale.tick(b)
}

fn Scale.of(marks: [Int]) -> Scale {
  // The outermost marks are left out, since one that's far from the rest would stretch the cells.
  margin = marks.size / 512
  origin = marks[margin]
  length = distance(origin, marks[marks.size - 1 - margin])
  cell_bits = min((length / u64(marks.size / (marks_per_cell / 2) + 1)).bit_width(), 63)
  tick_shift = max(cell_bits - 16, 0)
  Scale { origin, tick_shift, cell_shift: cell_bits - tick_shift, last_tick: length >> tick_shift }
}

pub type Ruler {
  pub readonly marks: List<Int>,
  scale: Scale = Scale { origin: 0, tick_shift: 0, cell_shift: 0, last_tick: 0 },
  // For each cell, and for one past the last, the number of marks in earlier cells. A few marks
  // need no cells.
  cells: List<Size> = [],
  // The low bits of each mark's tick, and then padding.
  ticks: List<u16> = [],
}

// The marks have to be sorted, and may repeat.
pub fn Ruler.of(take marks: List<Int>) -> Ruler {
  if marks.size <= marks_per_cell { return Ruler { marks } }
  scale = Scale.of(marks)
  var cells = List<Size>.filled(scale.cell(scale.last_tick) + 2, 0)
  var ticks = List.filled(marks.size + lanes, u16(0))
  for i, mark in marks {
    tick = scale.tick(mark)
    ticks[i] = u16.wrap(tick)
    cells[scale.cell(tick) + 1] = i + 1
  }

  for cell in 1..cells.size { cells[cell] = max(cells[cell], cells[cell - 1]) }
  Ruler { marks, scale, cells, ticks }
}

// Returns the number of marks that are at or before a position.
pub inline fn Ruler.count_through(self, position: Int) -> Size {
  @count_with_hint(position, _ => {})
}

// Does the same, but first passes `hint` a number that's at most the answer, and usually close.
pub inline fn Ruler.count_with_hint(self, position: Int, hint: fn(Size)) -> Size {
  if @cells.is_empty() { return @search(0, @marks.size, position) }
  tick = @scale.tick(position)
  cell = @scale.cell(tick)
  (low, high) = (@cells[cell], @cells[cell + 1])
  hint(low)
  if high - low > lanes { return @search(low, high, position) }

  ticks = @ticks[low..low + lanes]
  in_cell = u32.wrap((u64(1) << (high - low)) - 1)
  if masks.bitmask_x32(k => ticks[k] == u16.wrap(tick)) & in_cell != 0 {
    return @search(low, high, position)
  }

  low + (masks.bitmask_x32(k => ticks[k] < u16.wrap(tick)) & in_cell).count_ones()
}

fn Ruler.search(self, low: Size, high: Size, position: Int) -> Size {
  low + @marks[low..high].partition_point(mark => mark <= position)
}

// Divides the range of some sorted marks into cells of equal length, and each cell into at most
// 65,536 ticks. The first and last ticks also take whatever is beyond them.
import ../span { distance }

type Shift = Int where 0 <= it < 64
type TickBits = Int where 0 <= it <= 16

pub type Scale { pub readonly origin: Int, tick_shift: Shift, cell_shift: TickBits, last_tick: u64 }
  claim @last_tick >> @cell_shift <= 1 << 50 and @tick_shift + @cell_shift < 64

// If the marks are evenly spread, a cell gets between half of `per_cell` and all of that many.
pub fn Scale.of(marks: [Int], per_cell: Size) -> Scale {
  require not marks.is_empty(), per_cell > 0
  claim never panics
  claim marks.has(result.origin)

  // The outermost marks are left out, since one that's far from the rest would stretch the cells.
  margin = marks.size / 512
  origin = marks[margin]
  length = distance(origin, marks[marks.size - 1 - margin])
  cell_bits = min((length / u64(2 * marks.size / per_cell + 1)).bit_width(), 63)
  tick_shift = max(cell_bits - 16, 0)
  proof cells_are_few(length, 2 * marks.size / per_cell + 1, cell_bits)
  Scale { origin, tick_shift, cell_shift: cell_bits - tick_shift, last_tick: length >> tick_shift }
}

proof fn cells_are_few(length: u64, count: Int, bits: Int) {
  require 0 < count <= 1 << 50, bits == min((length / u64(count)).bit_width(), 63)

  claim length >> bits <= count
}

pub inline fn Scale.tick(self, position: Int) -> u64 {
  min(distance(@origin, max(position, @origin)) >> @tick_shift, @last_tick)
}

// A later position never gets an earlier tick, which is why a search can compare ticks.
pub proof fn ticks_are_in_order(scale: Scale, a: Int, b: Int) {
  require a <= b

  claim scale.tick(a) <= scale.tick(b)
  claim scale.cell_at(a) <= scale.cell_at(b)
}

// Within a cell, the low 16 bits of two ticks say which of them is earlier.
pub proof fn low_bits_settle_a_cell(scale: Scale, a: Int, b: Int) {
  require scale.cell_at(a) == scale.cell_at(b), u16.wrap(scale.tick(a)) < u16.wrap(scale.tick(b))

  claim a < b

  prove scale.tick(a) < scale.tick(b) by {
    low_bits_settle(scale.tick(a), scale.tick(b), scale.cell_shift)
  }
}

proof fn low_bits_settle(a: u64, b: u64, shift: TickBits) {
  require a >> shift == b >> shift, u16.wrap(a) < u16.wrap(b)

  claim a < b by bits
}

pub spec fn Scale.cell_at(self, position: Int) -> Int {
  claim 0 <= result < @cell_count()

  @tick(position) >> @cell_shift
}

pub inline fn Scale.cell(self, tick: u64) -> Size { Size(tick >> @cell_shift) }

pub fn Scale.cell_count(self) -> Size { @cell(@last_tick) + 1 }

// Returns where a cell begins, or the highest Int if that's beyond it.
pub fn Scale.cell_start(self, cell: Size) -> Int {
  claim never panics
  claim result >= @origin

  Int.of(@origin + (i128(cell) << (@tick_shift + @cell_shift))) else Int.max_value()
}

// Returns the number that's as far from `low` to `high` as a tick is through its cell.
pub inline fn Scale.interpolate(self, tick: u64, low: u32, high: u32) -> Int {
  claim never panics
  claim 0 <= result <= u32.max_value()

  part = Int(tick & ((u64(1) << @cell_shift) - 1))
  low + ((part * (Int(high) - low)) >> @cell_shift)
}

// Guesses which page a position is on, and where that page's near spans are.
//
// A query at a random place spends most of its time waiting for memory: first for the tables that
// find its page, and then for the page. This table is small enough to stay in the cache, so the
// query can ask for the page at once. A wrong guess only costs time.
import ../../span { distance }
import ../pages { Pages }
import ../scale { Scale }
import ./guide { Guides }

const pages_per_cell = 40

// A smaller index stays in the cache anyway.
const min_pages = 256

// Pages are counted in sixteenths, and bytes in sixteens. These wrap in an index of billions of
// spans, whose guesses are then useless.
const fine = 16

// What's at the start of a cell.
data Point { page: u32, near_at: u32 }

pub data Guess { page: Size, near_at: Size }

pub type Forecast { scale: Scale, points: List<Point> }
  claim @points.size == @scale.cell_count() + 1

internal fn Forecast.of(pages: Pages, guides: Guides) -> Forecast? {
  proved require guides.pages.size == pages.by_page().size
  claim never panics
  claim terminates

  bases = pages.bases.marks
  if bases.size < min_pages { return none }
  scale = Scale.of(bases, pages_per_cell)
  points =
    List.filled_by(scale.cell_count() + 1, cell => point_at(pages, guides, scale.cell_start(cell)))
  Forecast { scale, points }
}

inline fn point_at(pages: Pages, guides: Guides, position: Int) -> Point {
  proved require guides.pages.size == pages.by_page().size
    and any base in pages.bases.marks { base <= position }
  claim never panics
  claim terminates

  bases = pages.bases.marks
  number = pages.bases.count_through(position) - 1
  length = distance(bases[number], bases.get(number + 1) else position)
  part = Int(i128(distance(bases[number], position)) * fine / (i128(length) + 1))
  prove 0 <= part <= fine
  near_at = guides.near_at(number, pages.packed.header.tags)
  Point { page: u32.wrap(number * fine + part), near_at: u32.wrap(near_at / fine) }
}

pub inline fn Forecast.guess(self, position: Int) -> Guess {
  claim never panics
  claim result.page < 1 << 28 and result.near_at < 1 << 36

  tick = @scale.tick(position)
  cell = @scale.cell(tick)
  prove cell == @scale.cell_at(position)
  (low, high) = (@points[cell], @points[cell + 1])
  Guess {
    page: @scale.interpolate(tick, low.page, high.page) / fine,
    near_at: @scale.interpolate(tick, low.near_at, high.near_at) * fine,
  }
}

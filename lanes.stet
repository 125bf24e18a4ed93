// Queries on pages that have guides. They test a page's rows, and its near spans, all at once in
// 16-bit lanes. Whatever they can't answer goes to search.stet.
import masks
import ./guide { Guide, Guides, section_pages }
import ./layout { Header, Packed, page_rows }
import ./search { Pages }
import ./span { Entry, advance, distance }

pub data Guided { pages: Pages, guides: Guides }

pub fn Guided.of(take packed: Packed) -> Guided {
  pages = Pages.of(packed)
  guides = Guides.of(pages)
  Guided { pages, guides }
}

type Vector = [u16; page_rows]

// Up to 32 spans, in order, with their ends as offsets from a page's base.
type Lanes { base: Int, ends: Vector, lengths: Vector, used: u32, tags: [u8] }

inline fn Lanes.matching(self, passes: fn(layout.Row) -> Bool) -> u32 {
  masks.bitmask_x32(k => passes(k)) & @used
}

inline fn Lanes.entry(self, header: Header, lane: layout.Row) -> Entry {
  end = @base +% Int(@ends[lane])
  header.entry(@tags, lane * header.tag_width(), end -% Int(@lengths[lane]), end)
}

inline fn Lanes.each<E>(self, header: Header, chosen: u32, visit: fn(Entry) fails E) fails E {
  var left = chosen
  while left != 0 {
    visit(@entry(header, left.trailing_zeros()))
    left &= left - 1
  }
}

inline fn vector_at(bytes: [u8], at: Size) -> Vector {
  column = bytes[at..at + 2 * page_rows]
  var vector = [u16(0); page_rows]
  for k in 0..page_rows { vector[k] = column.load_le16(2 * k) }
  vector
}

inline fn first_lanes(count: Int) -> u32 { u32.wrap((u64(1) << count) - 1) }

// Returns the rows of a narrow page.
inline fn rows_of(packed: Packed, number: Size) -> Lanes {
  at = packed.header.page_at(number)
  front = packed.bytes[at..at + layout.tags_at]
  packed.bytes.prefetch(at + layout.tags_at + 48)
  packed.bytes.prefetch(at + packed.header.page_size() - 1)
  shape = layout.Shape.of(front.load_le64(layout.shape_at))
  places = vector_at(front, layout.places_at)
  var starts = [u16(0); page_rows], parents = [u16(0); page_rows]
  for k in 0..page_rows { starts[k] = places[k] >> layout.parent_bits }
  for k in 0..page_rows { parents[k] = places[k] & (page_rows - 1) }
  if shape.offset_planes > 0 {
    plane = packed.plane(shape, 0)
    for k in 0..page_rows { starts[k] |= u16(plane[k]) <<% layout.low_offset_bits }
  }

  // Each round adds the offset of a row's parent, and moves on to the grandparent. So it doubles
  // the number of enclosing spans that are accounted for.
  for _ in 0..layout.parent_bits {
    var above = [u16(0); page_rows], grandparents = [u16(0); page_rows]
    for k in 0..page_rows { above[k] = starts[Int(parents[k] & (page_rows - 1))] }
    for k in 0..page_rows { grandparents[k] = parents[Int(parents[k] & (page_rows - 1))] }
    for k in 0..page_rows { starts[k] +%= above[k] }
    parents = grandparents
  }

  lengths = vector_at(front, layout.lengths_at)
  var ends = [u16(0); page_rows]
  for k in 0..page_rows { ends[k] = starts[k] +% lengths[k] }
  Lanes {
    base: Int.wrap(front.load_le64(0)),
    ends,
    lengths,
    used: first_lanes(shape.row_count),
    tags: packed.bytes[at + layout.tags_at..],
  }
}

inline fn Guided.near(self, number: Size, found: Guide, base: Int) -> Lanes {
  count = Int(found.near_count)
  bytes = @guides.sections[number / section_pages].near[
    Int(found.near_at) * guide.near_size(@pages.packed.header)..
  ]
  bytes.prefetch(128)
  Lanes {
    base,
    ends: vector_at(bytes, 0),
    lengths: vector_at(bytes, 2 * count),
    used: first_lanes(count),
    tags: bytes[4 * count..],
  }
}

inline fn Guided.far(self, number: Size, found: Guide) -> [Entry] {
  at = Int(found.far_at)
  @guides.sections[number / section_pages].far[at..at + found.far_count]
}

// Returns a position's offset from a base that isn't after it. No lane ends after the highest
// offset, so that stands for any later one too.
inline fn offset_from(base: Int, position: Int) -> u16 {
  u16(min(distance(base, position), u64(u16.max_value())))
}

inline fn Lanes.starting_by(self, position: Int) -> u32 {
  offset = offset_from(@base, position)
  @matching(k => @ends[k] -% @lengths[k] <= offset)
}

inline fn Lanes.ending_after(self, position: Int) -> u32 {
  offset = offset_from(@base, position)
  @matching(k => @ends[k] > offset)
}

// Returns the last page whose base is at or before a position, if it has a guide.
inline fn Guided.page_at(self, position: Int) -> (Size, Guide)? {
  number = try Size.of(@pages.bases.count_through(position) - 1)
  found = @guides.pages[number]
  if found.kind is not :guided { return none }
  (number, found)
}

// What a query has found on its first page, and the last page that it has to read.
type Found { far: [Entry], near: Lanes, rows: Lanes, number: Size, last: Size }

inline fn Guided.find(self, after: Int, last_start: Int) -> Found? {
  (number, listed) = try @page_at(min(after, last_start))
  var rows = rows_of(@pages.packed, number), near = @near(number, listed, rows.base)
  marks = @pages.bases.marks
  var last = number
  while last + 1 < marks.size and marks[last + 1] <= last_start {
    last += 1
    for line in 0..5 {
      @pages.packed.bytes.prefetch(@pages.packed.header.page_at(last) + 64 * line + 32)
    }
  }

  near.used = near.ending_after(after)
  rows.used = rows.ending_after(after) & rows.starting_by(last_start)
  Found { far: @far(number, listed), near, rows, number, last }
}

// Visits all that a query finds after the far spans.
inline fn Guided.each_found<E>(
  self,
  found: Found,
  after: Int,
  last_start: Int,
  visit: fn(Entry) fails E,
) fails E {
  header = @pages.packed.header
  found.near.each(header, found.near.used, entry => visit(entry))
  found.rows.each(header, found.rows.used, entry => visit(entry))
  for later in found.number + 1..=found.last {
    if @guides.pages[later].kind is :wide {
      search.each_on_page(@pages.packed, later, after, last_start, entry => visit(entry))
    } else {
      rows = rows_of(@pages.packed, later)
      rows.each(header, rows.starting_by(last_start), entry => visit(entry))
    }
  }
}

// Visits the spans that end after one position, and start at or before another.
pub simd fn Guided.each_between<E>(self, after: Int, last_start: Int, visit: fn(Entry) fails E)
    fails E {
  found = @find(after, last_start)
    else return @pages.each_between(after, last_start, entry => visit(entry))
  for entry in found.far { visit(entry) }
  @each_found(found, after, last_start, entry => visit(entry))
}

// Lists the same spans.
pub simd fn Guided.between(self, after: Int, last_start: Int) -> List<Entry> {
  var entries = List<Entry>()
  found = @find(after, last_start) else {
    @pages.each_between(after, last_start, entry => entries.push(entry))
    return entries
  }

  entries.reserve_exact(
    found.far.size
      + found.near.used.count_ones()
      + found.rows.used.count_ones()
      + (found.last - found.number) * page_rows
  )
  entries.extend(found.far)
  @each_found(found, after, last_start, entry => entries.push(entry))
  entries
}

inline fn lowest(a: Vector, b: Vector) -> u16 {
  var best = u16.max_value()
  for k in 0..page_rows { best = min(best, min(a[k], b[k])) }
  best
}

// Returns each chosen lane's value, and the highest value for the others.
inline fn only(chosen: u32, value: fn(layout.Row) -> u16) -> Vector {
  var vector = [u16(0); page_rows]
  for k in 0..page_rows {
    vector[k] = if chosen >> k & 1 != 0 { value(k) } else { u16.max_value() }
  }

  vector
}

pub simd fn Guided.tightest(self, point: Int) -> Entry? {
  (number, listed) = @page_at(point) else return @pages.tightest(point)
  header = @pages.packed.header
  rows = rows_of(@pages.packed, number)
  near = @near(number, listed, rows.base)
  near_found = near.ending_after(point)
  rows_found = rows.ending_after(point) & rows.starting_by(point)
  var best: Entry? = none
  if near_found | rows_found == 0 {
    for entry in @far(number, listed) {
      if best is not some(other) or entry.is_tighter_than(other) { best = entry }
    }

    return best
  }

  length = lowest(only(near_found, k => near.lengths[k]), only(rows_found, k => rows.lengths[k]))
  near.each(header, near_found & near.matching(k => near.lengths[k] == length), entry => {
    if best is not some(other) or entry.id < other.id { best = entry }
  })

  rows.each(header, rows_found & rows.matching(k => rows.lengths[k] == length), entry => {
    if best is not some(other) or entry.id < other.id { best = entry }
  })

  best
}

pub simd fn Guided.before(self, position: Int) -> Entry? {
  (number, listed) = @page_at(position) else return @pages.before(position)
  header = @pages.packed.header
  rows = rows_of(@pages.packed, number)
  near = @near(number, listed, rows.base)
  near_found = near.used & ~near.ending_after(position)
  rows_found = rows.used & ~rows.ending_after(position)
  edge = ~lowest(only(near_found, k => ~near.ends[k]), only(rows_found, k => ~rows.ends[k]))
  if edge == 0 { return @pages.before(position) }
  near_edge = near.matching(k => near.ends[k] == edge)
  rows_edge = rows.matching(k => rows.ends[k] == edge)
  length = lowest(only(near_edge, k => near.lengths[k]), only(rows_edge, k => rows.lengths[k]))
  near_best = near_edge & near.matching(k => near.lengths[k] == length)
  if near_best != 0 { return near.entry(header, near_best.trailing_zeros()) }
  rows.entry(header, (rows_edge & rows.matching(k => rows.lengths[k] == length)).trailing_zeros())
}

pub simd fn Guided.after(self, position: Int) -> Entry? {
  last = position.checked_sub(1) else return @pages.after(position)
  (number, _) = @page_at(last) else return @pages.after(position)
  rows = rows_of(@pages.packed, number)
  later = rows.used & ~rows.starting_by(last)
  if later == 0 { return @pages.after(position) }
  first = later.trailing_zeros()
  start = rows.ends[first] -% rows.lengths[first]
  sharing = rows.matching(k => rows.ends[k] -% rows.lengths[k] == start)
  if @pages.bases.marks.get(number + 1) == rows.base + Int(start) { return @pages.after(position) }
  length = rows.lengths[31 - sharing.leading_zeros()]
  rows.entry(
    @pages.packed.header,
    (sharing & rows.matching(k => rows.lengths[k] == length)).trailing_zeros(),
  )
}

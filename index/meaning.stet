// What the bytes of a page mean, in exact numbers and a row at a time. This is layout.stet's
// description of the format, for proofs. Both readers of a page are proved to agree with it.
import ../field
import ../span { Entry }
import ./layout { Shape, Tags, low_length_bits, low_offset_bits, page_rows }
import ./nesting { path_sum, row_bits }

// The Int that a sum becomes if it wraps around.
pub spec fn wrapped(number: Int) -> Int {
  claim Int.min_value() <= result <= Int.max_value()

  (number + (1 << 63)).floor_mod(1 << 64) - (1 << 63)
}

// Some of the bytes, or none if they aren't all there.
pub spec fn part(bytes: [u8], at: Int, size: Int) -> [u8] {
  if 0 <= at <= at + size <= bytes.size { bytes[at..at + size] } else { [] }
}

spec fn short_at(bytes: [u8], at: Int) -> u16 {
  if 0 <= at <= bytes.size - 2 { bytes.load_le16(at) } else { 0 }
}

spec fn word_at(bytes: [u8], at: Int) -> u64 {
  if 0 <= at <= bytes.size - 8 { bytes.load_le64(at) } else { 0 }
}

pub spec fn shape(page: [u8]) -> Shape { Shape.of(word_at(page, layout.shape_at)) }

pub spec fn id(tags: Tags, tag: [u8]) -> Int {
  claim 0 <= result < 1 << 56

  little_endian(part(tag, 0, min(tags.id_width, 7)))
}

pub spec fn label(tags: Tags, tag: [u8]) -> Int {
  wrapped(tags.lowest_label + little_endian(part(tag, tags.id_width, tags.width - tags.id_width)))
}

pub spec fn entry(tags: Tags, tag: [u8], start: Int, end: Int) -> Entry {
  opaque

  require Int.min_value() <= start <= end <= Int.max_value()
  claim result.start == start and result.end == end

  Entry { id: id(tags, tag), start, end, label: label(tags, tag) }
}

// Whether some bytes have an entry's tag at a given place.
pub spec fn is_tag_at(bytes: [u8], at: Int, format: Tags, wanted: Entry) -> Bool {
  0 <= at <= bytes.size - format.width
    and entry(format, bytes[at..at + format.width], wanted.start, wanted.end) == wanted
}

// A page's bytes, and those of its planes.
pub spec data Stored { tags: Tags, page: List<u8>, planes: List<u8> }

pub spec fn Stored.base(self) -> Int { Int.wrap(word_at(@page, 0)) }

pub spec fn Stored.shape(self) -> Shape { shape(@page) }

pub spec fn Stored.place(self, row: Int) -> u16 { short_at(@page, layout.places_at + 2 * row) }

pub spec fn Stored.parents(self) -> [u16] {
  claim result.size == page_rows

  range_list(0, page_rows).map(row => @place(row) % 32)
}

pub spec fn Stored.plane(self, plane: Int) -> [u8] {
  claim result.size == page_rows

  range_list(0, page_rows).map(row => @planes.get(plane * page_rows + row) else 0)
}

// A row's offset and its length, counting only their first few planes.
pub spec fn Stored.offset(self, planes: Int, row: Int) -> Int {
  require 0 <= row < page_rows
  decreases planes

  if planes <= 0 { return @place(row) / 32 }
  @offset(planes - 1, row) + (1 << (low_offset_bits + 8 * (planes - 1))) * @plane(planes - 1)[row]
}

pub spec fn Stored.length(self, planes: Int, row: Int) -> Int {
  require 0 <= row < page_rows
  decreases planes

  if planes <= 0 { return short_at(@page, layout.lengths_at + 2 * row) }
  @length(planes - 1, row)
    + (1 << (low_length_bits + 8 * (planes - 1))) * @plane(@shape().offset_planes + planes - 1)[row]
}

pub spec fn Stored.offsets(self, planes: Int) -> [Int] {
  claim result.size == page_rows

  range_list(0, page_rows).map(row => @offset(planes, row))
}

// A start is the base, plus the offsets of the row and of those that enclose it.
pub spec fn Stored.start_by(self, planes: Int, row: Int) -> Int {
  require 0 <= row < page_rows

  wrapped(@base() + path_sum(@offsets(planes), @parents(), row_bits, row))
}

pub spec fn Stored.end_by(self, planes: Int, row: Int) -> Int {
  require 0 <= row < page_rows

  wrapped(@start(row) + @length(planes, row))
}

pub spec fn Stored.start(self, row: Int) -> Int {
  opaque

  require 0 <= row < page_rows
  claim Int.min_value() <= result <= Int.max_value()

  @start_by(@shape().offset_planes, row)
}

pub spec fn Stored.end(self, row: Int) -> Int {
  opaque

  require 0 <= row < page_rows
  claim Int.min_value() <= result <= Int.max_value()

  @end_by(@shape().length_planes, row)
}

pub spec fn Stored.tag(self, row: Int) -> [u8] {
  part(@page, layout.tags_at + row * @tags.width, @tags.width)
}

// A row that ends before it starts is damage, and is refused before anything asks for its entry.
pub spec fn Stored.entry(self, row: Int) -> Entry {
  require 0 <= row < page_rows

  entry(@tags, @tag(row), @start(row), max(@start(row), @end(row)))
}

pub spec fn Stored.entries(self) -> [Entry] {
  range_list(0, min(@shape().row_count, page_rows)).map(row => @entry(row))
}

pub proof fn a_plane_adds_to_a_start(stored: Stored, plane: Int, row: Int) {
  require 0 <= plane, 0 <= row < page_rows

  spec unit = 1 << (low_offset_bits + 8 * plane)
  spec sum = path_sum(stored.plane(plane), stored.parents(), row_bits, row)

  claim sum % 65_536 == sum
  claim stored.start_by(plane + 1, row) == wrapped(stored.start_by(plane, row) + unit * sum)

  nesting.path_sums_are_bounded(stored.plane(plane), stored.parents(), row_bits, row)
  nesting.path_sums_add(
    stored.offsets(plane + 1),
    stored.offsets(plane),
    stored.plane(plane),
    unit,
    stored.parents(),
    row_bits,
    row,
  )
}

// Whether an entry's id and label can be written as a tag.
pub spec fn fits(tags: Tags, entry: Entry) -> Bool {
  opaque
  entry.id <= field.mask(min(tags.id_width, 7))
    and (entry.label - tags.lowest_label).floor_mod(1 << 64)
      <= field.mask(tags.width - tags.id_width)
}

pub proof fn what_was_read_fits(tags: Tags, tag: [u8], start: Int, end: Int) {
  require Int.min_value() <= start <= end <= Int.max_value()

  claim fits(tags, entry(tags, tag, start, end))
}

proof fn high_planes_leave_16_bits(stored: Stored, planes: Int, row: Int) {
  require 0 <= planes <= 7, 0 <= row < page_rows
  decreases planes

  claim stored.offset(planes, row).floor_mod(65_536)
      == stored.offset(min(planes, 1), row).floor_mod(65_536) by {
    if planes > 1 {
      high_planes_leave_16_bits(stored, planes - 1, row)
      cases planes
    }
  }

  claim stored.length(planes, row).floor_mod(65_536) == stored.length(0, row) by {
    if planes > 0 { high_planes_leave_16_bits(stored, planes - 1, row) }
  }
}

// If a row's start and end are within a lane of the base, the low 16 bits of each sum give them.
pub proof fn lanes_are_enough(stored: Stored, offsets: [u16], row: Int) {
  spec planes = stored.shape().offset_planes

  require offsets.size == page_rows, 0 <= row < page_rows
  require every k in 0..page_rows {
    offsets[k] == stored.offset(min(planes, 1), k).floor_mod(65_536)
  }

  require stored.base() <= stored.start(row) <= stored.end(row) <= stored.base() + 65_535

  claim stored.start(row)
      == stored.base() + path_sum(offsets, stored.parents(), row_bits, row).floor_mod(65_536) by {
    prove every k in 0..page_rows { offsets[k] == stored.offsets(planes)[k].floor_mod(65_536) } by {
      high_planes_leave_16_bits(stored, planes, k)
    }

    nesting.path_sums_wrap(offsets, stored.offsets(planes), stored.parents(), row_bits, row)
  }

  claim stored.end(row) == stored.start(row) + stored.length(0, row) by {
    high_planes_leave_16_bits(stored, stored.shape().length_planes, row)
    a_short_step_is_its_low_bits(
      stored.start(row),
      stored.length(stored.shape().length_planes, row),
    )
  }
}

proof fn a_short_step_is_its_low_bits(from: Int, by: Int) {
  require from <= wrapped(from + by) <= from + 65_535

  claim wrapped(from + by) == from + by.floor_mod(65_536)
}

// Whether some planes have all but the low bits of each row's number.
pub spec fn are_planes_of(planes: [u8], count: Int, numbers: [u64], low_bits: Int) -> Bool {
  opaque
  0 <= count
    and 0 <= low_bits
    and planes.size == count * page_rows
    and numbers.size == page_rows
    and (every number in numbers { number < 1 << (low_bits + 8 * count) })
    and every i in 0..count {
      every k in 0..page_rows {
        planes[i * page_rows + k] == byte_of(numbers[k], low_bits + 8 * i)
      }
    }
}

pub spec fn byte_of(number: Int, shift: Int) -> Int {
  require shift >= 0

  (number >> shift) % 256
}

proof fn a_byte_at_a_time(number: u64, low_bits: Int, i: Int) {
  spec shift = low_bits + 8 * i

  require low_bits == low_offset_bits or low_bits == low_length_bits, 0 <= i < 7

  claim number % (1 << (shift + 8)) == number % (1 << shift) + (1 << shift) * byte_of(number, shift)
}

// Whether a page's fields and planes have these parents, offsets and lengths.
pub spec fn Stored.has_columns(self, parents: [u16], offsets: [u64], lengths: [u64]) -> Bool {
  shape = @shape()
  split = shape.offset_planes * page_rows
  parents.size == page_rows
    and offsets.size == page_rows
    and lengths.size == page_rows
    and split <= @planes.size
    and are_planes_of(@planes[..split], shape.offset_planes, offsets, low_offset_bits)
    and are_planes_of(@planes[split..], shape.length_planes, lengths, low_length_bits)
    and every k in 0..page_rows {
      @place(k) % 32 == parents[k]
        and @offset(0, k) == offsets[k] % 2048
        and @length(0, k) == lengths[k] % 65_536
    }
}

proof fn planes_add_up(
  stored: Stored,
  parents: [u16],
  offsets: [u64],
  lengths: [u64],
  planes: Int,
  row: Int,
) {
  spec shape = stored.shape()

  require stored.has_columns(parents, offsets, lengths), 0 <= row < page_rows, 0 <= planes <= 7
  decreases planes

  claim if planes <= shape.offset_planes {
    stored.offset(planes, row) == offsets[row] % (1 << (low_offset_bits + 8 * planes))
  } by {
    if planes > 0 {
      planes_add_up(stored, parents, offsets, lengths, planes - 1, row)
      a_byte_at_a_time(offsets[row], low_offset_bits, planes - 1)
    }
  }

  claim if planes <= shape.length_planes {
    stored.length(planes, row) == lengths[row] % (1 << (low_length_bits + 8 * planes))
  } by {
    if planes > 0 {
      planes_add_up(stored, parents, offsets, lengths, planes - 1, row)
      a_byte_at_a_time(lengths[row], low_length_bits, planes - 1)
    }
  }
}

// A position that's split into a parent, low bits and planes is read back whole.
pub proof fn positions_come_back(
  stored: Stored,
  parents: [u16],
  offsets: [u64],
  lengths: [u64],
  starts: [Int],
  row: Int,
) {
  spec shape = stored.shape()
  spec split = shape.offset_planes * page_rows

  require stored.has_columns(parents, offsets, lengths),
    nesting.are_offsets(offsets, starts, parents, shape.row_count)
  require stored.base() == starts[0], 0 <= row < shape.row_count

  claim stored.start(row) == starts[row] and stored.end(row) == wrapped(starts[row] + lengths[row])

  unfold are_planes_of(stored.planes[..split], shape.offset_planes, offsets, low_offset_bits)
  prove every k in 0..page_rows { stored.offset(shape.offset_planes, k) == offsets[k] } by {
    planes_add_up(stored, parents, offsets, lengths, shape.offset_planes, k)
  }

  prove stored.length(shape.length_planes, row) == lengths[row] by {
    planes_add_up(stored, parents, offsets, lengths, shape.length_planes, row)
  }

  prove stored.offsets(shape.offset_planes) == offsets and stored.parents() == parents
  nesting.offsets_add_up(offsets, starts, parents, shape.row_count, row)
}

// A page, with its planes from an appendix.
pub spec fn stored(tags: Tags, page: [u8], appendix: [u8]) -> Stored {
  count = shape(page).offset_planes + shape(page).length_planes
  Stored {
    tags,
    page,
    planes: part(appendix, shape(page).first_plane * page_rows, count * page_rows),
  }
}

pub spec fn has_planes(page: [u8], appendix: [u8]) -> Bool {
  (shape(page).first_plane + shape(page).offset_planes + shape(page).length_planes) * page_rows
    <= appendix.size
}

// Where a page's planes are makes no difference to its entries.
pub proof fn planes_can_move(a: Stored, b: Stored) {
  require are_alike(a, b)

  claim a.entries() == b.entries()

  prove every k in 0..page_rows { a.place(k) == b.place(k) }
  prove every k in 0..page_rows {
    a.offset(a.shape().offset_planes, k) == b.offset(a.shape().offset_planes, k)
      and a.length(a.shape().length_planes, k) == b.length(a.shape().length_planes, k)
  }

  prove a.parents() == b.parents()
    and a.offsets(a.shape().offset_planes) == b.offsets(a.shape().offset_planes)
    and a.base() == b.base()
  prove every k in 0..page_rows { a.start(k) == b.start(k) }

  prove every k in 0..page_rows { a.end(k) == b.end(k) }

  prove every k in 0..page_rows { a.tag(k) == b.tag(k) } by { prove k * a.tags.width >= 0 }
}

pub spec fn are_alike(a: Stored, b: Stored) -> Bool {
  a.tags == b.tags
    and a.planes == b.planes
    and a.page.size == b.page.size
    and Shape { ..a.shape(), first_plane: 0 } == Shape { ..b.shape(), first_plane: 0 }
    and every i in 0..a.page.size {
      layout.shape_at <= i < layout.places_at or a.page[i] == b.page[i]
    }
}

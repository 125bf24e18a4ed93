// Sorts spans, nests them, and writes them in the format that layout.stet describes.
import parallel
import ./field { width_for }
import ./layout { Header, Packed, Shape, Tags, page_rows }
import ./meaning
import ./nesting { Vector }
import ./order { Batches, Sorted }
import ./search { Pages }
import ./span { Span, distance }

// Packs spans, and checks the result as if it had been loaded.
pub fn pages_of(spans: [Span]) -> Pages {
  Pages.of(pack(spans)) catch e { panic("a new index isn't sound: {e}") }
}

// Each batch starts a new page, so the batches can be written at the same time.
pub fn pack(spans: [Span], batch_size: Size = order.usual_batch_size) -> Packed {
  batches = Batches.of(spans, batch_size)
  header = Header {
    size: spans.size,
    page_count: batches.sizes.sum(size => size.ceil_div(page_rows)),
    tags: Tags.of(
      spans.size,
      batches.labels.low,
      width_for(distance(batches.labels.low, batches.labels.high)),
    ),
  }

  var bounds: List<Int> = [layout.header_size]
  for batch, size in batches.sizes {
    bounds.push(bounds[batch] + size.ceil_div(page_rows) * header.page_size())
  }

  var bytes = List.filled(header.appendix_at() + field.padding, u8(0))
  appendixes = parallel.map_parts(edit bytes, bounds, (batch, edit pages) => {
    write_pages(header, batches.sorted(spans, batch), edit pages)
  })

  bytes.reserve_exact(appendixes.sum(appendix => appendix.size))
  bytes.truncate(header.appendix_at())
  for batch, appendix in appendixes {
    if appendix.is_empty() { continue }
    earlier_planes = (bytes.size - header.appendix_at()) / page_rows
    move_planes(header, edit bytes[bounds[batch]..bounds[batch + 1]], earlier_planes)
    bytes.extend(appendix)
  }

  bytes.grow_by(field.padding, 0)
  header.store(edit bytes)
  Packed { header, bytes }
}

// Notes in a batch's pages that their planes come after those of earlier batches.
fn move_planes(header: Header, edit pages: [u8], earlier_planes: Size) {
  for at in layout.shape_at..pages.size by header.page_size() {
    shape = Shape.of(pages.load_le64(at))
    pages.store_le64(at, Shape { ..shape, first_plane: shape.first_plane + earlier_planes }.bits())
  }
}

// Returns the batch's part of the appendix.
simd fn write_pages(header: Header, batch: Sorted, edit pages: [u8]) -> List<u8> {
  var appendix = List<u8>()
  var starts = [0; page_rows], ends = [0; page_rows]

  // Storing a tag overwrites some of what follows it, so they're gathered here first.
  var tags = [u8(0); 16 * page_rows + 8]
  for number in 0..batch.size().ceil_div(page_rows) {
    invariant appendix.size % page_rows == 0

    first = number * page_rows
    row_count = min(batch.size() - first, page_rows)
    for row in 0..row_count {
      entry = batch.entry(first + row)
      (starts[row], ends[row]) = (entry.start, entry.end)
      header.tags.store(edit tags, row * header.tags.width, entry)
    }

    edit page = pages.chunk(number, header.page_size())
    write_positions(starts, ends, row_count, proof_only(header.tags), edit page, edit appendix)
    tags_size = row_count * header.tags.width
    page[layout.tags_at..layout.tags_at + tags_size].copy_from(tags[..tags_size])
  }

  appendix
}

// Fills in a page's positions. Its tags are left alone.
inline fn write_positions(
  starts: [Int; page_rows],
  ends: [Int; page_rows],
  row_count: layout.RowCount,
  format: ProofOnly<Tags>,
  edit page: [u8],
  edit appendix: List<u8>,
) {
  require page.size >= layout.tags_at, row_count > 0
  proved require appendix.size % page_rows == 0
  claim page[layout.tags_at..] == (old page)[layout.tags_at..]
  claim (old appendix).is_prefix_of(appendix)
    and appendix.size % page_rows == 0
    and meaning.has_planes(page, appendix)
  claim meaning.shape(page).row_count == row_count
  claim every k in 0..row_count {
    meaning.stored(format, page, appendix).start(k) == starts[k]
      and meaning.stored(format, page, appendix).end(k) == ends[k]
  }

  (parents, offsets, lengths) = columns_of(starts, ends, row_count)

  // The bits that don't fit here go in planes.
  var places = [u16(0); page_rows], low_lengths = [u16(0); page_rows]
  for k in 0..page_rows {
    places[k] = u16.wrap(offsets[k] <<% layout.parent_bits) | parents[k]
  }

  for k in 0..page_rows { low_lengths[k] = u16.wrap(lengths[k]) }
  prove every k in 0..page_rows {
    places[k] % 32 == parents[k] and places[k] / 32 == offsets[k] % 2048
  } by {
    a_place_has_both(offsets[k], parents[k])
  }

  first_plane = appendix.size / page_rows
  offset_planes = write_planes(offsets, layout.low_offset_bits, edit appendix)
  spec offset_bytes = appendix[first_plane * page_rows..]
  length_planes = write_planes(lengths, layout.low_length_bits, edit appendix)
  shape = Shape { row_count, offset_planes, length_planes, first_plane }
  write_front(starts[0], shape, places, low_lengths, edit page)

  spec written = meaning.stored(format, page, appendix)
  prove written.planes[..offset_planes * page_rows] == offset_bytes
  prove written.planes[offset_planes * page_rows..]
    == appendix[(first_plane + offset_planes) * page_rows..]
  prove written.has_columns(parents, offsets, lengths)
  prove every k in 0..row_count { written.start(k) == starts[k] and written.end(k) == ends[k] } by {
    meaning.positions_come_back(written, parents, offsets, lengths, starts, k)
  }
}

proof fn a_place_has_both(offset: u64, parent: u16) {
  spec place = u16.wrap(offset <<% layout.parent_bits) | parent

  require parent < 32

  claim place % 32 == parent and place / 32 == offset % 2048
}

// Returns the rows' parents, offsets and lengths, with zeros for the unused rows.
inline fn columns_of(
  starts: [Int; page_rows],
  ends: [Int; page_rows],
  row_count: layout.RowCount,
) -> (Vector, [u64; page_rows], [u64; page_rows]) {
  proved require row_count > 0
  claim nesting.are_offsets(result.1, starts, result.0, row_count)
  claim every k in 0..row_count { meaning.wrapped(starts[k] + result.2[k]) == ends[k] }

  all_parents = nesting.parents_by(ends, starts[0])
  all_offsets = nesting.offsets_by(starts, all_parents, row_count)
  var parents = [u16(0); page_rows], offsets = [u64(0); page_rows], lengths = [u64(0); page_rows]
  for k in 0..page_rows {
    lengths[k] = if k < row_count { distance(starts[k], ends[k]) } else { 0 }
  }

  for k in 0..page_rows {
    offsets[k] = if k < row_count { all_offsets[k] } else { 0 }
  }

  for k in 0..page_rows {
    parents[k] = if k < row_count { all_parents[k] } else { 0 }
  }

  (parents, offsets, lengths)
}

// Writes all that comes before a page's tags.
inline fn write_front(base: Int, shape: Shape, places: Vector, lengths: Vector, edit page: [u8]) {
  require page.size >= layout.tags_at
  claim page[layout.tags_at..] == (old page)[layout.tags_at..]
  claim Int.wrap(page.load_le64(0)) == base and meaning.shape(page) == shape
  claim every k in 0..page_rows {
    page.load_le16(layout.places_at + 2 * k) == places[k]
      and page.load_le16(layout.lengths_at + 2 * k) == lengths[k]
  }

  write_vector(places, layout.places_at, edit page)
  write_vector(lengths, layout.lengths_at, edit page)
  page.store_le64(0, u64.wrap(base))
  page.store_le64(layout.shape_at, shape.bits())
  proof layout.a_shape_reads_back(shape)
}

inline fn write_vector(vector: Vector, at: Size, edit bytes: [u8]) {
  require at + 2 * page_rows <= bytes.size
  claim every k in 0..page_rows { bytes.load_le16(at + 2 * k) == vector[k] }
  claim every i in 0..bytes.size { at <= i < at + 2 * page_rows or bytes[i] == (old bytes)[i] }

  for k in 0..page_rows {
    invariant every j in 0..k { bytes.load_le16(at + 2 * j) == vector[j] }
    invariant every i in 0..bytes.size {
      at <= i < at + 2 * page_rows or bytes[i] == (old bytes)[i]
    }

    bytes.store_le16(at + 2 * k, vector[k])
  }
}

// Appends all but the low bits of some numbers, and returns how many planes that took.
inline fn write_planes(numbers: [u64; page_rows], low_bits: Int, edit appendix: List<u8>) -> Int {
  proved require low_bits == layout.low_offset_bits or low_bits == layout.low_length_bits
  claim 0 <= result <= 7
    and (old appendix).is_prefix_of(appendix)
    and appendix.size == (old appendix).size + result * page_rows
  claim meaning.are_planes_of(appendix[(old appendix).size..], result, numbers, low_bits)

  var all_bits: u64 = 0
  for k in 0..page_rows {
    invariant every j in 0..k { numbers[j] <= all_bits }

    all_bits |= numbers[k]
  }

  plane_count = width_for(all_bits >> low_bits)
  prove plane_count <= 7 and all_bits < 1 << (low_bits + 8 * plane_count) by {
    cases plane_count, low_bits == layout.low_offset_bits
  }

  spec at = appendix.size
  for i in 0..plane_count {
    invariant appendix.size == at + i * page_rows and (old appendix).is_prefix_of(appendix)
    invariant every j in 0..i {
      every k in 0..page_rows {
        appendix[at + j * page_rows + k] == meaning.byte_of(numbers[k], low_bits + 8 * j)
      }
    }

    var plane = [u8(0); page_rows]
    for k in 0..page_rows { plane[k] = u8.wrap(numbers[k] >> (low_bits + 8 * i)) }
    prove every k in 0..page_rows { plane[k] == meaning.byte_of(numbers[k], low_bits + 8 * i) }
    appendix.extend(plane)
  }

  prove every j in 0..plane_count {
    every k in 0..page_rows {
      appendix[at..][j * page_rows + k] == meaning.byte_of(numbers[k], low_bits + 8 * j)
    }
  }

  proof unfold meaning.are_planes_of(appendix[at..], plane_count, numbers, low_bits)
  plane_count
}

// Sorts spans, nests them, and writes them in the format that layout.stet describes.
import parallel
import ./field { width_for }
import ./layout { Header, Packed, Shape, Tags, page_rows }
import ./nesting
import ./order { Batches, Sorted }
import ./search { Pages }
import ./span { Span, distance }

// Packs spans, and checks the result as if it had been loaded.
pub fn pages_of(spans: [Span]) -> Pages {
  Pages.of(pack(spans)) catch e { panic("a new index isn't sound: {e}") }
}

// Each batch starts a new page, so the batches can be written at the same time.
pub fn pack(spans: [Span], batch_size: Size = order.usual_batch_size) -> Packed {
  batches = Batches.of(spans, batch_size)
  header = Header {
    size: spans.size,
    page_count: batches.sizes.sum(size => size.ceil_div(page_rows)),
    tags: Tags.of(
      spans.size,
      batches.labels.low,
      width_for(distance(batches.labels.low, batches.labels.high)),
    ),
  }

  var bounds: List<Int> = [layout.header_size]
  for batch, size in batches.sizes {
    bounds.push(bounds[batch] + size.ceil_div(page_rows) * header.page_size())
  }

  var bytes = List.filled(header.appendix_at() + field.padding, u8(0))
  appendixes = parallel.map_parts(edit bytes, bounds, (batch, edit pages) => {
    write_pages(header, batches.sorted(spans, batch), edit pages)
  })

  bytes.reserve_exact(appendixes.sum(appendix => appendix.size))
  bytes.truncate(header.appendix_at())
  for batch, appendix in appendixes {
    if appendix.is_empty() { continue }
    earlier_planes = (bytes.size - header.appendix_at()) / page_rows
    move_planes(header, edit bytes[bounds[batch]..bounds[batch + 1]], earlier_planes)
    bytes.extend(appendix)
  }

  bytes.grow_by(field.padding, 0)
  header.store(edit bytes)
  Packed { header, bytes }
}

// Notes in a batch's pages that their planes come after those of earlier batches.
fn move_planes(header: Header, edit pages: [u8], earlier_planes: Size) {
  for at in layout.shape_at..pages.size by header.page_size() {
    shape = Shape.of(pages.load_le64(at))
    pages.store_le64(at, Shape { ..shape, first_plane: shape.first_plane + earlier_planes }.bits())
  }
}

// Returns the batch's part of the appendix.
simd fn write_pages(header: Header, batch: Sorted, edit pages: [u8]) -> List<u8> {
  var appendix = List<u8>()
  var starts = [0; page_rows], ends = [0; page_rows]

  // Storing a tag overwrites some of what follows it, so they're gathered here first.
  var tags = [u8(0); 16 * page_rows + 8]
  for number in 0..batch.size().ceil_div(page_rows) {
    first = number * page_rows
    row_count = min(batch.size() - first, page_rows)
    for row in 0..row_count {
      entry = batch.entry(first + row)
      (starts[row], ends[row]) = (entry.start, entry.end)
      header.tags.store(edit tags, row * header.tags.width, entry)
    }

    edit page = pages.chunk(number, header.page_size())
    write_positions(starts, ends, row_count, edit page[..layout.tags_at], edit appendix)
    tags_size = row_count * header.tags.width
    page[layout.tags_at..layout.tags_at + tags_size].copy_from(tags[..tags_size])
  }

  appendix
}

inline fn write_positions(
  starts: [Int; page_rows],
  ends: [Int; page_rows],
  row_count: layout.RowCount,
  edit front: [u8],
  edit appendix: List<u8>,
) {
  require front.size == layout.tags_at

  var parents = nesting.parents_by(ends, starts[0])
  var offsets = nesting.offsets_by(starts, parents, distance(starts[0], starts[row_count - 1]))
  var lengths = [u64(0); page_rows]
  for k in 0..page_rows {
    lengths[k] = if k < row_count { distance(starts[k], ends[k]) } else { 0 }
  }

  for k in 0..page_rows {
    offsets[k] = if k < row_count { offsets[k] } else { 0 }
  }

  for k in 0..page_rows {
    parents[k] = if k < row_count { parents[k] } else { 0 }
  }

  // The bits that don't fit here go in planes.
  for k in 0..page_rows {
    place = u16.wrap(offsets[k] <<% layout.parent_bits) | parents[k]
    front.store_le16(layout.places_at + 2 * k, place)
  }

  for k in 0..page_rows {
    front.store_le16(layout.lengths_at + 2 * k, u16.wrap(lengths[k]))
  }

  first_plane = appendix.size / page_rows
  offset_planes = write_planes(offsets, layout.low_offset_bits, edit appendix)
  length_planes = write_planes(lengths, layout.low_length_bits, edit appendix)

  front.store_le64(0, u64.wrap(starts[0]))
  shape = Shape { row_count, offset_planes, length_planes, first_plane }
  front.store_le64(layout.shape_at, shape.bits())
}

// Appends all but the low bits of some numbers, and returns how many planes that took.
inline fn write_planes(numbers: [u64; page_rows], low_bits: Int, edit appendix: List<u8>) -> Int {
  var all_bits: u64 = 0
  for k in 0..page_rows { all_bits |= numbers[k] }
  plane_count = width_for(all_bits >> low_bits)
  for i in 0..plane_count {
    var plane = [u8(0); page_rows]
    for k in 0..page_rows { plane[k] = u8.wrap(numbers[k] >> (low_bits + 8 * i)) }
    appendix.extend(plane)
  }

  plane_count
}

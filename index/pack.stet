// Sorts spans, nests them, and writes them in the format that layout.stet describes.
import parallel
import ../field { width_for }
import ../rules { is_copy_of }
import ../span { Entry, Span, distance }
import ./layout { Header, Packed, Shape, Tags, page_rows }
import ./meaning
import ./nesting { Vector }
import ./order { Batches, Sorted }
import ./page_facts
import ./pages { Pages, pages_are_sound }

// Packs spans, and checks the result as if it had been loaded. So the sort isn't trusted: the check
// finds any span that's out of order, repeated or missing.
pub fn pages_of(spans: [Span]) -> Pages {
  claim result.all().size == spans.size and every entry in result.all() { is_copy_of(entry, spans) }
  claim result.packed.header.is_stored_in(result.packed.bytes)

  pages = Pages.of(pack(spans)) catch e { panic("a new index isn't sound: {e}") }
  proof {
    pages_are_sound(pages)
    page_facts.joined_has_only_rows(pages.by_page(), pages.by_page().size)
  }

  pages
}

// Whether each row of a page reads back as one of the spans.
spec fn is_true_to(spans: [Span], tags: Tags, page: [u8], appendix: [u8]) -> Bool {
  opaque
  meaning.has_planes(page, appendix)
    and every entry in meaning.stored(tags, page, appendix).entries() { is_copy_of(entry, spans) }
}

// The same for each of a run of pages.
spec fn are_true_to(
  spans: [Span],
  header: Header,
  pages: [u8],
  count: Int,
  appendix: [u8],
) -> Bool {
  opaque
  every n in 0..count {
    is_true_to(spans, header.tags, nth_page(header, pages, n), appendix)
  }
}

spec fn nth_page(header: Header, pages: [u8], number: Int) -> [u8] {
  meaning.part(pages, number * header.page_size(), header.page_size())
}

// Whether every span's id and label fit in a tag.
spec fn all_fit(spans: [Span], tags: Tags) -> Bool {
  opaque
  every entry: Entry {
    if is_copy_of(entry, spans) { meaning.fits(tags, entry) }
  }
}

fn tags_for(spans: [Span], labels: order.Range) -> Tags {
  proved require labels.has_labels(spans)
  claim all_fit(spans, result) and result.id_width == width_for(u64(spans.size))

  label_width = width_for(distance(labels.low, labels.high))
  Tags.of(spans.size, labels.low, label_width)
}

// Each batch starts a new page, so the batches can be written at the same time.
pub fn pack(spans: [Span], batch_size: Size = order.usual_batch_size) -> Packed {
  claim result.header.size == spans.size and result.header.is_stored_in(result.bytes)
  claim every page in result.by_page() {
    every entry in page { is_copy_of(entry, spans) }
  }

  batches = Batches.of(spans, batch_size)
  firsts = first_pages(batches.sizes)
  header = Header {
    size: spans.size,
    page_count: firsts[firsts.size - 1],
    tags: tags_for(spans, batches.labels),
  }

  bounds = firsts.map(number => Int(header.page_at(number)))
  prove every k in 0..bounds.size {
    every j in 0..=k { bounds[j] <= bounds[k] }
  } by {
    prove firsts[j] * header.page_size() <= firsts[k] * header.page_size()
  }

  given: ProofOnly<List<Span>> = proof_only(spans)
  var bytes = List.filled(header.appendix_at() + field.padding, u8(0))
  appendixes = parallel.map_parts(edit bytes, bounds, (batch, edit pages) => {
    write_pages(header, batches.sorted(spans, batch), given, edit pages)
  })

  bytes.reserve_exact(appendixes.sum(appendix => appendix.size))
  bytes.truncate(header.appendix_at())
  join_appendixes(header, firsts, appendixes, given, edit bytes)
  spec joined = bytes
  bytes.grow_by(field.padding, 0)
  header.store(edit bytes)
  packed = Packed { header, bytes }
  proof packed_rows_are_true(spans, packed, joined)
  packed
}

// Returns the first page of each batch, and then the number of pages.
fn first_pages(batch_sizes: [Size]) -> List<Size> {
  claim result.size == batch_sizes.size + 1 and result[0] == 0
  claim every k in 0..result.size {
    every j in 0..=k { result[j] <= result[k] }
  }

  var firsts: List<Size> = [0]
  for batch, size in batch_sizes { firsts.push(firsts[batch] + size.ceil_div(page_rows)) }
  firsts
}

// Appends each batch's planes to the pages of them all.
fn join_appendixes(
  header: Header,
  firsts: [Size],
  appendixes: [List<u8>],
  spans: ProofOnly<List<Span>>,
  edit bytes: List<u8>,
) {
  spec size = header.page_size()
  spec end = layout.header_size + header.page_count * size
  proved require firsts.size == appendixes.size + 1
    and firsts[0] == 0
    and firsts[appendixes.size] == header.page_count
  proved require every k in 0..firsts.size {
    every j in 0..=k { firsts[j] <= firsts[k] }
  }

  proved require bytes.size == end
  proved require every batch, appendix in appendixes {
    is_batch(
      spans,
      header,
      meaning.part(
        bytes,
        layout.header_size + firsts[batch] * size,
        (firsts[batch + 1] - firsts[batch]) * size,
      ),
      appendix,
    )
  }

  claim bytes.size >= end
    and are_true_to(spans, header, bytes[layout.header_size..end], header.page_count, bytes[end..])

  for batch, appendix in appendixes {
    spec at = layout.header_size + firsts[batch] * size

    invariant are_true_to(spans, header, bytes[layout.header_size..at], firsts[batch], bytes[end..])
    invariant every i in at..end { bytes[i] == (old bytes)[i] }

    (from, to) = (header.page_at(firsts[batch]), header.page_at(firsts[batch + 1]))
    spec count = firsts[batch + 1] - firsts[batch]

    spec (done, planes) = (bytes[layout.header_size..from], bytes[end..])
    prove bytes[from..to] == meaning.part(old bytes, from, count * size)
    prove is_batch(spans, header, bytes[from..to], appendix)
    if appendix.is_empty() {
      proof the_appendix_can_grow(spans, header, bytes[from..to], count, [], planes)
    } else {
      move_planes(
        header,
        edit bytes[from..to],
        (bytes.size - header.appendix_at()) / page_rows,
        spans,
        proof_only(planes),
        proof_only(appendix),
      )
      bytes.extend(appendix)
    }

    proof the_appendix_can_grow(spans, header, done, firsts[batch], planes, planes + appendix)
    proof runs_join(spans, header, done, firsts[batch], bytes[from..to], count, planes + appendix)
  }
}

// Whether these are a batch's pages, with an appendix of their own.
spec fn is_batch(spans: [Span], header: Header, pages: [u8], appendix: [u8]) -> Bool {
  appendix.size % page_rows == 0
    and are_true_to(spans, header, pages, pages.size / header.page_size(), appendix)
}

// Notes in a batch's pages that their planes come after those of earlier batches.
fn move_planes(
  header: Header,
  edit pages: [u8],
  earlier_planes: Size,
  spans: ProofOnly<List<Span>>,
  earlier: ProofOnly<List<u8>>,
  own: ProofOnly<List<u8>>,
) {
  spec size = header.page_size()
  proved require is_batch(spans, header, pages, own) and earlier.size == earlier_planes * page_rows
  claim are_true_to(spans, header, pages, pages.size / size, earlier + own)

  for number in 0..pages.size / header.page_size() {
    invariant every i in number * size..pages.size { pages[i] == (old pages)[i] }

    spec done = pages[..number * size]
    edit page = pages.chunk(number, header.page_size())
    spec was = page
    prove was == nth_page(header, old pages, number)
    shape = Shape.of(page.load_le64(layout.shape_at))
    moved = Shape { ..shape, first_plane: shape.first_plane + earlier_planes }
    page.store_le64(layout.shape_at, moved.bits())
    spec now = page
    proof a_page_can_move(spans, header.tags, was, now, earlier, own)

    proof one_more_page(spans, header, done, number, now, earlier + own)
  }
}

// Returns the batch's part of the appendix.
simd fn write_pages(
  header: Header,
  batch: Sorted,
  spans: ProofOnly<List<Span>>,
  edit pages: [u8],
) -> List<u8> {
  spec size = header.page_size()
  require pages.size == batch.size().ceil_div(page_rows) * header.page_size()
  proved require batch.is_from(spans) and all_fit(spans, header.tags)
  claim is_batch(spans, header, pages, result)

  var appendix = List<u8>()
  var scratch = Scratch {}
  for number in 0..batch.size().ceil_div(page_rows) {
    spec (done, earlier) = (pages[..number * size], appendix)
    edit page = pages.chunk(number, header.page_size())
    write_page(
      header.tags,
      batch,
      number * page_rows,
      spans,
      edit scratch,
      edit page,
      edit appendix,
    )
    proof the_appendix_can_grow(spans, header, done, number, earlier, appendix)
  }

  appendix
}

// Where a page's rows are gathered. Storing a tag overwrites some of what follows it, so they can't
// go straight to the page.
type Scratch {
  starts: [Int; page_rows] = [0; page_rows],
  ends: [Int; page_rows] = [0; page_rows],
  tags: [u8; 16 * page_rows + 8] = [0; 16 * page_rows + 8],
}

// Writes a batch's entries from one on, or as many of them as a page holds.
inline fn write_page(
  tags: Tags,
  batch: Sorted,
  first: Size,
  spans: ProofOnly<List<Span>>,
  edit scratch: Scratch,
  edit page: [u8],
  edit appendix: List<u8>,
) {
  proved require batch.is_from(spans) and all_fit(spans, tags) and appendix.size % page_rows == 0
  claim (old appendix).is_prefix_of(appendix) and appendix.size % page_rows == 0
  claim is_true_to(spans, tags, page, appendix)

  row_count = min(batch.size() - first, page_rows)
  spec var entries: [Entry] = []
  for row in 0..row_count {
    invariant entries.size == row and every entry in entries { is_copy_of(entry, spans) }
    invariant every k in 0..row {
      scratch.starts[k] == entries[k].start and scratch.ends[k] == entries[k].end
    }

    invariant every k in 0..row {
      meaning.is_tag_at(scratch.tags, k * tags.width, tags, entries[k])
    }

    entry = batch.entry(first + row)
    (scratch.starts[row], scratch.ends[row]) = (entry.start, entry.end)
    tags.store(edit scratch.tags, row * tags.width, entry)

    spec entries = entries + [entry]
  }

  tags_size = row_count * tags.width
  page[layout.tags_at..layout.tags_at + tags_size].copy_from(scratch.tags[..tags_size])
  write_positions(
    scratch.starts,
    scratch.ends,
    row_count,
    proof_only(tags),
    edit page,
    edit appendix,
  )
  spec stored = meaning.stored(tags, page, appendix)

  prove every k in 0..row_count { stored.entry(k) == entries[k] } by {
    spec at = k * tags.width
    prove stored.tag(k) == scratch.tags[at..at + tags.width]
  }
}

proof fn the_appendix_can_grow(
  spans: [Span],
  header: Header,
  pages: [u8],
  count: Int,
  earlier: [u8],
  later: [u8],
) {
  require are_true_to(spans, header, pages, count, earlier), earlier.is_prefix_of(later)

  claim are_true_to(spans, header, pages, count, later)
}

proof fn a_page_can_move(
  spans: [Span],
  tags: Tags,
  was: [u8],
  now: [u8],
  earlier: [u8],
  own: [u8],
) {
  require is_true_to(spans, tags, was, own), was.size == now.size
  require every i in 0..was.size { layout.shape_at <= i < layout.places_at or was[i] == now[i] }
  require Shape { ..meaning.shape(was), first_plane: 0 }
    == Shape { ..meaning.shape(now), first_plane: 0 }
  require meaning.shape(now).first_plane * page_rows
    == meaning.shape(was).first_plane * page_rows + earlier.size

  claim is_true_to(spans, tags, now, earlier + own)

  meaning.planes_can_move(meaning.stored(tags, was, own), meaning.stored(tags, now, earlier + own))
}

proof fn runs_join(
  spans: [Span],
  header: Header,
  a: [u8],
  a_count: Int,
  b: [u8],
  b_count: Int,
  appendix: [u8],
) {
  spec size = header.page_size()

  require a_count >= 0, a.size == a_count * size, b_count >= 0
  require are_true_to(spans, header, a, a_count, appendix),
    are_true_to(spans, header, b, b_count, appendix)

  claim are_true_to(spans, header, a + b, a_count + b_count, appendix)

  prove every n in 0..a_count + b_count {
    is_true_to(spans, header.tags, nth_page(header, a + b, n), appendix)
  } by {
    if n >= a_count {
      prove nth_page(header, a + b, n) == nth_page(header, b, n - a_count)
    }
  }
}

proof fn one_more_page(
  spans: [Span],
  header: Header,
  pages: [u8],
  count: Int,
  page: [u8],
  appendix: [u8],
) {
  require count >= 0, pages.size == count * header.page_size(), page.size == header.page_size()
  require are_true_to(spans, header, pages, count, appendix),
    is_true_to(spans, header.tags, page, appendix)

  claim are_true_to(spans, header, pages + page, count + 1, appendix)

  // The new page is a run of one.
  runs_join(spans, header, pages, count, page, 1, appendix)
}

// `joined` is the index's bytes before it got its header and its padding.
proof fn packed_rows_are_true(spans: [Span], packed: Packed, joined: [u8]) {
  spec header = packed.header
  spec size = header.page_size()
  spec end = layout.header_size + header.page_count * size

  require end <= joined.size <= packed.bytes.size,
    every i in layout.header_size..joined.size { packed.bytes[i] == joined[i] }
  require are_true_to(
    spans,
    header,
    joined[layout.header_size..end],
    header.page_count,
    joined[end..],
  )

  claim every page in packed.by_page() {
    every entry in page { is_copy_of(entry, spans) }
  }

  unfold are_true_to(
    spans,
    header,
    joined[layout.header_size..end],
    header.page_count,
    joined[end..],
  )
}

// Fills in a page's positions. Its tags are left alone.
inline fn write_positions(
  starts: [Int; page_rows],
  ends: [Int; page_rows],
  row_count: layout.RowCount,
  format: ProofOnly<Tags>,
  edit page: [u8],
  edit appendix: List<u8>,
) {
  require page.size >= layout.tags_at, row_count > 0
  proved require appendix.size % page_rows == 0
  claim page[layout.tags_at..] == (old page)[layout.tags_at..]
  claim (old appendix).is_prefix_of(appendix)
    and appendix.size % page_rows == 0
    and meaning.has_planes(page, appendix)
  claim meaning.shape(page).row_count == row_count
  claim every k in 0..row_count {
    meaning.stored(format, page, appendix).start(k) == starts[k]
      and meaning.stored(format, page, appendix).end(k) == ends[k]
  }

  (parents, offsets, lengths) = columns_of(starts, ends, row_count)

  // The bits that don't fit here go in planes.
  var places = [u16(0); page_rows], low_lengths = [u16(0); page_rows]
  for k in 0..page_rows {
    places[k] = u16.wrap(offsets[k] <<% layout.parent_bits) | parents[k]
  }

  for k in 0..page_rows { low_lengths[k] = u16.wrap(lengths[k]) }
  prove every k in 0..page_rows {
    places[k] % 32 == parents[k] and places[k] / 32 == offsets[k] % 2048
  } by {
    a_place_has_both(offsets[k], parents[k])
  }

  first_plane = appendix.size / page_rows
  offset_planes = write_planes(offsets, layout.low_offset_bits, edit appendix)
  spec offset_bytes = appendix[first_plane * page_rows..]
  length_planes = write_planes(lengths, layout.low_length_bits, edit appendix)
  shape = Shape { row_count, offset_planes, length_planes, first_plane }
  write_front(starts[0], shape, places, low_lengths, edit page)

  spec written = meaning.stored(format, page, appendix)
  prove written.planes[..offset_planes * page_rows] == offset_bytes
  prove written.planes[offset_planes * page_rows..]
    == appendix[(first_plane + offset_planes) * page_rows..]
  prove written.has_columns(parents, offsets, lengths)
  prove every k in 0..row_count { written.start(k) == starts[k] and written.end(k) == ends[k] } by {
    meaning.positions_come_back(written, parents, offsets, lengths, starts, k)
  }
}

proof fn a_place_has_both(offset: u64, parent: u16) {
  spec place = u16.wrap(offset <<% layout.parent_bits) | parent

  require parent < 32

  claim place % 32 == parent and place / 32 == offset % 2048
}

// Returns the rows' parents, offsets and lengths, with zeros for the unused rows.
inline fn columns_of(
  starts: [Int; page_rows],
  ends: [Int; page_rows],
  row_count: layout.RowCount,
) -> (Vector, [u64; page_rows], [u64; page_rows]) {
  proved require row_count > 0
  claim nesting.are_offsets(result.1, starts, result.0, row_count)
  claim every k in 0..row_count { meaning.wrapped(starts[k] + result.2[k]) == ends[k] }

  all_parents = nesting.parents_by(ends, starts[0])
  all_offsets = nesting.offsets_by(starts, all_parents, row_count)
  var parents = [u16(0); page_rows], offsets = [u64(0); page_rows], lengths = [u64(0); page_rows]
  for k in 0..page_rows {
    lengths[k] = if k < row_count { distance(starts[k], ends[k]) } else { 0 }
  }

  for k in 0..page_rows {
    offsets[k] = if k < row_count { all_offsets[k] } else { 0 }
  }

  for k in 0..page_rows {
    parents[k] = if k < row_count { all_parents[k] } else { 0 }
  }

  (parents, offsets, lengths)
}

// Writes all that comes before a page's tags.
inline fn write_front(base: Int, shape: Shape, places: Vector, lengths: Vector, edit page: [u8]) {
  require page.size >= layout.tags_at
  claim page[layout.tags_at..] == (old page)[layout.tags_at..]
  claim Int.wrap(page.load_le64(0)) == base and meaning.shape(page) == shape
  claim every k in 0..page_rows {
    page.load_le16(layout.places_at + 2 * k) == places[k]
      and page.load_le16(layout.lengths_at + 2 * k) == lengths[k]
  }

  write_vector(places, layout.places_at, edit page)
  write_vector(lengths, layout.lengths_at, edit page)
  page.store_le64(0, u64.wrap(base))
  page.store_le64(layout.shape_at, shape.bits())
}

inline fn write_vector(vector: Vector, at: Size, edit bytes: [u8]) {
  require at + 2 * page_rows <= bytes.size
  claim every k in 0..page_rows { bytes.load_le16(at + 2 * k) == vector[k] }
  claim every i in 0..bytes.size { at <= i < at + 2 * page_rows or bytes[i] == (old bytes)[i] }

  for k in 0..page_rows { bytes.store_le16(at + 2 * k, vector[k]) }
}

// Appends all but the low bits of some numbers, and returns how many planes that took.
inline fn write_planes(numbers: [u64; page_rows], low_bits: Int, edit appendix: List<u8>) -> Int {
  proved require low_bits == layout.low_offset_bits or low_bits == layout.low_length_bits
  claim 0 <= result <= 7
    and (old appendix).is_prefix_of(appendix)
    and appendix.size == (old appendix).size + result * page_rows
  claim meaning.are_planes_of(appendix[(old appendix).size..], result, numbers, low_bits)

  var all_bits: u64 = 0
  for k in 0..page_rows {
    invariant every j in 0..k { numbers[j] <= all_bits }

    all_bits |= numbers[k]
  }

  plane_count = width_for(all_bits >> low_bits)
  prove plane_count <= 7 and all_bits < 1 << (low_bits + 8 * plane_count)

  spec at = appendix.size
  for i in 0..plane_count {
    invariant appendix.size == at + i * page_rows and (old appendix).is_prefix_of(appendix)
    invariant every j in 0..i {
      every k in 0..page_rows {
        appendix[at + j * page_rows + k] == meaning.byte_of(numbers[k], low_bits + 8 * j)
      }
    }

    var plane = [u8(0); page_rows]
    for k in 0..page_rows { plane[k] = u8.wrap(numbers[k] >> (low_bits + 8 * i)) }
    appendix.extend(plane)
  }

  plane_count
}

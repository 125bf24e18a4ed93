// Writes spans as the first release did, for the tests of its reader.
import ./directory
import ../field { width_for }
import ./layout { Header, Packed, header_size, long_list }
import ../tests/plain
import ../span { Entry, Span, distance }

pub fn bytes_of(spans: [Span]) -> List<u8> {
  var packed = Packed { header: header_for(spans), bytes: List.filled(header_size, u8(0)) }
  var waiting = Waiting { entries: plain.entries(spans), sublists: [] }

  // This has the rows of the latest span and of those that enclose it, outermost first.
  var open = List<Size>()
  for next in 0..spans.size {
    entry = waiting.entries[next]

    // No open span starts later than this one, so only the ends decide which of them enclose it.
    while open.last() is some(last) and waiting.entries[last].end < entry.end {
      waiting.close(last, edit packed)
      open.pop()
    }

    open.push(waiting.size())
    waiting.push(entry)
  }

  for last in reverse open { waiting.close(last, edit packed) }

  packed.header.top = waiting.write_from(0, packed.header.start, packed.header.end, edit packed)
  packed.bytes.grow_by(field.padding, 0)
  packed.header.store(edit packed.bytes)
  packed.bytes
}

// Fills in the header of an index that's otherwise finished.
fn Header.store(self, edit bytes: [u8]) {
  bytes[..layout.magic.size].copy_from(layout.magic)
  bytes[layout.magic.size] = layout.version
  for i, number in [bytes.size, @size, @start, @end, @lowest_label, @top] {
    bytes.store_le64(8 + 8 * i, u64.wrap(number))
  }

  bytes[header_size - 1] = u8(@label_width)
}

// A stack of the rows whose lists haven't been written yet. To save memory, it grows over the
// sorted entries that have already been read. A row's sublist is 0 if it has none so far.
type Waiting { entries: List<Entry>, sublists: List<Size> }

inline fn Waiting.size(self) -> Size { @sublists.size }

inline fn Waiting.push(edit self, entry: Entry) {
  @entries[@size()] = entry
  @sublists.push(0)
}

// Writes the rows above a span's own, if there are any, as its sublist.
inline fn Waiting.close(edit self, row: Size, edit packed: Packed) {
  if row + 1 == @size() { return }
  @sublists[row] = @write_from(row + 1, @entries[row].start, @entries[row].end, edit packed)
  @sublists.truncate(row + 1)
}

// Appends the rows from this one up as a list that's enclosed by a range, and returns where it is.
fn Waiting.write_from(self, row: Size, start: Int, end: Int, edit packed: Packed) -> Size {
  entries = @entries[row..@size()]
  sublists = @sublists[row..]
  header = packed.header
  edit bytes = packed.bytes
  at = bytes.size
  bytes.push(0)
  offset_width = width_for(distance(start, end))
  if entries.size >= long_list {
    field.put(edit bytes, u64(entries.size), header.id_width)
    directory.write(edit bytes, entries.size, offset_width, i => distance(start, entries[i].end))
  }

  // Sublists were written in order, so the first of them has the longest link.
  first = bytes.size
  link_width = width_for(link(sublists.first_where(sublist => sublist != 0) else 0, first))
  bytes[at] = u8(link_width * 16 + min(entries.size, long_list))

  for i, entry in entries {
    field.put(edit bytes, distance(start, entry.end), offset_width)
    field.put(edit bytes, distance(start, entry.start), offset_width)
    field.put(edit bytes, link(sublists[i], first), link_width)
    field.put(edit bytes, u64(entry.id), header.id_width)
    field.put(edit bytes, distance(header.lowest_label, entry.label), header.label_width)
  }

  at
}

fn link(sublist: Size, first_row: Size) -> u64 {
  if sublist == 0 { 0 } else { u64(first_row - sublist) }
}

// Returns the header, apart from where the top list is.
fn header_for(spans: [Span]) -> Header {
  first = spans.first() else Span { start: 0, end: 0 }
  var start = first.start, end = first.end, lowest_label = first.label, highest_label = first.label
  for span in spans {
    start = min(start, span.start)
    end = max(end, span.end)
    lowest_label = min(lowest_label, span.label)
    highest_label = max(highest_label, span.label)
  }

  Header {
    size: spans.size,
    start,
    end,
    lowest_label,
    top: 0,
    id_width: width_for(u64(spans.size)),
    label_width: width_for(distance(lowest_label, highest_label)),
  }
}

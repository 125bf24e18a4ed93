// Sorts spans, nests them, and writes them in the format that layout.stet describes.
import ./directory
import ./field { width_for }
import ./layout { Header, Packed, header_size, long_list }
import ./span { Entry, Span, distance }

// A span whose own list hasn't been written yet. `sublist` is where its sublist is, or 0 if it has
// none so far.
data Row { entry: Entry, sublist: Size }

pub fn pack(spans: [Span]) -> Packed {
  var packed = Packed { header: header_for(spans), bytes: List.filled(header_size, u8(0)) }

  // `open` has the positions in `waiting` of the latest span and of those that enclose it,
  // outermost first. The rows after an open span's row are inside that span.
  var waiting = List<Row>(), open = List<Size>()
  for entry in sorted_entries(spans) {
    // No open span starts later than this one, so only the ends decide which of them enclose it.
    while open.last() is some(last) and waiting[last].entry.end < entry.end {
      close(edit packed, edit waiting, last)
      open.pop()
    }

    open.push(waiting.size)
    waiting.push(Row { entry, sublist: 0 })
  }

  for last in reverse open { close(edit packed, edit waiting, last) }

  packed.header.top = write_list(edit packed, waiting, packed.header.start, packed.header.end)
  packed.bytes.grow_by(field.padding, 0)
  packed.header.store(edit packed.bytes)
  packed
}

// Returns the header, apart from where the top list is.
fn header_for(spans: [Span]) -> Header {
  first = spans.first() else Span { start: 0, end: 0 }
  var start = first.start, end = first.end, lowest_label = first.label, highest_label = first.label
  for span in spans {
    start = min(start, span.start)
    end = max(end, span.end)
    lowest_label = min(lowest_label, span.label)
    highest_label = max(highest_label, span.label)
  }

  Header {
    size: spans.size,
    start,
    end,
    lowest_label,
    top: 0,
    id_width: width_for(u64(spans.size)),
    label_width: width_for(distance(lowest_label, highest_label)),
  }
}

fn sorted_entries(spans: [Span]) -> List<Entry> {
  var entries = List.filled_by(spans.size, id => {
    Entry { id, start: spans[id].start, end: spans[id].end, label: spans[id].label }
  })

  entries.sort_with((a, b) => a.precedes(b))
  entries
}

// Writes the rows after a span's own, if there are any, as its sublist.
inline fn close(edit packed: Packed, edit waiting: List<Row>, at: Size) {
  if at + 1 == waiting.size { return }
  outer = waiting[at].entry
  waiting[at].sublist = write_list(edit packed, waiting[at + 1..], outer.start, outer.end)
  waiting.truncate(at + 1)
}

// Appends a list that's enclosed by the given range, and returns where it is.
fn write_list(edit packed: Packed, rows: [Row], start: Int, end: Int) -> Size {
  header = packed.header
  edit bytes = packed.bytes
  at = bytes.size
  bytes.push(0)
  offset_width = width_for(distance(start, end))
  if rows.size >= long_list {
    field.put(edit bytes, u64(rows.size), header.id_width)
    directory.write(edit bytes, rows.size, offset_width, i => distance(start, rows[i].entry.end))
  }

  // Sublists were written in order, so the first of them has the longest link.
  first = bytes.size
  link_width = width_for(link(rows.first_where(row => row.sublist != 0)?.sublist else 0, first))
  bytes[at] = u8(link_width * 16 + min(rows.size, long_list))

  for row in rows {
    field.put(edit bytes, distance(start, row.entry.end), offset_width)
    field.put(edit bytes, distance(start, row.entry.start), offset_width)
    field.put(edit bytes, link(row.sublist, first), link_width)
    field.put(edit bytes, u64(row.entry.id), header.id_width)
    field.put(edit bytes, distance(header.lowest_label, row.entry.label), header.label_width)
  }

  at
}

fn link(sublist: Size, first_row: Size) -> u64 {
  if sublist == 0 { 0 } else { u64(first_row - sublist) }
}

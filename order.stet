// Sorts spans into the order of `Entry.precedes`.
import sorted/numbers
import ./span { Entry, Span, distance }

// How many spans ahead of their use to ask for them from memory.
const lookahead = 16

// Sorts 64-bit keys, which is much faster than sorting whole entries. A key is as many of a start's
// top bits as fit, and then the id.
pub fn sorted_entries(spans: [Span]) -> List<Entry> {
  var lowest = Int.max_value(), highest = Int.min_value()
  for span in spans {
    (lowest, highest) = (min(lowest, span.start), max(highest, span.start))
  }

  id_bits = u64(spans.size).bit_width()
  id_mask = (u64(1) << id_bits) - 1
  dropped_bits = max(distance(lowest, highest).bit_width() + id_bits - 64, 0)
  var keys = List.filled_by(spans.size, id => {
    ((distance(lowest, spans[id].start) >> dropped_bits) << id_bits) | u64(id)
  })

  if not keys.is_sorted() { numbers.sort_u64s(edit keys) }

  var entries = List.filled_by(spans.size, i => {
    if keys.get(i + lookahead) is some(key) { spans.prefetch(Int(key & id_mask)) }
    id = Size(keys[i] & id_mask)
    Entry { id, start: spans[id].start, end: spans[id].end, label: spans[id].label }
  })

  // Entries whose keys couldn't tell their starts apart are now side by side.
  var from = 0
  for to in 1..=keys.size {
    if to < keys.size and keys[to] >> id_bits == keys[from] >> id_bits { continue }
    if to - from > 1 { entries[from..to].sort_with((a, b) => a.precedes(b)) }
    from = to
  }

  entries
}

// The rules of NOTES.md and README.md, as the claims state them. Each checks every entry, and calls
// none of the package's code.
import ./span { Entry, LabelCount, Neighbor, Span }

// The order that entries are listed in: by start, then longest first, then by id.
pub spec fn comes_before(a: Entry, b: Entry) -> Bool {
  a.start < b.start or (a.start == b.start and (a.end > b.end or (a.end == b.end and a.id < b.id)))
}

// The order is strict, so no entry is listed twice.
pub spec fn is_in_order(entries: [Entry]) -> Bool {
  every j in 0..entries.size {
    every i in 0..j { comes_before(entries[i], entries[j]) }
  }
}

// Whether one entry wins a tie: it's shorter, or it's as short and was added earlier.
pub spec fn is_tighter(a: Entry, b: Entry) -> Bool {
  a.end - a.start < b.end - b.start or (a.end - a.start == b.end - b.start and a.id < b.id)
}

// Each of these says that `found` is the right answer to a query, and is none only if no entry
// qualifies.

pub spec fn is_tightest(entries: [Entry], point: Int, found: Entry?) -> Bool {
  (found is not some(winner) or (entries.has(winner) and winner.start <= point < winner.end))
    and every entry in entries {
      if entry.start <= point < entry.end { found is some(best) and not is_tighter(entry, best) }
    }
}

pub spec fn is_last_to_end(entries: [Entry], position: Int, found: Entry?) -> Bool {
  (found is not some(winner) or (entries.has(winner) and winner.end <= position))
    and every entry in entries {
      if entry.end <= position {
        found is some(best)
          and (entry.end < best.end or (entry.end == best.end and not is_tighter(entry, best)))
      }
    }
}

pub spec fn is_first_to_start(entries: [Entry], position: Int, found: Entry?) -> Bool {
  (found is not some(winner) or (entries.has(winner) and winner.start >= position))
    and every entry in entries {
      if entry.start >= position {
        found is some(best)
          and (entry.start > best.start
            or (entry.start == best.start and not is_tighter(entry, best)))
      }
    }
}

// The entries that overlap a window. One that merely touches it doesn't.
pub spec fn overlapping(entries: [Entry], start: Int, end: Int) -> [Entry] {
  entries.filter(entry => entry.start < end and start < entry.end)
}

// Whether these are the numbers of entries that overlap each window from one cut to the next.
pub spec fn are_overlap_counts(entries: [Entry], cuts: [Int], counts: [Size]) -> Bool {
  counts.size == max(cuts.size - 1, 0) and every part in 0..counts.size {
    counts[part] == overlapping(entries, cuts[part], cuts[part + 1]).size
  }
}

spec fn is_outside(entry: Entry, start: Int, end: Int) -> Bool {
  not (entry.start < end and start < entry.end)
}

spec fn gap(entry: Entry, start: Int, end: Int) -> Int { max(start - entry.end, entry.start - end) }

pub spec fn is_nearest(entries: [Entry], start: Int, end: Int, found: Neighbor?) -> Bool {
  (found is not some(winner)
      or (entries.has(winner.entry)
        and is_outside(winner.entry, start, end)
        and winner.gap == gap(winner.entry, start, end)))
    and every entry in entries {
      if is_outside(entry, start, end) {
        found is some(best)
          and (best.gap < gap(entry, start, end)
            or (best.gap == gap(entry, start, end) and not is_tighter(entry, best.entry)))
      }
    }
}

// Whether an entry has the start, end and label of the span that its id names.
pub spec fn is_copy_of(entry: Entry, spans: [Span]) -> Bool {
  spans.get(entry.id) is some(span)
    and span.start == entry.start
    and span.end == entry.end
    and span.label == entry.label
}

// Whether the ids are just the positions in a list that's as long as this one. So each is safe to
// look up in a caller's own list, and none is used twice.
pub spec fn has_each_id(entries: [Entry]) -> Bool {
  (every entry in entries { entry.id < entries.size }) and every id in 0..entries.size {
    any entry in entries { entry.id == id }
  }
}

// The entries that have one of some labels.
pub spec fn chosen(entries: [Entry], labels: [Int]) -> [Entry] {
  entries.filter(entry => labels.has(entry.label))
}

// Whether these are just the labels in use, from lowest to highest, with their numbers of entries.
pub spec fn are_label_counts(entries: [Entry], counts: [LabelCount]) -> Bool {
  (every j in 0..counts.size {
    every i in 0..j { counts[i].label < counts[j].label }
  })
    and (every used in counts {
      0 < used.count and used.count == entries.count(entry => entry.label == used.label)
    })
    and every entry in entries {
      any used in counts { used.label == entry.label }
    }
}

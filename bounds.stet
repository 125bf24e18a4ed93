// What a query for overlaps looks for, whether it's given a window or a point, with labels or not.
import ./rules { is_in_order }
import ./span { Entry }

// Asks for the spans that end after one position, and start at or before another.
pub type Bounds { pub readonly ends_after: Int, pub readonly last_start: Int }
  // They never stand for a window that runs backward, apart from `nothing`.
  claim @last_start >= @ends_after - 1 or @last_start == Int.min_value()

// No span ends after the highest Int.
const nothing = Bounds { ends_after: Int.max_value(), last_start: Int.min_value() }

internal inline fn Bounds.of_window(start: Int, end: Int) -> Bounds {
  proved require start <= end
  claim never panics
  claim every entry: Entry {
    result.admit(entry) == (entry.start < end and start < entry.end)
  }

  last_start = end.checked_sub(1) else return nothing  // No span starts before the lowest Int.
  Bounds { ends_after: start, last_start }
}

pub inline fn Bounds.of_point(point: Int) -> Bounds {
  Bounds { ends_after: point, last_start: point }
}

pub inline fn Bounds.ending_after(position: Int) -> Bounds {
  Bounds { ends_after: position, last_start: Int.max_value() }
}

// Returns the position whose page a query begins on. For an empty window that's its last start.
pub inline fn Bounds.first_position(self) -> Int { min(@ends_after, @last_start) }

pub spec fn Bounds.admit(self, entry: Entry) -> Bool {
  entry.end > @ends_after and entry.start <= @last_start
}

// The entries that end after one position, and start at or before another.
pub spec fn between(entries: [Entry], ends_after: Int, last_start: Int) -> [Entry] {
  entries.filter(entry => entry.end > ends_after and entry.start <= last_start)
}

// The entries that the bounds admit.
pub spec fn within(entries: [Entry], bounds: Bounds) -> [Entry] {
  between(entries, bounds.ends_after, bounds.last_start)
}

pub proof fn between_has(entries: [Entry], ends_after: Int, last_start: Int) {
  spec found = between(entries, ends_after, last_start)

  claim every entry in found {
    entries.has(entry) and entry.end > ends_after and entry.start <= last_start
  }

  claim every entry in entries {
    if entry.end > ends_after and entry.start <= last_start { found.has(entry) }
  }
}

pub proof fn between_again(entries: [Entry], first: Int, ends_after: Int, last_start: Int) {
  require first <= ends_after
  decreases entries.size

  claim between(between(entries, first, Int.max_value()), ends_after, last_start)
    == between(entries, ends_after, last_start)

  if entries.size > 0 {
    between_again(entries[..entries.size - 1], first, ends_after, last_start)
  }
}

pub proof fn between_is_in_order(entries: [Entry], ends_after: Int, last_start: Int) {
  require is_in_order(entries)
  decreases entries.size

  claim is_in_order(between(entries, ends_after, last_start))

  if entries.size > 0 {
    between_is_in_order(entries[..entries.size - 1], ends_after, last_start)
  }
}

pub proof fn all_start_in_time(entries: [Entry], ends_after: Int, last_start: Int) {
  require every entry in entries { entry.start <= last_start }
  decreases entries.size

  claim between(entries, ends_after, last_start) == between(entries, ends_after, Int.max_value())

  if entries.size > 0 {
    all_start_in_time(entries[..entries.size - 1], ends_after, last_start)
  }
}

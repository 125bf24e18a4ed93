// What a query for overlaps looks for, whether it's given a window or a point, with labels or not.
import ./rules { between }
import ./span { Entry }

// Asks for the spans that end after one position, and start at or before another.
pub type Bounds { pub readonly ends_after: Int, pub readonly last_start: Int }
  // They never stand for a window that runs backward, apart from `nothing`.
  claim @last_start >= @ends_after - 1 or @last_start == Int.min_value()

// No span ends after the highest Int.
const nothing = Bounds { ends_after: Int.max_value(), last_start: Int.min_value() }

internal inline fn Bounds.of_window(start: Int, end: Int) -> Bounds {
  proved require start <= end
  claim never panics
  claim every entry: Entry {
    result.admit(entry) == (entry.start < end and start < entry.end)
  }

  last_start = end.checked_sub(1) else return nothing  // No span starts before the lowest Int.
  Bounds { ends_after: start, last_start }
}

pub inline fn Bounds.of_point(point: Int) -> Bounds {
  Bounds { ends_after: point, last_start: point }
}

pub inline fn Bounds.ending_after(position: Int) -> Bounds {
  Bounds { ends_after: position, last_start: Int.max_value() }
}

// Returns the position whose page a query begins on. For an empty window that's its last start.
pub inline fn Bounds.first_position(self) -> Int { min(@ends_after, @last_start) }

pub spec fn Bounds.admit(self, entry: Entry) -> Bool {
  entry.end > @ends_after and entry.start <= @last_start
}

// The entries that the bounds admit.
pub spec fn within(entries: [Entry], bounds: Bounds) -> [Entry] {
  between(entries, bounds.ends_after, bounds.last_start)
}

// What the scripts in this folder share. It has no `main`, so it isn't run as one of them.
// bench/timing.stet has their timers, which the benchmarks use too.
import spanindex { Layers, Span }

pub fn check(holds: Bool, problem: Str) {
  if not holds { panic("{problem}") }
}

// The spans lie between 0 and `length`.
pub data Document { layers: Layers, length: Int }

// Returns spans of length 5, which start at every tenth position from `first` on.
pub fn words(count: Size, first: Int, label: fn(Int) -> Int) -> List<Span> {
  List.filled_by(count, i => {
    Span { start: first + 10 * i, end: first + 10 * i + 5, label: label(i) }
  })
}

// Returns spans that are each inside the one before, over a document that's 40 times their number
// long. Their starts fill its first quarter, and their ends its last.
pub fn nest(count: Size, label: fn(Int) -> Int) -> List<Span> {
  List.filled_by(count, i => {
    Span { start: 10 * i + 3, end: 40 * count - 3 - 10 * i, label: label(i) }
  })
}

// Returns how many spans of a nest of a million overlap one of its document's 1,000 equal parts.
pub fn nest_count(part: Int) -> Int { 4000 * min(min(part + 1, 1000 - part), 250) }

pub fn even_cuts(first: Int, last: Int, parts: Size) -> List<Int> {
  List.filled_by(parts + 1, i => first + (last - first) / parts * i)
}

// Times the queries that find nothing, at a place that many long spans end before. They have to be
// about as fast after thousands of those as after a few.
import spanindex { Index, Span }
import ../bench/timing { Query }

const max_slowdown = 5

fn main() {
  // A section's guides have room for 4000 far spans, and not for many more.
  (small, large) = (index_of(40), index_of(4000))
  for query in [Query.overlapping, Query.each_overlapping, Query.covering, Query.tightest] {
    timing.compare("{query}", small, large, max_slowdown, index => {
      for place in 2_000_000..2_000_200 {
        if timing.ask(index, query, place, place + 25) > 0 { panic("{query} found a span") }
      }
    })
  }
}

// The long spans end just after the last of some words.
fn index_of(count: Size) -> Index {
  long = List.filled_by(count, i => Span { start: i, end: 1_001_000 + i })
  words = List.filled_by(200, i => Span { start: 999_000 + 10 * i, end: 999_007 + 10 * i })
  Index.of(long + words)
}

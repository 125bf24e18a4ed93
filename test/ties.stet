// Times each query beside a crowd of spans, which may share their starts, their ends, both or
// neither. None of them covers the place, so a query finds at most one span, and its time mustn't
// grow with the crowd.
import spanindex { Index, Layers, Span }
import ../bench/timing { Query }

const few = 1000
const many = 256_000

// A binary search is a few times as slow among the many, and a scan 256 times.
const max_slowdown = 20

// How one edge of the crowd's spans moves from each to the next.
table Edge | step: Int {
  same     | 0
  rising   | 1
  falling  | -1
}

// What else there is. Words put many pages between the crowd and its end, and a long span over
// everything makes each query read the page that it's on.
type Company = alone | words | long_span

data Crowd { starts: Edge, ends: Edge, length: Int, company: Company }

fn main() {
  for starts in Edge.all {
    for ends in Edge.all {
      for length in [0, 50, 1 << 40] {
        for company in Company.all { time_queries_beside(Crowd { starts, ends, length, company }) }
      }
    }
  }
}

fn time_queries_beside(crowd: Crowd) {
  (small, large) = (crowd.index(few), crowd.index(many))
  (small_layers, large_layers) = (Layers.of(small), Layers.of(large))
  for query in Query.all {
    name = "{query} beside {crowd}"
    timing.compare(name, small, large, max_slowdown, index => {
      ask_beside(query, place => timing.ask(index, query, place, place + 1))
    })

    timing.compare("{name}, by label", small_layers, large_layers, max_slowdown, layers => {
      ask_beside(query, place => timing.ask_by_label(layers, query, place, place + 1, [0]))
    })
  }
}

// It asks often enough for the clock, which counts microseconds.
fn ask_beside(query: Query, ask: fn(Int) -> Size) {
  for i in 0..200 {
    for place in [-(1 << 50) + i, (1 << 50) + i] {
      if ask(place) > 1 { panic("{query} found the crowd") }
    }
  }
}

fn Crowd.index(self, count: Size) -> Index {
  var spans = List.filled_by(count, i => {
    (a, b) = (@starts.step * i, @length + @ends.step * i)
    Span { start: min(a, b), end: max(a, b) }
  })

  match @company {
    :alone => {}
    :words => spans.append(List.filled_by(count, i => Span { start: 10 * i, end: 10 * i + 7 }))
    :long_span => spans.push(Span { start: Int.min_value(), end: Int.max_value() })
  }

  Index.of(spans)
}

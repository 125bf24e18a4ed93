// Times each query under a few spans that pass over all the others. It has to be about as fast
// among four million spans as among four thousand. The same few places are asked about again and
// again, so the cache hides nothing: even a scan of a table with one number a page would show.
import spanindex { Index, Layers, Span }
import ../bench/timing { Query }

const few = 4000
const many = 4_000_000

// The larger index's tables are taller, which makes a query up to twice as slow.
const max_slowdown = 5

// Each of these takes another way through the code.
//
// words    every page has a guide
// sparse   every page is too wide for one
// crowded  so many spans are open that the guides give up
// gaps     a short span is followed by a gap, in which only the long ones are open
type Layout = words | sparse | crowded | gaps

fn main() {
  for layout in Layout.all {
    (small, large) = (index_of(layout, few), index_of(layout, many))
    small_layers = (Layers.of(small), small.size())
    large_layers = (Layers.of(large), large.size())
    for query in Query.all {
      name = "{query} of {layout}"
      timing.compare(name, small, large, max_slowdown, index => {
        ask_around(name, layout, index.size(), place => timing.ask(index, query, place, place + 25))
      })

      timing.compare(
        "{name}, by label",
        small_layers,
        large_layers,
        max_slowdown,
        ((layers, size)) => {
          ask_around(
            name,
            layout,
            size,
            place => timing.ask_by_label(layers, query, place, place + 25, [0]),
          )
        },
      )
    }
  }
}

fn index_of(layout: Layout, count: Size) -> Index {
  var spans = List.filled_by(count, i => {
    start = start_of(layout, i)
    Span { start, end: start + if layout is :crowded { 3000 } else { 7 } }
  })

  for i in 0..10 {
    spans.push(Span { start: start_of(layout, i * count / 20), end: start_of(layout, count + i) })
  }

  Index.of(spans)
}

fn start_of(layout: Layout, i: Size) -> Int {
  match layout {
    :words | :crowded => 10 * i
    :sparse => 100_000 * i
    :gaps => 10 * i + 1_000_000 * (i / 50)
  }
}

// The places are where a scan from either end would have far to go.
fn ask_around(name: Str, layout: Layout, size: Size, ask: fn(Int) -> Size) {
  var found = 0
  for i in 0..200 { found += ask(start_of(layout, size * 3 / 4 + i) - 2) }

  if found < 200 { panic("{name} found too little") }
}

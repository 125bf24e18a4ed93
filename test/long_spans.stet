// Times each query under a few spans that pass over all the others. It has to be about as fast
// among four million spans as among four thousand. The same few places are asked about again and
// again, so the cache hides nothing: even a scan of a table with one number a page would show.
import spanindex { Index, Span }

const few = 4000
const many = 4_000_000

// The larger index's tables are taller, which makes a query up to twice as slow.
const max_slowdown = 5

type Query = overlapping | each_overlapping | covering | tightest | before | after | nearest

// Each of these takes another way through the code.
//
// words    every page has a guide
// sparse   every page is too wide for one
// crowded  so many spans are open that the guides give up
// gaps     a short span is followed by a gap, in which only the long ones are open
type Layout = words | sparse | crowded | gaps

fn main() {
  for layout in Layout.all {
    (small, large) = (index_of(layout, few), index_of(layout, many))
    for query in Query.all {
      // A busy machine only adds time, so each side's best round is the one to compare.
      var among_few = 1h, among_many = 1h
      for _ in 0..20 {
        among_few = min(among_few, time(small, layout, query))
        among_many = min(among_many, time(large, layout, query))
      }

      report = "{query} of {layout}: {among_few} among few spans, and {among_many} among many"
      Console.print(report)
      if among_many > among_few * max_slowdown { panic("{report}") }
    }
  }
}

fn index_of(layout: Layout, count: Size) -> Index {
  var spans = List.filled_by(count, i => {
    start = start_of(layout, i)
    Span { start, end: start + if layout is :crowded { 3000 } else { 7 } }
  })

  for i in 0..10 {
    spans.push(Span { start: start_of(layout, i * count / 20), end: start_of(layout, count + i) })
  }

  Index.of(spans)
}

fn start_of(layout: Layout, i: Size) -> Int {
  match layout {
    :words | :crowded => 10 * i
    :sparse => 100_000 * i
    :gaps => 10 * i + 1_000_000 * (i / 50)
  }
}

// The places are where a scan from either end would have far to go.
fn time(index: Index, layout: Layout, query: Query) -> Duration {
  var found = 0
  began = Clock.monotonic()
  for i in 0..200 {
    place = start_of(layout, index.size() * 3 / 4 + i) - 2
    found += ask(index, query, place, place + 25)
  }

  elapsed = Clock.monotonic() - began
  if found < 200 { panic("{query} of {layout} found too little") }
  elapsed
}

// Returns the number of spans that were found.
fn ask(index: Index, query: Query, start: Int, end: Int) -> Size {
  match query {
    :overlapping => index.overlapping(start, end).size
    :each_overlapping => {
      var count: Size = 0
      index.each_overlapping(start, end, _ => { count += 1 })
      count
    }
    :covering => index.covering(start).size
    :tightest => Int(index.tightest(start) is not none)
    :before => Int(index.before(start) is not none)
    :after => Int(index.after(end) is not none)
    :nearest => Int(index.nearest(start, end) is not none)
  }
}

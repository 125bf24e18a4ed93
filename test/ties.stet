// Times the neighbor queries beside a crowd of spans that tie. They return only one span, so their
// time mustn't grow with the crowd.
import spanindex { Index, Span }
import ../bench/timing { Query }

const few = 1000
const many = 256_000

// A binary search is about three times as slow among the many, and a scan 256 times.
const max_slowdown = 20

fn main() {
  beside("duplicates", count => List.filled(count, Span { start: 100, end: 200 }))
  beside("long spans with one end, over words", count => {
    List.filled_by(count, i => Span { start: -i, end: 1 << 40 })
      + List.filled_by(count, i => Span { start: 10 * i, end: 10 * i + 7 })
  })
}

fn beside(name: Str, spans: fn(Size) -> List<Span>) {
  (small, large) = (Index.of(spans(few)), Index.of(spans(many)))
  for query in [Query.before, Query.after, Query.nearest] {
    timing.compare("{query} beside {name}", small, large, max_slowdown, index => {
      found = [-(1 << 50), 1 << 50].sum(place => timing.ask(index, query, place, place + 1))
      if found == 0 { panic("{query} found nothing") }
    })
  }
}

// Asks by label among millions of spans, and checks the answers, their time and the memory that's
// kept. A query may take a longer search among millions than among thousands, but no scan.
import bytes
import spanindex { Index, Layers, Span }
import ../bench/timing { Query }
import ./support { Document, check, words }

// The searches take twice as many steps among the many, and a scan 1000 times as many.
const max_slowdown = 10

const max_query_time = 20us
const max_bytes_a_span = 24

fn main() {
  check_a_rare_label()
  check_a_label_for_each_span()
}

// Words have label 2, a span at each end of them has 7, and a deep nest over them all has 8.
fn with_a_rare_label(word_count: Size) -> Document {
  length = 10 * word_count
  var spans = words(word_count, 0, _ => 2)
  spans.push(Span { start: 0, end: 8, label: 7 })
  spans.push(Span { start: length - 10, end: length - 2, label: 7 })
  for j in 0..word_count / 4 { spans.push(Span { start: j, end: length - j, label: 8 }) }
  Document { layers: Layers.of(Index.of(spans)), length }
}

fn check_a_rare_label() {
  (small, large) = (with_a_rare_label(4000), with_a_rare_label(4_000_000))
  layers = large.layers
  (first, second, middle) = (4_000_000, 4_000_001, 20_000_000)
  found = layers.overlapping(0, 40_000_000, [7])
  check(found.map(entry => Int(entry.id)) == [first, second], "wrong overlaps")
  check(layers.entries([7]) == found, "wrong entries")
  check(layers.tightest(middle, [7]) is none, "a wrong tightest span")
  check(layers.before(middle, [7])?.id == first, "a wrong span before")
  check(layers.after(middle, [7])?.id == second, "a wrong span after")
  nearest = layers.nearest(middle, middle + 1, [7])
  check(nearest?.entry.id == second and nearest?.gap == 19_999_989, "a wrong neighbor")
  check_memory(layers)

  compare("entries of a rare label", small, large, document => document.layers.entries([7]).size)
  for query in Query.all {
    compare("{query} of a rare label, over everything", small, large, document => {
      timing.ask_by_label(document.layers, query, 0, document.length, [7])
    })

    // The words are chosen in the second list, but hardly any of them is near.
    for labels in [[7, 7], [7, 2]] {
      compare("{query} of {labels[..]}, in the middle", small, large, document => {
        timing.ask_by_label(
          document.layers,
          query,
          document.length / 2,
          document.length / 2 + 1,
          labels,
        )
      })
    }
  }
}

fn with_a_label_for_each(count: Size) -> Document {
  spans = words(count, 0, i => -1_000_003 * i)
  Document { layers: Layers.of(Index.of(spans)), length: 10 * count }
}

fn check_a_label_for_each_span() {
  (small, large) = (with_a_label_for_each(3000), with_a_label_for_each(3_000_000))
  layers = large.layers
  in_use = layers.labels()
  check(in_use.size == 3_000_000 and in_use[0].label == -3_000_007_999_997, "wrong labels")
  labels = [0, -2_000_006_000_000]
  check(layers.after(1, labels)?.id == 2_000_000, "a wrong span after")
  check(layers.before(20_000_004, labels)?.id == 0, "a wrong span before")
  check_memory(layers)

  for query in Query.all {
    compare("{query} with a label for each span", small, large, document => {
      id = document.length / 15
      timing.ask_by_label(document.layers, query, 5 * id, 10 * id + 4, [0, -1_000_003 * id])
    })
  }
}

// `ask` makes one query, and returns the number of spans that it found.
fn compare(name: Str, small: Document, large: Document, ask: fn(Document) -> Size) {
  expected = ask(small)
  time = timing.compare(name, small, large, max_slowdown, document => {
    for _ in 0..200 { check(ask(document) == expected, name) }
  })

  check(time <= max_query_time * 200, "{name} is too slow")
}

fn check_memory(layers: Layers) {
  size = bytes.memory_size(layers) else panic("the layers can't be measured")
  check(size <= max_bytes_a_span * layers.labels().sum(used => used.count), "{size} bytes are kept")
}

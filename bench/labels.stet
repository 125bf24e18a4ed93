// Times preparing the layers of a long text, each query by label and a strip of counts. Its one
// argument is the number of spans.
import bytes
import random
import spanindex { Index, Layers, Span }
import ./corpus
import ./timing { Query }

const query_count = 200_000
const strip_count = 50
const strip_parts = 1000

// common  the text's own 200 labels, which are equally common
// single  a label for each span
// widest  the same, with positions and labels that are spread over all of Int
type Labeling = common | single | widest

fn main() -> u8 {
  [argument] = Env.args() else return usage()
  count = argument.to_int() else return usage()
  if count < 10_000 { return usage() }

  for labeling in Labeling.all { measure(labeling, count) }
  0
}

fn usage() -> u8 {
  Log.line("usage: labels SPANS, where SPANS is at least 10000")
  2
}

fn generate(labeling: Labeling, count: Size) -> List<Span> {
  spans = corpus.generate(count)
  scale = Int.max_value() / (spans.max_by(span => span.end)?.end else 1) / 2
  var rng = random.new(3)
  spans.map(span => match labeling {
    :common => span
    :single => Span { ..span, label: Int.wrap(rng.next()) }
    :widest => Span {
      start: scale * span.start,
      end: scale * span.end,
      label: Int.wrap(rng.next()),
    }
  })
}

fn measure(labeling: Labeling, count: Size) {
  spans = generate(labeling, count)
  index = Index.of(spans)
  var began = Clock.monotonic()
  layers = Layers.of(index)
  Console.print("{labeling}: preparing takes {(Clock.monotonic() - began).ms()} ms")
  size = bytes.memory_size(layers) else panic("the layers can't be measured")
  Console.print("  it keeps {(F64(size) / F64(count)).to_fixed(1)} bytes a span")

  began = Clock.monotonic()
  label_count = layers.labels().size
  Console.print("  listing its {label_count} labels takes {Clock.monotonic() - began}")
  for named in [1, 3, 20] {
    times = Query.all.map(query => "{query} {time_queries(layers, spans, query, named)}")
    Console.print("  with {named.with_noun("label", "labels")}, in ns: {times.join(", ")}")
  }

  length = spans.max_by(span => span.end)?.end else 0
  for named in [1, 3, 40, 200] {
    times = [1, 1000].map(zoom => "1/{zoom} {time_strips(layers, length, zoom, named)}")
    Console.print("  a strip of {named.with_noun("label", "labels")}, in µs: {times.join(", ")}")
  }
}

// Each query has a list of its own, and is at a span that has the first of those labels.
fn time_queries(layers: Layers, spans: [Span], query: Query, named: Size) -> Int {
  var rng = random.new(2), found = 0
  picked = List.filled_by(query_count * named, _ => spans[rng.below(spans.size)])
  labels = picked.map(span => span.label)
  began = Clock.monotonic()
  for i in 0..query_count {
    start = picked[i * named].start
    found += timing.ask_by_label(layers, query, start, start + 200, labels.chunk(i, named))
  }

  nanos = (Clock.monotonic() - began).micros() * 1000 / query_count
  if query is :tightest and found != query_count { panic("a span wasn't found") }
  nanos
}

// Each strip has labels of its own, and shows a fraction of the text at a random place.
fn time_strips(layers: Layers, length: Int, zoom: Int, named: Size) -> Int {
  var rng = random.new(2), labels = layers.labels().map(used => used.label), total = 0s
  step = length / zoom / strip_parts
  rng.shuffle(edit labels)
  for strip in 0..strip_count {
    chosen = List.filled_by(named, i => labels[(strip * named + i) % labels.size])
    first = rng.below(length - step * strip_parts + 1)
    cuts = List.filled_by(strip_parts + 1, i => first + step * i)
    began = Clock.monotonic()
    counts = layers.overlap_counts(cuts, chosen)
    total += Clock.monotonic() - began
    if zoom == 1 and counts.sum() == 0 { panic("no span was counted") }
  }

  total.micros() / strip_count
}

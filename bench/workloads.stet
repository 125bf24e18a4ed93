// Large sets of spans for the benchmark.
import random
import spanindex { Span }
import ./corpus

// annotations  mostly short, some long, overlapping freely
// flat         hardly any nesting, so nearly all are in the top list
// in_order     the same, already sorted
// umbrella     flat, but for twenty spans that each cover half of the document or more
// clustered    flat, in 24 stretches that are far apart, as on a genome's chromosomes
// onion        each inside the one before, so the nesting is as deep as it can be
// staircase    each overlaps the next 200, and encloses none
// text         the layers of corpus.stet, in their order
// recording    the same, with positions that are 10,000 times as fine
pub type Workload =
  | annotations
  | flat
  | in_order
  | umbrella
  | clustered
  | onion
  | staircase
  | text
  | recording

pub fn generate(workload: Workload, count: Size) -> List<Span> {
  if workload is :text { return corpus.generate(count) }
  if workload is :recording {
    return corpus.generate(count).map(span => {
      Span { ..span, start: 10_000 * span.start, end: 10_000 * span.end }
    })
  }

  var rng = random.new(1)
  extent = 100 * count
  var spans = List.filled_by(count, i => {
    (start, length) = match workload {
      :annotations => (rng.below(extent), 1 + rng.below(16 << (rng.below(4) * rng.below(4))))
      :umbrella if i < 20 => (rng.below(extent / 2), extent / 2 + rng.below(extent / 2))
      :flat | :in_order | :umbrella => (100 * i + rng.below(100), 1 + rng.below(60))
      :clustered => (((i % 24) << 32) + i / 24 * 100 + rng.below(100), 1 + rng.below(60))
      :onion => (50 * i, extent - 100 * i)
      :staircase => (100 * i, 20_000)
      :text | :recording => panic("the layers were made above")
    }

    Span { start, end: start + length, label: rng.below(200) }
  })

  if workload is not :in_order { rng.shuffle(edit spans) }
  spans
}

// Returns positions that are scattered among the spans.
pub fn positions(spans: [Span], count: Size) -> List<Int> {
  var rng = random.new(2)
  List.filled_by(count, _ => spans[rng.below(spans.size)].start + rng.between(-100, 100))
}

// Counts strips over millions of spans, and checks the counts and their time. A strip may take
// longer searches among millions than among thousands, but no scan.
import spanindex { Index, Layers, Span }
import ../bench/timing
import ./support { Document, check, even_cuts, nest, nest_count, words }

// The searches take twice as many steps among the many, and a scan 1000 times as many.
const max_slowdown = 20

const max_strip_time = 5ms
const max_part_time = 20us

fn main() {
  check_words_under_a_nest()
  check_crowds_on_a_cut()
}

// Words have label 2, and a deep nest over them has 8.
fn words_under_a_nest(word_count: Size) -> Document {
  spans = words(word_count, 1, _ => 2) + nest(word_count / 4, _ => 8)
  Document { layers: Layers.of(Index.of(spans)), length: 10 * word_count }
}

fn strip(document: Document, parts: Size, labels: [Int]) -> List<Size> {
  document.layers.overlap_counts(even_cuts(0, document.length, parts), labels)
}

fn check_words_under_a_nest() {
  (small, large) = (words_under_a_nest(4000), words_under_a_nest(4_000_000))
  check(strip(large, 1000, [2]) == List<Size>.filled(1000, 4000), "wrong counts of words")
  nest_counts = List<Size>.filled_by(1000, part => nest_count(part))
  check(strip(large, 1000, [8]) == nest_counts, "wrong counts of the nest")
  check(strip(large, 1, [2, 8]) == [5_000_000], "a wrong count of everything")

  for label in [2, 8] {
    time = timing.compare("a strip of {label}", small, large, max_slowdown, document => {
      check(strip(document, 1000, [label]).size == 1000, "a wrong number of parts")
    })

    check(time <= max_strip_time, "a strip of {label} is too slow")
  }

  time = timing.compare("one part with everything", small, large, max_slowdown, document => {
    for _ in 0..200 {
      check(strip(document, 1, [2, 8]) == [document.length / 8], "a wrong count")
    }
  })

  check(time <= max_part_time * 200, "one part with everything is too slow")
}

// At 0, there are `count` each of spans that end, that are empty, that start and that pass over.
fn crowds_at_zero(count: Size) -> Layers {
  var spans = List<Span>()
  for i in 1..=count {
    for (start, end) in [(-i, 0), (0, 0), (0, i), (-i, i)] { spans.push(Span { start, end }) }
  }

  Layers.of(Index.of(spans))
}

fn check_crowds_on_a_cut() {
  (small, large) = (crowds_at_zero(1000), crowds_at_zero(1_000_000))
  cuts = [-1, 0, 0, 1]
  check(large.overlap_counts(cuts, [0]) == [2_000_000, 1_000_000, 2_000_000], "wrong crowds")
  check(large.overlap_counts([-1, 1], [0]) == [4_000_000], "a wrong count of all the crowds")
  timing.compare("crowds on a repeated cut", small, large, max_slowdown, layers => {
    for _ in 0..200 {
      check(layers.overlap_counts(cuts, [0]).size == 3, "a wrong number of parts")
    }
  })
}

// Counts strips for every label in use, where there are very many labels or parts. It checks the
// counts, and their time against that of visiting the same spans.
import spanindex { Index, Layers, Span }
import ../bench/timing
import ./support { check, even_cuts, nest, nest_count, words }

const million = 1_000_000

fn main() {
  check_a_label_each(million)
  check_a_label_each(10 * million)
  check_many_parts()
  check_zoomed_in()
  check_long_spans()
  check_common_and_rare_labels()
}

fn check_a_label_each(count: Size) {
  layers = Layers.of(Index.of(words(count, 0, i => i)))
  cuts = even_cuts(0, 10 * count, 1000)
  check_strip("{count} labels", layers, cuts, max_ratio: 3.0, _ => count / 1000)
}

fn check_many_parts() {
  layers = Layers.of(Index.of(words(10 * million, 0, i => i % 200)))
  cuts = even_cuts(0, 100 * million, million)
  check_strip("many parts", layers, cuts, max_ratio: 5.0, _ => 10)
}

fn check_zoomed_in() {
  layers = Layers.of(Index.of(words(10 * million, 0, i => i % 5000)))
  cuts = even_cuts(50_000_000, 50_010_000, 1000)
  check_strip("zoomed in", layers, cuts, max_ratio: 5.0, _ => 1)
}

fn check_long_spans() {
  layers = Layers.of(Index.of(nest(million, i => i)))
  cuts = even_cuts(0, 40 * million, 1000)
  check_strip("long spans", layers, cuts, max_ratio: 3.0, part => nest_count(part))
}

fn check_common_and_rare_labels() {
  common = words(4 * million, 1, _ => 2)
  rare =
    List.filled_by(10_000, j => Span { start: 4000 * j, end: 4000 * j + 4000, label: 1000 + j })
  layers = Layers.of(Index.of(common + rare))
  cuts = even_cuts(0, 40 * million, 1000)
  check_strip("common and rare labels", layers, cuts, max_ratio: 0.1, _ => 4010)

  time = timing.best_of(20, () => {
    check(layers.overlap_counts([0, 40 * million], [2]) == [4 * million], "a wrong count of words")
  })

  check(time <= 20us, "one part with all the words takes {time}")
}

// `expected` gives each part's count.
fn check_strip(name: Str, layers: Layers, cuts: [Int], max_ratio: F64, expected: fn(Int) -> Int) {
  labels = layers.labels().map(used => used.label)
  var counts = List<Size>(), visited = 0, counting = 1h, visiting = 1h

  // They take turns, so that neither has the warmer caches or the quieter machine.
  for _ in 0..3 {
    counting = min(counting, timing.time(() => { counts = layers.overlap_counts(cuts, labels) }))
    visiting = min(visiting, timing.time(() => {
      layers.each_overlapping(cuts[0], cuts[cuts.size - 1], labels, _ => { visited += 1 })
    }))
  }

  report = "{name}: {counting} to count, and {visiting} to visit"
  Console.print(report)
  check(
    counts == List<Size>.filled_by(cuts.size - 1, part => expected(part)),
    "{name}: wrong counts",
  )
  check(visited > 0 and counting.float_seconds() <= max_ratio * visiting.float_seconds(), report)
}

// Compares every query by label with the plain version.
import random
import spanindex { Entry, Index, Layers, Span }
import ../bench/corpus
import ./plain
import ./samples { Shape, span }

// `all` is what the whole index should have, and the window is between a and b.
pub fn expect_agreement(layers: Layers, all: [Entry], labels: [Int], a: Int, b: Int) {
  (start, end) = (min(a, b), max(a, b))
  chosen = all.filter(entry => labels.has(entry.label))
  expect layers.entries(labels) == chosen
  expect layers.overlapping(start, end, labels) == plain.overlapping(chosen, start, end)
  var visited = List<Entry>()
  layers.each_overlapping(start, end, labels, entry => visited.push(entry))
  expect visited == plain.overlapping(chosen, start, end)
  cuts = [Int.min_value(), start, start, end, end, Int.max_value()]
  expect layers.overlap_counts(cuts, labels) == plain.overlap_counts(chosen, cuts)
  expect layers.overlap_counts([start, end], labels) == plain.overlap_counts(chosen, [start, end])
  expect layers.covering(a, labels) == plain.covering(chosen, a)
  expect layers.tightest(a, labels) == plain.tightest(chosen, a)
  expect layers.before(a, labels) == plain.before(chosen, a)
  expect layers.after(b, labels) == plain.after(chosen, b)
  expect layers.nearest(start, end, labels) == plain.nearest(chosen, start, end)
}

// Returns a few labels in any order. Some may repeat, and some may be beside one that's in use.
fn some_labels(spans: [Span], edit rng: random.Rng) -> List<Int> {
  List.filled_by(rng.below(1 << rng.below(6)) + Int(rng.chance(0.9)), _ => {
    label = rng.choice(spans)?.label else 0
    if rng.chance(0.1) { label ^ 1 } else { label }
  })
}

fn expect_agreement_near_edges(spans: [Span], queries: Size, seed: Int) {
  (layers, all) = (Layers.of(Index.of(spans)), plain.entries(spans))
  var rng = random.new(seed)
  for _ in 0..queries {
    labels = some_labels(spans, edit rng)
    a = samples.near_an_edge(spans.filter(each => labels.has(each.label)), edit rng)
    expect_agreement(layers, all, labels, a, samples.near_an_edge(spans, edit rng))
    expect_agreement(layers, all, labels, a, a.checked_add(rng.below(3)) else a)
  }
}

// Gives the spans a few labels, of which the lower ones are commoner.
fn relabeled(spans: [Span], seed: Int) -> List<Span> {
  var rng = random.new(seed)
  spans.map(each => Span { ..each, label: 2 * rng.below(1 + rng.below(6)) })
}

test "the labels in use in generated sets" (shape: Shape, count: u8, seed: Int) {
  spans = samples.shaped(shape, count, seed) + samples.of_any_widths(seed)
  expect Layers.of(Index.of(spans)).labels() == plain.labels(plain.entries(spans))
}

test "every list of up to three spans of two labels in a small world, with every window" {
  var choices = List<Span>()
  for end in 0..=2 {
    for start in 0..=end { choices.extend([span(start, end, 0), span(start, end, 1)]) }
  }

  size = each(0..=3)
  for number in 0..choices.size.pow(size) {
    spans = List.filled_by(size, i => choices[number / choices.size.pow(i) % choices.size])
    (layers, all) = (Layers.of(Index.of(spans)), plain.entries(spans))
    for a in -1..=3 {
      for b in a..=3 {
        expect_agreement(layers, all, [0], a, b)
        expect_agreement(layers, all, [1], a, b)
        expect_agreement(layers, all, [1, 0], a, b)
      }
    }
  }
}

test "generated spans, labels and windows" (
  pairs: List<(Int, Int, Int)>,
  labels: List<Int>,
  a: Int,
  b: Int,
) {
  spans = samples.between(pairs)
  expect_agreement(Layers.of(Index.of(spans)), plain.entries(spans), labels, a, b)
  expect_agreement_near_edges(spans, 10, a)
}

test "generated sets of each shape" (shape: Shape, count: u8, seed: Int) {
  expect_agreement_near_edges(relabeled(samples.shaped(shape, count, seed), seed), 20, seed)
}

test "strips of any number of parts, cut near the spans' edges" (
  shape: Shape,
  count: u8,
  cut_count: u8,
  seed: Int,
) {
  spans = relabeled(samples.shaped(shape, count, seed), seed)
  var rng = random.new(seed)
  labels = some_labels(spans, edit rng)
  cuts = List.filled_by(cut_count, _ => samples.near_an_edge(spans, edit rng)).sorted()
  chosen = plain.entries(spans).filter(entry => labels.has(entry.label))
  counts = Layers.of(Index.of(spans)).overlap_counts(cuts, labels)
  expect counts == plain.overlap_counts(chosen, cuts)
}

test "strips for every label, where some have more spans in the strip than it has parts" {
  var rng = random.new(4)
  spans = samples.shaped(each(Shape.all), 3000, 4)
    .map(each => { Span { ..each, label: rng.below(1 << rng.below(11)) } })

  (layers, all) = (Layers.of(Index.of(spans)), plain.entries(spans))
  labels = spans.map(each => each.label)
  edges = List.filled_by(1000, _ => samples.near_an_edge(spans, edit rng)).sorted()
  for parts in [2, 3, 10, 100, 999] {
    first = rng.below(edges.size - parts)
    cuts = edges[first..first + parts + 1]
    expect layers.overlap_counts(cuts, labels) == plain.overlap_counts(all, cuts)
  }
}

test "generated sets of any widths" (seed: Int) {
  expect_agreement_near_edges(samples.of_any_widths(seed), 20, seed)
}

test "large sets of each shape, with few labels and with many" {
  spans = samples.shaped(each(Shape.all), 3000, 1)
  expect_agreement_near_edges(if each(false, true) { relabeled(spans, 1) } else { spans }, 40, 2)
}

test "windows at the limits of Int" {
  spans = relabeled(samples.shaped(each(Shape.all), each(0, 1, 200), 3), 3)
  limits = [Int.min_value(), Int.min_value() + 1, 0, Int.max_value() - 1, Int.max_value()]
  (layers, all) = (Layers.of(Index.of(spans)), plain.entries(spans))
  for a in limits {
    for b in limits { expect_agreement(layers, all, [4, 0], a, b) }
  }
}

test "a text that's long enough to be sorted on several cores, and for a tree of three levels" {
  set_time_limit(120s)
  expect_agreement_near_edges(relabeled(corpus.generate(40_000), 1), 30, 2)
}

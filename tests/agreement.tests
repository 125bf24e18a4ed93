// Compares every query with the plain version.
import random
import spanindex { Entry, Index, Span }
import ../bench/corpus
import ./plain
import ./samples { Shape, span }

// `all` is what the index should have, and the window is between a and b.
pub fn expect_agreement(index: Index, all: [Entry], a: Int, b: Int) {
  (start, end) = (min(a, b), max(a, b))
  expect index.overlapping(start, end) == plain.overlapping(all, start, end)
  var visited = List<Entry>()
  index.each_overlapping(start, end, entry => visited.push(entry))
  expect visited == plain.overlapping(all, start, end)
  expect index.covering(a) == plain.covering(all, a)
  expect index.tightest(a) == plain.tightest(all, a)
  expect index.before(a) == plain.before(all, a)
  expect index.after(b) == plain.after(all, b)
  expect index.nearest(start, end) == plain.nearest(all, start, end)
}

fn expect_agreement_near_edges(spans: [Span], queries: Size, seed: Int) {
  index = Index.of(spans)
  all = plain.entries(spans)
  var rng = random.new(seed)
  for _ in 0..queries {
    a = samples.near_an_edge(spans, edit rng)
    expect_agreement(index, all, a, samples.near_an_edge(spans, edit rng))
    expect_agreement(index, all, a, a.checked_add(rng.below(3)) else a)
  }
}

test "every list of up to three spans in a small world, with every window" {
  var choices = List<Span>()
  for end in 0..=4 {
    for start in 0..=end { choices.push(span(start, end)) }
  }

  size = each(0..=3)
  for number in 0..choices.size.pow(size) {
    spans = List.filled_by(size, i => choices[number / choices.size.pow(i) % choices.size])
    index = Index.of(spans)
    all = plain.entries(spans)
    for a in -1..=5 {
      for b in a..=5 { expect_agreement(index, all, a, b) }
    }
  }
}

test "generated spans and windows" (pairs: List<(Int, Int, Int)>, a: Int, b: Int) {
  spans = samples.between(pairs)
  expect_agreement(Index.of(spans), plain.entries(spans), a, b)
  expect_agreement_near_edges(spans, 10, a)
}

test "generated sets of each shape" (shape: Shape, count: u8, seed: Int) {
  expect_agreement_near_edges(samples.shaped(shape, count, seed), 20, seed)
}

test "large sets of each shape" {
  expect_agreement_near_edges(samples.shaped(each(Shape.all), 3000, 1), 100, 2)
}

test "windows at the limits of Int" {
  spans = samples.shaped(each(Shape.all), each(0, 1, 200), 3)
  limits = [Int.min_value(), Int.min_value() + 1, 0, Int.max_value() - 1, Int.max_value()]
  index = Index.of(spans)
  all = plain.entries(spans)
  for a in limits {
    for b in limits { expect_agreement(index, all, a, b) }
  }
}

test "the layers of a text, which is long enough to be built and searched in several parts" {
  set_time_limit(120s)
  spans = corpus.generate(40_000)
  index = Index.from_bytes(copy Index.of(spans).bytes())
  all = plain.entries(spans)
  expect index.entries() == all
  var rng = random.new(1)
  for _ in 0..100 {
    start = samples.near_an_edge(spans, edit rng)
    expect_agreement(index, all, start, start + rng.below(400))
  }
}

test "every position, where pages are cut inside runs of equal starts and of duplicates" {
  var rng = random.new(each(0..4))
  var spans = List.filled_by(300, _ => {
    start = 2 * rng.below(25)
    span(start, start + rng.below(4))
  })

  if each(false, true) {
    spans.extend([span(-70_000, 20), span(-70_000, 31), span(15, 70_000)])
  }

  index = Index.of(spans)
  all = plain.entries(spans)
  for a in -1..55 {
    for length in [0, 1, 9] { expect_agreement(index, all, a, a + length) }
  }
}

test "spans whose ends are as far from their page's base as a lane can say, or just beyond" {
  base = each(0, Int.min_value() + 65_534, Int.min_value() + 65_535, Int.max_value() - 65_540)
  last = base + each(65_534, 65_535, 65_536)
  var spans = List.filled_by(40, i => span(base + i, base + i + 1))
  spans.extend([span(base, last), span(base + 32, last), span(last, last)])
  index = Index.of(spans)
  all = plain.entries(spans)
  for a in [base, base + 32, base + 40, last - 1, last, last + 1] {
    for b in [a, last, last + 1] { expect_agreement(index, all, a, b) }
  }
}

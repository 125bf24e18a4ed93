// Sets of spans to test with.
import random
import spanindex { Span }

pub fn span(start: Int, end: Int, label: Int = 0) -> Span { Span { start, end, label } }

// These are few enough to try every byte of their index. first_format.tests works it by hand.
pub fn small() -> List<Span> {
  [span(1250, 1400, 7), span(1010, 1020, 9), span(1000, 1200, 8)]
}

// Makes spans of generated pairs of positions, which may be either way around.
pub fn between(pairs: [(Int, Int, Int)]) -> List<Span> {
  pairs.map(((a, b, label)) => span(min(a, b), max(a, b), label))
}

pub type Shape =
  | crowded
  | scattered
  | mixed
  | clustered
  | staircase
  | onion
  | duplicates
  | extreme
  | layered
  | borderline

pub fn shaped(shape: Shape, count: Size, seed: Int) -> List<Span> {
  var rng = random.new(seed)
  var spans = List.filled_by(count, i => {
    (a, b) = match shape {
      :crowded => (rng.below(12), rng.below(12))
      :scattered => stretch(rng.between(-10 * count, 10 * count), rng.below(8))
      :mixed => stretch(rng.below(100 * count), rng.below(1 << rng.below(12)))
      :clustered => stretch((rng.below(3) << 40) + rng.below(4 * count), rng.below(4))
      :staircase => stretch(2 * i, 41)
      :onion => (-i, i)
      :duplicates => stretch(rng.below(3), 2)
      :extreme => (near_a_limit(edit rng), near_a_limit(edit rng))
      :layered => stretch(rng.below(40 * count) / 5 * 5, layer_length(edit rng))
      :borderline =>
        stretch(rng.below(count / 16 + 1) * 65_535 + rng.below(3), near_a_lane_limit(edit rng))
    }

    span(min(a, b), max(a, b), if shape is :extreme { near_a_limit(edit rng) } else { i % 300 })
  })

  rng.shuffle(edit spans)
  spans
}

fn stretch(start: Int, length: Int) -> (Int, Int) { (start, start + length) }

// Most spans are like words, some cross a few pages, and a few are too long for a 16-bit lane.
fn layer_length(edit rng: random.Rng) -> Int {
  match rng.below(200) {
    0 => 65_000 + rng.below(10_000)
    1..=20 => rng.below(4000)
    else => 5 * rng.below(8)
  }
}

fn near_a_lane_limit(edit rng: random.Rng) -> Int {
  if rng.chance(0.95) { rng.below(2) } else { 65_533 + rng.below(5) }
}

// Returns a position near the bottom or the top of Int, or one at which an offset needs another
// byte.
fn near_a_limit(edit rng: random.Rng) -> Int {
  match rng.below(4) {
    0 => Int.min_value() + rng.below(3)
    1 => Int.max_value() - rng.below(3)
    else => (1 << (8 * rng.below(8))) - rng.below(3)
  }
}

// Makes a few groups of spans. Each group's starts, lengths and labels take any number of bits, so
// the sort's keys and the pages' planes are shared out in every way.
pub fn of_any_widths(seed: Int) -> List<Span> {
  var rng = random.new(seed), spans = List<Span>()
  for _ in 0..=rng.below(4) {
    origin = if rng.chance(0.5) { near_a_limit(edit rng) } else { Int.wrap(rng.next()) }
    (start_bits, length_bits, label_bits) = (rng.below(65), rng.below(65), rng.below(65))
    for _ in 0..rng.below(100) {
      start = somewhere_after(origin, start_bits, edit rng)
      end = somewhere_after(start, length_bits, edit rng)
      spans.push(span(start, end, somewhere_after(origin, label_bits, edit rng)))
    }
  }

  if rng.chance(0.5) { rng.shuffle(edit spans) }
  spans
}

fn somewhere_after(position: Int, bits: Int, edit rng: random.Rng) -> Int {
  Int(min(position + (i128(rng.next()) >> (64 - bits)), Int.max_value()))
}

// Returns a position at or beside an edge of one of the spans, where a query is likeliest to slip.
pub fn near_an_edge(spans: [Span], edit rng: random.Rng) -> Int {
  one = rng.choice(spans) else return 0
  edge = if rng.chance(0.5) { one.start } else { one.end }
  edge.checked_add(rng.below(5) - 2) else edge
}

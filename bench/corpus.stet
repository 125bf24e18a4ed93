// The annotations of a long text, added layer by layer. Of every ten million spans, seven million
// are words, two million are the phrases, sentences, paragraphs and chapters over them, 700,000 are
// highlights, and the rest repeat another span. Thirty are each a tenth of the text or more.
import random
import spanindex { Span }

const label_count = 200
const volume_count = 30

// The most of one layer's spans that make a span of the next, from phrases to chapters.
const group_limits = [8, 7, 12, 240]

pub fn generate(count: Size) -> List<Span> {
  require count >= 10_000

  var rng = random.new(1), spans = List<Span>(), length = 0
  spans.reserve_exact(count)
  for _ in 0..count * 7 / 10 {
    end = length + 1 + rng.below(10)
    spans.push(Span { start: length, end, label: rng.below(label_count) })
    length = end + 1
  }

  var layer_start = 0
  for limit in group_limits {
    layer_end = spans.size
    while layer_start < layer_end {
      last = min(layer_start + rng.below(limit), layer_end - 1)
      (start, end) = (spans[layer_start].start, spans[last].end)
      spans.push(Span { start, end, label: rng.below(label_count) })
      layer_start = last + 1
    }
  }

  for _ in 0..count * 7 / 100 { spans.push(placed(1 + rng.below(1000), length, edit rng)) }

  while spans.size < count - volume_count {
    original = spans[rng.below(spans.size)]
    label = (original.label + 1 + rng.below(label_count - 1)) % label_count
    spans.push(Span { ..original, label })
  }

  for _ in 0..volume_count {
    spans.push(placed(length / 10 + 1 + rng.below(length / 2), length, edit rng))
  }

  spans
}

// Returns a span of a given length, anywhere in the text.
fn placed(length: Int, text_length: Int, edit rng: random.Rng) -> Span {
  start = rng.below(text_length - length + 1)
  Span { start, end: start + length, label: rng.below(label_count) }
}

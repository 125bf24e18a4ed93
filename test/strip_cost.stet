// Draws documents, strips and lists of labels of all sizes, and checks that each strip takes only
// the time that it's allowed. Beyond searches and a pass over the cuts, a label may take a step for
// each part, or for each of its spans that overlap the strip, whichever are fewer.
import random
import spanindex { Index, Layers, Span }
import ../bench/timing

// A step is a few searches. These limits are about ten times what's needed.
const max_step_time = 6us
const max_time_for_1000_cuts = 200us

const document_count = 12
const strips_a_document = 40

// The spans start between 0 and this.
const length = 1 << 30

// A family is some labels whose spans are alike, and about equally many.
const family_count = 4
const family_bits = 18
const family_size = 1 << family_bits

// short    like words
// long     up to as long as the document
// mixed    of any length, so that long spans lie among many that have ended
// crowded  piled on a few positions, and often empty
type Shape = short | long | mixed | crowded

fn main() {
  var rng = random.new(1), highest_share = 0.0
  for _ in 0..document_count {
    spans = List.filled_by(family_count, family => draw_family(family, edit rng)).flat_map(x => x)
    layers = Layers.of(Index.of(spans))
    in_use = layers.labels().map(used => used.label)
    for _ in 0..strips_a_document {
      (cuts, labels) = (draw_cuts(spans, edit rng), draw_labels(in_use, edit rng))
      allowed = allowed_time(spans, cuts, labels)
      time = timing.best_of(3, () => {
        if layers.overlap_counts(cuts, labels).size != cuts.size - 1 { panic("a part is missing") }
      })

      if time > allowed {
        Log.line("{cuts.size - 1} parts for {labels.size} labels take {time}, not {allowed}")
        panic("a strip is too slow")
      }

      highest_share = max(highest_share, time.float_seconds() / allowed.float_seconds())
    }
  }

  Console.print("no strip took over {(100.0 * highest_share).to_fixed(0)}% of its allowed time")
}

fn allowed_time(spans: [Span], cuts: [Int], labels: [Int]) -> Duration {
  var in_strip = List.filled(family_count * family_size, 0)
  for span in spans {
    if span.start < cuts[cuts.size - 1] and cuts[0] < span.end { in_strip[span.label] += 1 }
  }

  steps = labels.size + Set.of(labels).keys().sum(label => min(cuts.size - 1, in_strip[label]))
  max_step_time * steps + max_time_for_1000_cuts * cuts.size.ceil_div(1000)
}

// It has anything from one label for all of its spans, to as many labels as spans.
fn draw_family(family: Int, edit rng: random.Rng) -> List<Span> {
  label_count = 1 << (3 * rng.below(family_bits / 3 + 1))
  shape = Shape.all[rng.below(Shape.all.size)]
  List.filled_by(family_size, _ => {
    (start, size) = match shape {
      :short => (rng.below(length), rng.below(10))
      :long => (rng.below(length), rng.below(length))
      :mixed => (rng.below(length), rng.below(1 << rng.below(31)))
      :crowded => (length / 4 * rng.below(4), rng.below(2))
    }

    Span { start, end: start + size, label: family * family_size + rng.below(label_count) }
  })
}

// The strip begins where a span does, at any zoom. Its cuts are uneven, and repeat when it's
// narrow.
fn draw_cuts(spans: [Span], edit rng: random.Rng) -> List<Int> {
  first = spans[rng.below(spans.size)].start
  (parts, width) = (1 << rng.below(17), length >> rng.below(1 + rng.below(31)))
  [first] + List.filled_by(parts, _ => first + rng.below(width)).sorted()
}

// Returns every label or one family's, in any order. Some repeat, and some may have no span.
fn draw_labels(in_use: [Int], edit rng: random.Rng) -> List<Int> {
  (is_all, family) = (rng.chance(0.25), rng.below(family_count))
  var labels = in_use.filter(label => is_all or label / family_size == family)
  for _ in 0..rng.below(1 << rng.below(12)) {
    labels.push(if rng.chance(0.5) { labels[0] } else { rng.below(family_count * family_size) })
  }

  rng.shuffle(edit labels)
  labels
}

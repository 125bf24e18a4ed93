// Queries by label, with answers that were worked out by hand.
import spanindex { Index, Layers, Neighbor }
import ./samples { span }

const low = Int.min_value()
const high = Int.max_value()

// Label 1 is a sentence, 2 a word, 3 a person, 4 a link and 5 a bookmark.
fn text_layers() -> Layers {
  built = Index.of([
    span(0, 38, 1),
    span(42, 53, 1),
    span(0, 3, 2),
    span(4, 12, 2),
    span(0, 12, 3),
    span(22, 37, 4),
    span(22, 37, 3),
    span(22, 29, 2),
    span(42, 44, 2),
    span(22, 37, 3),
    span(29, 29, 5),
  ])

  Layers.of(if each(false, true) { Index.from_bytes(copy built.bytes()) } else { built })
}

fn limit_layers() -> Layers {
  Layers.of(Index.of([span(low, low + 1, high), span(high - 1, high, low), span(low, high, 0)]))
}

fn counts(layers: Layers) -> List<(Int, Int)> {
  layers.labels().map(used => (used.label, Int(used.count)))
}

test "the labels in use are listed from lowest to highest, with their numbers of spans" {
  expect counts(text_layers()) == [(1, 2), (2, 4), (3, 3), (4, 1), (5, 1)]
  expect counts(limit_layers()) == [(low, 1), (0, 1), (high, 1)]
  expect Layers.of(Index.of([])).labels().is_empty()
}

test "a closer span of another label doesn't hide the one before or after" {
  layers = text_layers()
  expect layers.after(39, [1])?.id == 1 and layers.after(39, [1, 2, 3, 4, 5])?.id == 8
  expect layers.before(42, [3])?.id == 6 and layers.before(36, [3])?.id == 4
  expect layers.after(23, [3]) is none
  expect layers.before(42, [3, 4])?.id == 5 and layers.after(13, [3, 4])?.id == 5
}

fn id_and_gap(found: Neighbor?) -> (Int, u64)? {
  found.map(neighbor => (Int(neighbor.entry.id), neighbor.gap))
}

test "the nearest chosen span comes with its exact gap" {
  layers = text_layers()
  expect id_and_gap(layers.nearest(16, 18, [3])) == (4, 4)
  expect id_and_gap(layers.nearest(16, 18, [3, 2])) == (7, 4)
  expect id_and_gap(layers.nearest(24, 25, [3])) == (4, 12)
  expect layers.nearest(24, 25, [4]) is none
  expect id_and_gap(limit_layers().nearest(high - 1, high, [high]))
    == (0, 18_446_744_073_709_551_613)
}

// Queries by label, with answers that were worked out by hand.
import sim
import spanindex { Entry, Index, Layers, Neighbor, Span }
import tasks
import ./helpers { Enough, built_or_loaded, ids, text_layers }
import ./samples { span }

const low = Int.min_value()
const high = Int.max_value()

fn limit_layers() -> Layers {
  Layers.of(Index.of([span(low, low + 1, high), span(high - 1, high, low), span(low, high, 0)]))
}

fn counts(layers: Layers) -> List<(Int, Int)> {
  layers.labels().map(used => (used.label, Int(used.count)))
}

test "the labels in use are listed from lowest to highest, with their numbers of spans" {
  expect counts(text_layers()) == [(1, 2), (2, 4), (3, 3), (4, 1), (5, 1)]
  expect counts(limit_layers()) == [(low, 1), (0, 1), (high, 1)]
  expect Layers.of(Index.of([])).labels().is_empty()
}

test "a label that's left out is 0" {
  layers = built_or_loaded([Span { start: 0, end: 4 }, span(2, 6, -1), span(3, 8, 0)])
  expect counts(layers) == [(-1, 1), (0, 2)]
  expect ids(layers.covering(3, [0])) == [0, 2]
}

test "a closer span of another label doesn't hide the one before or after" {
  layers = text_layers()
  expect layers.after(39, [1])?.id == 1 and layers.after(39, [1, 2, 3, 4, 5])?.id == 8
  expect layers.before(42, [3])?.id == 6 and layers.before(36, [3])?.id == 4
  expect layers.after(23, [3]) is none
  expect layers.before(42, [3, 4])?.id == 5 and layers.after(13, [3, 4])?.id == 5
}

fn id_and_gap(found: Neighbor?) -> (Int, u64)? {
  found.map(neighbor => (Int(neighbor.entry.id), neighbor.gap))
}

test "the nearest chosen span comes with its exact gap" {
  layers = text_layers()
  expect id_and_gap(layers.nearest(16, 18, [3])) == (4, 4)
  expect id_and_gap(layers.nearest(16, 18, [3, 2])) == (7, 4)
  expect id_and_gap(layers.nearest(24, 25, [3])) == (4, 12)
  expect layers.nearest(24, 25, [4]) is none
  expect id_and_gap(limit_layers().nearest(high - 1, high, [high]))
    == (0, 18_446_744_073_709_551_613)
}

test "a bookmark is its own position's neighbor only if its label is chosen" {
  layers = built_or_loaded([span(0, 5, 1), span(5, 9, 1), span(5, 5, 2), span(5, 5, 3)])
  expect layers.before(5, [1])?.id == 0 and layers.after(5, [1])?.id == 1
  expect id_and_gap(layers.nearest(5, 5, [1])) == (1, 0)
  expect layers.before(5, [1, 2, 3])?.id == 2 and layers.after(5, [1, 2, 3])?.id == 2
  expect id_and_gap(layers.nearest(5, 5, [1, 2, 3])) == (2, 0)
}

test "overlaps keep their usual order, however the labels are named" {
  layers = text_layers()
  expect ids(layers.overlapping(3, 25, [3, 4])) == [4, 5, 6, 9]
  expect ids(layers.overlapping(3, 25, [4, 3, 3, 99])) == [4, 5, 6, 9]
}

test "a chosen span that merely touches the window is left out, even if it's empty" {
  layers = text_layers()
  expect layers.overlapping(12, 22, [3, 4]).is_empty()
  expect ids(layers.overlapping(28, 30, [5])) == [10]
  expect layers.overlapping(29, 30, [5]).is_empty()
}

test "a visit by label that fails stops the query" {
  layers = text_layers()
  var seen = List<Entry>()
  expect layers.each_overlapping(3, 25, [3, 4], entry => {
    seen.push(entry)
    if seen.size == 2 { fail Enough {} }
  }) fails Enough {}

  expect ids(seen) == [4, 5]
}

test "a visit may query the same layers" {
  sentences = [span(0, 20, 1), span(20, 45, 1), span(45, 60, 1)]
  layers = built_or_loaded(sentences + [span(2, 9, 3), span(15, 25, 3), span(38, 45, 3)])
  var found = List<(Int, List<Int>)>()
  layers.each_overlapping(0, 60, [1], sentence => {
    found.push((sentence.id, ids(layers.overlapping(sentence.start, sentence.end, [3]))))
  })

  expect found == [(0, [3, 4]), (1, [4, 5]), (2, [])]
}

test "a tighter span of another label doesn't hide those that cover a point" {
  layers = text_layers()
  expect layers.tightest(24, [1])?.id == 0 and layers.tightest(24, [3])?.id == 6
  expect layers.tightest(24, [3, 4])?.id == 5 and layers.tightest(24, [1, 2, 3, 4, 5])?.id == 7
  expect ids(layers.covering(24, [2, 1])) == [0, 7]
  expect layers.covering(29, [5]).is_empty()
  expect limit_layers().tightest(low, [low, 0])?.id == 2
}

test "all the spans of some labels are listed, even those that no window overlaps" {
  expect ids(text_layers().entries([3, 1])) == [0, 4, 6, 9, 1]
  layers = Layers.of(Index.of([span(high, high, 1), span(low, low, 2), span(low, low, 1)]))
  expect ids(layers.entries([1])) == [2, 0]
}

test "no labels, or one that no span has, match nothing" {
  layers = text_layers()
  labels = List.filled(each(0, 1), 99)
  expect layers.entries(labels).is_empty() and layers.overlapping(0, 60, labels).is_empty()
  layers.each_overlapping(0, 60, labels, _ => { fail Enough {} })
  expect layers.covering(24, labels).is_empty() and layers.tightest(24, labels) is none
  expect layers.before(60, labels) is none and layers.after(0, labels) is none
  expect layers.nearest(39, 40, labels) is none
}

test "a window that ends before it starts is a panic, whatever the labels are" {
  sim.allow_panics(3)
  layers = text_layers()
  labels = List.filled(each(0, 1), 3)
  expect tasks.isolated(() => layers.overlapping(25, 24, labels)) fails tasks.StopReport { .. }
  expect tasks.isolated(
    () => layers.each_overlapping(25, 24, labels, _ => {})
  ) fails tasks.StopReport { .. }
  expect tasks.isolated(() => layers.nearest(25, 24, labels)) fails tasks.StopReport { .. }
}

// Queries by label, with answers that were worked out by hand.
import sim
import spanindex { Entry, Index, Layers, Neighbor, Span }
import tasks
import ./samples { span }

const low = Int.min_value()
const high = Int.max_value()

// Label 1 is a sentence, 2 a word, 3 a person, 4 a link and 5 a bookmark.
fn text_layers() -> Layers {
  built_or_loaded([
    span(0, 38, 1),
    span(42, 53, 1),
    span(0, 3, 2),
    span(4, 12, 2),
    span(0, 12, 3),
    span(22, 37, 4),
    span(22, 37, 3),
    span(22, 29, 2),
    span(42, 44, 2),
    span(22, 37, 3),
    span(29, 29, 5),
  ])
}

fn built_or_loaded(spans: [Span]) -> Layers {
  built = Index.of(spans)
  Layers.of(if each(false, true) { Index.from_bytes(copy built.bytes()) } else { built })
}

fn limit_layers() -> Layers {
  Layers.of(Index.of([span(low, low + 1, high), span(high - 1, high, low), span(low, high, 0)]))
}

fn counts(layers: Layers) -> List<(Int, Int)> {
  layers.labels().map(used => (used.label, Int(used.count)))
}

test "the labels in use are listed from lowest to highest, with their numbers of spans" {
  expect counts(text_layers()) == [(1, 2), (2, 4), (3, 3), (4, 1), (5, 1)]
  expect counts(limit_layers()) == [(low, 1), (0, 1), (high, 1)]
  expect Layers.of(Index.of([])).labels().is_empty()
}

test "a closer span of another label doesn't hide the one before or after" {
  layers = text_layers()
  expect layers.after(39, [1])?.id == 1 and layers.after(39, [1, 2, 3, 4, 5])?.id == 8
  expect layers.before(42, [3])?.id == 6 and layers.before(36, [3])?.id == 4
  expect layers.after(23, [3]) is none
  expect layers.before(42, [3, 4])?.id == 5 and layers.after(13, [3, 4])?.id == 5
}

fn id_and_gap(found: Neighbor?) -> (Int, u64)? {
  found.map(neighbor => (Int(neighbor.entry.id), neighbor.gap))
}

test "the nearest chosen span comes with its exact gap" {
  layers = text_layers()
  expect id_and_gap(layers.nearest(16, 18, [3])) == (4, 4)
  expect id_and_gap(layers.nearest(16, 18, [3, 2])) == (7, 4)
  expect id_and_gap(layers.nearest(24, 25, [3])) == (4, 12)
  expect layers.nearest(24, 25, [4]) is none
  expect id_and_gap(limit_layers().nearest(high - 1, high, [high]))
    == (0, 18_446_744_073_709_551_613)
}

fn ids(entries: [Entry]) -> List<Int> { entries.map(entry => Int(entry.id)) }

test "overlaps keep their usual order, however the labels are named" {
  layers = text_layers()
  expect ids(layers.overlapping(3, 25, [3, 4])) == [4, 5, 6, 9]
  expect ids(layers.overlapping(3, 25, [4, 3, 3, 99])) == [4, 5, 6, 9]
}

test "a chosen span that merely touches the window is left out, even if it's empty" {
  layers = text_layers()
  expect layers.overlapping(12, 22, [3, 4]).is_empty()
  expect ids(layers.overlapping(28, 30, [5])) == [10]
  expect layers.overlapping(29, 30, [5]).is_empty()
}

data Enough {}

test "a visit by label that fails stops the query" {
  layers = text_layers()
  var seen = List<Entry>()
  expect layers.each_overlapping(3, 25, [3, 4], entry => {
    seen.push(entry)
    if seen.size == 2 { fail Enough {} }
  }) fails Enough {}

  expect ids(seen) == [4, 5]
}

test "a tighter span of another label doesn't hide those that cover a point" {
  layers = text_layers()
  expect layers.tightest(24, [1])?.id == 0 and layers.tightest(24, [3])?.id == 6
  expect layers.tightest(24, [3, 4])?.id == 5 and layers.tightest(24, [1, 2, 3, 4, 5])?.id == 7
  expect ids(layers.covering(24, [2, 1])) == [0, 7]
  expect layers.covering(29, [5]).is_empty()
  expect limit_layers().tightest(low, [low, 0])?.id == 2
}

test "all the spans of some labels are listed, even those that no window overlaps" {
  expect ids(text_layers().entries([3, 1])) == [0, 4, 6, 9, 1]
  layers = Layers.of(Index.of([span(high, high, 1), span(low, low, 2), span(low, low, 1)]))
  expect ids(layers.entries([1])) == [2, 0]
}

test "no labels, or one that no span has, match nothing" {
  layers = text_layers()
  labels = List.filled(each(0, 1), 99)
  expect layers.entries(labels).is_empty() and layers.overlapping(0, 60, labels).is_empty()
  layers.each_overlapping(0, 60, labels, _ => { fail Enough {} })
  expect layers.covering(24, labels).is_empty() and layers.tightest(24, labels) is none
  expect layers.before(60, labels) is none and layers.after(0, labels) is none
  expect layers.nearest(39, 40, labels) is none
}

test "a window that ends before it starts is a panic, whatever the labels are" {
  sim.allow_panics(3)
  layers = text_layers()
  labels = List.filled(each(0, 1), 3)
  expect tasks.isolated(() => layers.overlapping(25, 24, labels)) fails tasks.StopReport { .. }
  expect tasks.isolated(
    () => layers.each_overlapping(25, 24, labels, _ => {})
  ) fails tasks.StopReport { .. }
  expect tasks.isolated(() => layers.nearest(25, 24, labels)) fails tasks.StopReport { .. }
}

test "a strip counts a span in every part that it overlaps" {
  layers = text_layers()
  cuts = [0, 10, 20, 30, 40, 50, 60]
  expect layers.overlap_counts(cuts, [2]) == [2, 1, 1, 0, 1, 0]
  expect layers.overlap_counts(cuts, [1]) == [1, 1, 1, 1, 1, 1]
  expect layers.overlap_counts(cuts, [4, 3]) == [1, 1, 3, 3, 0, 0]
  expect layers.overlap_counts(cuts, [3, 99, 4, 3]) == [1, 1, 3, 3, 0, 0]
  expect layers.overlap_counts(cuts, [1, 2, 3, 4, 5]) == [4, 3, 6, 4, 2, 1]
}

test "cuts may be uneven, and may cover less than the text or more" {
  layers = text_layers()
  expect layers.overlap_counts([5, 25, 26, 43], [2, 3]) == [5, 3, 4]
  expect layers.overlap_counts([-100, -50, 100, 200], [1, 2]) == [0, 6, 0]
}

test "a part between equal cuts counts the spans that it's strictly inside" {
  layers = text_layers()
  expect layers.overlap_counts([23, 24, 24, 25], [3]) == [2, 2, 2]
  expect layers.overlap_counts([15, 15], [2]) == [0] and layers.overlap_counts([15, 15], [1]) == [1]
  expect layers.overlap_counts([22, 22, 37, 37], [3]) == [0, 2, 0]
}

test "a span isn't counted in a part that it merely touches, even if either is empty" {
  layers = text_layers()
  expect layers.overlap_counts([0, 12, 22, 37, 40], [3]) == [1, 0, 2, 0]
  expect layers.overlap_counts([28, 29, 29, 30], [5]) == [0, 0, 0]

  // The sentence is around the bookmark, and a word ends at it.
  expect layers.overlap_counts([29, 29], [1, 2, 5]) == [1]
}

test "a strip with nothing to count has zeros, and one with no parts has no numbers" {
  layers = text_layers()
  expect layers.overlap_counts([0, 30, 60], List.filled(each(0, 1), 99)) == [0, 0]
  expect built_or_loaded([]).overlap_counts([0, 30, 60], [2]) == [0, 0]
  expect layers.overlap_counts([], [2]).is_empty() and layers.overlap_counts([10], [2]).is_empty()
}

test "a cut that's lower than the one before is a panic, whatever the labels are" {
  sim.allow_panics(1)
  layers = text_layers()
  labels = List.filled(each(0, 1), each(3, 99))
  expect tasks.isolated(() => layers.overlap_counts([0, 30, 20], labels)) fails tasks.StopReport {
    ..,
  }
}

test "a strip may reach the limits of Int" {
  spans = [span(low, low + 1, high), span(high - 2, high - 1, low), span(low, high - 1, 0)]
  layers = built_or_loaded(spans)
  expect layers.overlap_counts([low, 0, high], [low, 0, high]) == [2, 2]
  expect layers.overlap_counts([low, 0, high], [high]) == [1, 0]
  expect layers.overlap_counts([low, high], [low, 0, high]) == [3]
}

test "touching decides a count, where each span has a label of its own" {
  layers = built_or_loaded([span(0, 10, 1), span(10, 10, 2), span(5, 5, 3), span(10, 25, 4)])
  all = [1, 2, 3, 4]
  expect layers.overlap_counts([0, 5, 10, 10, 20, 20, 30], all) == [1, 1, 0, 1, 1, 1]
  expect layers.overlap_counts([4, 6, 11], all) == [2, 3]
  expect layers.overlap_counts([4, 6, 11], [3, 2, 2]) == [1, 1]
  expect layers.overlap_counts([9, 10, 10, 11], [2]) == [0, 0, 0]
}

test "a bookmark needs a length of 1 to show at every zoom" {
  layers = built_or_loaded([span(29, 29, 1), span(29, 30, 2)])
  expect layers.overlap_counts([20, 30, 40], [each(1, 2)]) == [1, 0]
  expect layers.overlap_counts([28, 29, 29, 30, 30, 31], [1]) == [0, 0, 0, 0, 0]
  expect layers.overlap_counts([28, 29, 29, 30, 30, 31], [2]) == [0, 0, 1, 0, 0]
}

test "empty spans and repeated cuts at the limits of Int" {
  spans = [span(low, high, 0), span(low, low, 1), span(high, high, 2), span(high - 1, high, 3)]
  cuts = [low, low, 0, high - 1, high, high]
  expect built_or_loaded(spans).overlap_counts(cuts, [0, 1, 2, 3]) == [0, 1, 1, 2, 0]
}

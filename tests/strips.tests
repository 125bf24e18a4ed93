// Counts for a strip, with answers that were worked out by hand.
import sim
import tasks
import ./helpers { built_or_loaded, text_layers }
import ./samples { span }

const low = Int.min_value()
const high = Int.max_value()

test "a strip counts a span in every part that it overlaps" {
  layers = text_layers()
  cuts = [0, 10, 20, 30, 40, 50, 60]
  expect layers.overlap_counts(cuts, [2]) == [2, 1, 1, 0, 1, 0]
  expect layers.overlap_counts(cuts, [1]) == [1, 1, 1, 1, 1, 1]
  expect layers.overlap_counts(cuts, [4, 3]) == [1, 1, 3, 3, 0, 0]
  expect layers.overlap_counts(cuts, [3, 99, 4, 3]) == [1, 1, 3, 3, 0, 0]
  expect layers.overlap_counts(cuts, [1, 2, 3, 4, 5]) == [4, 3, 6, 4, 2, 1]
}

test "a label may have fewer spans than the strip has parts, as many, or more" {
  layers = built_or_loaded([
    span(0, 30, 2),
    span(5, 10, 2),
    span(0, 30, 3),
    span(5, 10, 3),
    span(10, 21, 3),
    span(0, 30, 4),
    span(5, 10, 4),
    span(10, 21, 4),
    span(25, 25, 4),
  ])

  cuts = [0, 10, 20, 30]
  expect layers.overlap_counts(cuts, [2]) == [2, 1, 1]
  expect layers.overlap_counts(cuts, [3]) == [2, 2, 2]
  expect layers.overlap_counts(cuts, [4]) == [2, 2, 3]
  expect layers.overlap_counts(cuts, [2, 3, 4]) == [6, 5, 6]
}

test "cuts may be uneven, and may cover less than the text or more" {
  layers = text_layers()
  expect layers.overlap_counts([5, 25, 26, 43], [2, 3]) == [5, 3, 4]
  expect layers.overlap_counts([-100, -50, 100, 200], [1, 2]) == [0, 6, 0]
}

test "a part between equal cuts counts the spans that it's strictly inside" {
  layers = text_layers()
  expect layers.overlap_counts([23, 24, 24, 25], [3]) == [2, 2, 2]
  expect layers.overlap_counts([15, 15], [2]) == [0] and layers.overlap_counts([15, 15], [1]) == [1]
  expect layers.overlap_counts([22, 22, 37, 37], [3]) == [0, 2, 0]
}

test "a span isn't counted in a part that it merely touches, even if either is empty" {
  layers = text_layers()
  expect layers.overlap_counts([0, 12, 22, 37, 40], [3]) == [1, 0, 2, 0]
  expect layers.overlap_counts([28, 29, 29, 30], [5]) == [0, 0, 0]

  // The sentence is around the bookmark, and a word ends at it.
  expect layers.overlap_counts([29, 29], [1, 2, 5]) == [1]
}

test "a strip with nothing to count has zeros, and one with no parts has no numbers" {
  layers = text_layers()
  expect layers.overlap_counts([0, 30, 60], List.filled(each(0, 1), 99)) == [0, 0]
  expect built_or_loaded([]).overlap_counts([0, 30, 60], [2]) == [0, 0]
  expect layers.overlap_counts([], [2]).is_empty() and layers.overlap_counts([10], [2]).is_empty()
}

test "a cut that's lower than the one before is a panic, whatever the labels are" {
  sim.allow_panics(1)
  layers = text_layers()
  labels = List.filled(each(0, 1), each(3, 99))
  expect tasks.isolated(() => layers.overlap_counts([0, 30, 20], labels)) fails tasks.StopReport {
    ..,
  }
}

test "a strip may reach the limits of Int" {
  spans = [span(low, low + 1, high), span(high - 2, high - 1, low), span(low, high - 1, 0)]
  layers = built_or_loaded(spans)
  expect layers.overlap_counts([low, 0, high], [low, 0, high]) == [2, 2]
  expect layers.overlap_counts([low, 0, high], [high]) == [1, 0]
  expect layers.overlap_counts([low, high], [low, 0, high]) == [3]
}

test "touching decides a count, where each span has a label of its own" {
  layers = built_or_loaded([span(0, 10, 1), span(10, 10, 2), span(5, 5, 3), span(10, 25, 4)])
  all = [1, 2, 3, 4]
  expect layers.overlap_counts([0, 5, 10, 10, 20, 20, 30], all) == [1, 1, 0, 1, 1, 1]
  expect layers.overlap_counts([4, 6, 11], all) == [2, 3]
  expect layers.overlap_counts([4, 6, 11], [3, 2, 2]) == [1, 1]
  expect layers.overlap_counts([9, 10, 10, 11], [2]) == [0, 0, 0]
}

test "a bookmark needs a length of 1 to show at every zoom" {
  layers = built_or_loaded([span(29, 29, 1), span(29, 30, 2)])
  expect layers.overlap_counts([20, 30, 40], [each(1, 2)]) == [1, 0]
  expect layers.overlap_counts([28, 29, 29, 30, 30, 31], [1]) == [0, 0, 0, 0, 0]
  expect layers.overlap_counts([28, 29, 29, 30, 30, 31], [2]) == [0, 0, 1, 0, 0]
}

test "empty spans and repeated cuts at the limits of Int" {
  spans = [span(low, high, 0), span(low, low, 1), span(high, high, 2), span(high - 1, high, 3)]
  cuts = [low, low, 0, high - 1, high, high]
  expect built_or_loaded(spans).overlap_counts(cuts, [0, 1, 2, 3]) == [0, 1, 1, 2, 0]
}

import random

fn expect_counts(marks: [Int], positions: [Int]) {
  ruler = Ruler.of(marks.sorted())
  for position in positions {
    expect ruler.count_through(position) == marks.count(mark => mark <= position)
  }
}

test "any marks are counted rightly" (marks: List<Int>, position: Int) {
  expect_counts(marks, marks + [position])
}

test "marks are counted at every spacing, with and without some that are far out" {
  var rng = random.new(1)
  length = each(1, 300, 40_000, 1 << 24, 1 << 62)
  limits = [Int.min_value(), Int.max_value()]
  var marks = List.filled_by(each(21, 600), _ => rng.below(length))
  positions = marks.flat_map(mark => [mark - 1, mark, mark + 1])
  if each(false, true) { marks.extend(limits) }
  expect_counts(marks, positions + limits)
}

test "evenly spread marks get small cells, even if one is far out" {
  ruler = Ruler.of(List.filled_by(1000, i => 5_000_000 + 37 * i) + [Int.max_value()])
  firsts = (try ruler.cells).firsts
  for cell in 1..firsts.size { expect firsts[cell] - firsts[cell - 1] <= lanes }
}

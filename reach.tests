import random

test "the leaves that reach past a position are visited, in trees of each height" {
  var rng = random.new(1)
  ends = List.filled_by(each(0, 1, 32, 33, 1024, 1025), i => i + rng.below(1 << rng.below(11)))
  reach = Reach.of(ends)
  for position in [Int.min_value(), 0, 31, 32, 500, 1023, 1024, 1500, Int.max_value()] {
    leaf_count = (position.clamp(-1, ends.size - 1)) + 1
    var visited = List<Int>()
    var walk = reach.walk(position, leaf_count, is_exact: true)
    while walk.next() is some(number) { visited.push(number) }
    expect visited == List.filled_by(leaf_count, i => i).filter(i => ends[i] > position)
    expect walk.passed_over == (ends.filter(end => end <= position).max() else Int.min_value())
  }
}

test "the last leaf that reaches past a position is found, however far back it is" {
  var rng = random.new(1)
  ends = List.filled_by(each(0, 1, 32, 33, 1024, 1025, 2100), _ => rng.below(1 << rng.below(20)))
  reach = Reach.of(ends)
  for position in [Int.min_value(), 100, 100_000, 500_000, Int.max_value()] {
    for count in 0..=ends.size {
      expected = ends[..count].find_last_where(end => end > position)
      expect reach.last_reaching(position, count) == expected
    }
  }
}

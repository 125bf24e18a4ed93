test "a tally has the sum of what was added to each part" (parts: u8, runs: List<(u8, u8, u8)>) {
  var tally = Tally.new(parts), expected = List<Size>.filled(parts, 0)
  for (a, b, amount) in runs {
    ends = [a, b].map(end => Int(end) % (Int(parts) + 1)).sorted()
    tally.add(ends[0], ends[1], amount)
    for part in ends[0]..ends[1] { expected[part] += amount }
  }

  expect tally.totals() == expected
}

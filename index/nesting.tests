test "a row's parent is the last earlier one that doesn't end sooner" (steps: [u8; 32]) {
  (base, spacing) =
    (each(Int.min_value(), 0, Int.max_value() - (1 << 40)), each(1, 257, 258, 1 << 32))
  var ends = [0; page_rows]
  for k in 0..page_rows { ends[k] = base + Int(steps[k]) * spacing }
  parents = parents_by(ends, base)
  for k in 0..page_rows {
    expect parents[k] == (ends[..k].find_last_where(end => end >= ends[k]) else 0)
  }
}

test "sums go all the way up, even if each row is inside the last" (
  numbers: [u8; 32],
  choices: [u8; 32],
) {
  is_deepest = each(false, true)
  var parents = [u16(0); page_rows], own = [u16(0); page_rows], expected = [u16(0); page_rows]
  for k in 1..page_rows {
    parents[k] = u16(if is_deepest { k - 1 } else { Int(choices[k]) % k })
    own[k] = numbers[k]
    expected[k] = expected[parents[k]] + numbers[k]
  }

  expect sums_to_top(own, parents) == expected
}

test "an offset is from the parent's start, even if the starts are out of order" (
  steps: [u16; 32],
) {
  spacing = each(1, 2)
  var starts = [0; page_rows], parents = [u16(0); page_rows]
  for k in 1..page_rows {
    (starts[k], parents[k]) = (Int(steps[k]) * spacing, u16(k / 2))
  }

  if each(false, true) { starts.sort() }
  offsets = offsets_by(starts, parents, page_rows)
  for k in 0..page_rows {
    expect span.advance(starts[parents[k]], offsets[k]) == starts[k]
  }
}

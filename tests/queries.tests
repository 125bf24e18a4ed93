// The rules of SPEC.md, NOTES.md and README.md, with answers that were worked out by hand.
import sim
import spanindex { Entry, Index }
import tasks
import ./helpers { Enough, ids }
import ./plain
import ./samples { Shape, span }

test "ranges that merely touch don't overlap" {
  index = Index.of([span(0, 10), span(10, 20), span(20, 30)])
  expect ids(index.overlapping(10, 20)) == [1]
  expect ids(index.overlapping(9, 21)) == [0, 1, 2]
  expect ids(index.covering(10)) == [1]
  expect index.covering(30).is_empty()
}

test "duplicates are all returned, in the order they were added" {
  index = Index.of([span(3, 8, 70), span(3, 8, -5), span(3, 8, 70)])
  expect index.overlapping(7, 9).map(entry => entry.label) == [70, -5, 70]
  expect ids(index.covering(3)) == [0, 1, 2]
}

test "a span is found though it's stored under only one of those that enclose it" {
  index = Index.of([span(0, 10), span(4, 14), span(5, 6)])
  expect ids(index.overlapping(5, 6)) == [0, 1, 2]
}

test "an empty span or window overlaps only what it's strictly inside" {
  index = Index.of([span(5, 5), span(0, 10)])
  expect ids(index.overlapping(4, 6)) == [1, 0]
  expect ids(index.overlapping(5, 6)) == [1] and ids(index.overlapping(4, 5)) == [1]
  expect ids(index.overlapping(5, 5)) == [1] and ids(index.covering(5)) == [1]
  expect index.overlapping(0, 0).is_empty() and index.overlapping(10, 10).is_empty()
}

test "the tightest span is the shortest, even if another is nested more deeply" {
  index = Index.of([span(0, 100), span(10, 90), span(20, 80), span(70, 110)])
  expect index.tightest(50)?.id == 2
  expect index.tightest(75)?.id == 3
  expect index.tightest(110) is none
}

test "of equally short spans, the earliest added is the tightest" {
  expect Index.of([span(0, 10), span(5, 15)]).tightest(7)?.id == 0
  expect Index.of([span(5, 15), span(0, 10)]).tightest(7)?.id == 0
  expect Index.of([span(0, 99), span(5, 15, 2), span(5, 15, 1)]).tightest(7)?.label == 2
}

test "an empty span is never the tightest" {
  expect Index.of([span(5, 5), span(0, 10)]).tightest(5)?.id == 1
}

test "the nearest span may be on either side of a gap" {
  index = Index.of([span(0, 10), span(20, 30)])
  expect index.nearest(12, 13)?.entry.id == 0 and index.nearest(12, 13)?.gap == 2
  expect index.nearest(16, 19)?.entry.id == 1 and index.nearest(16, 19)?.gap == 1
  expect index.before(9) is none and index.after(21) is none
}

test "a span that touches the window is a neighbor, and one that overlaps it isn't" {
  index = Index.of([span(0, 100), span(10, 20), span(25, 40), span(50, 60)])
  expect index.nearest(20, 30)?.entry.id == 1 and index.nearest(20, 30)?.gap == 0
  expect index.nearest(19, 30)?.entry.id == 3
  expect index.nearest(19, 51) is none
}

test "the span that ends last before a position may be under any span that covers it" {
  index = Index.of([span(0, 60), span(1, 48), span(5, 70), span(6, 20)])
  expect index.before(50)?.id == 1
}

test "of equally near spans, the shortest is chosen, and then the earliest added" {
  expect Index.of([span(0, 10), span(20, 25)]).nearest(14, 16)?.entry.id == 1
  expect Index.of([span(0, 10), span(20, 30)]).nearest(14, 16)?.entry.id == 0
  expect Index.of([span(20, 30), span(0, 10)]).nearest(14, 16)?.entry.id == 0
  expect Index.of([span(0, 10), span(7, 10), span(7, 10)]).before(15)?.id == 1
  expect Index.of([span(20, 30), span(20, 22), span(20, 22)]).after(15)?.id == 1
}

test "a gap can be too wide for an Int" {
  (low, high) = (Int.min_value(), Int.max_value())
  expect Index.of([span(low, low)]).nearest(high, high)?.gap == u64.max_value()
}

test "a bookmark is its own position's neighbor" {
  index = Index.of([span(0, 5, 1), span(5, 9, 1), span(5, 5, 2), span(5, 5, 3)])
  expect index.before(5)?.id == 2 and index.after(5)?.id == 2
  expect index.nearest(5, 5)?.entry.id == 2 and index.nearest(5, 5)?.gap == 0
}

test "a window that ends before it starts is a panic, even if the index is empty" {
  sim.allow_panics(3)
  index = Index.of(List.filled(each(0, 1), span(0, 30)))
  expect tasks.isolated(() => index.overlapping(25, 24)) fails tasks.StopReport { .. }
  expect tasks.isolated(() => index.each_overlapping(25, 24, _ => {})) fails tasks.StopReport { .. }
  expect tasks.isolated(() => index.nearest(25, 24)) fails tasks.StopReport { .. }
}

test "a window may end where it starts" {
  expect ids(Index.of([span(0, 30)]).overlapping(24, 24)) == [0]
}

test "a span that ends before it starts is a panic" {
  sim.allow_panics(1)
  expect tasks.isolated(() => span(25, 24)) fails tasks.StopReport { .. }
}

test "a visit that fails stops the query" {
  index = Index.of([span(0, 9), span(1, 2), span(3, 4)])
  var seen = List<Entry>()
  expect index.each_overlapping(0, 9, entry => {
    seen.push(entry)
    if seen.size == 2 { fail Enough {} }
  }) fails Enough {}

  expect ids(seen) == [0, 1]
}

test "a visit can stop a query at any span, wherever that span is stored" {
  // The long span starts early, so the guides of later pages have it among their far spans.
  spans = samples.shaped(each(Shape.all), 150, 1) + [span(-70_000, 1 << 50)]
  index = Index.of(spans)
  all = plain.entries(spans)
  start = all[each(0, 100)].start
  expected = plain.overlapping(all, start, Int.max_value())
  for count in 1..=expected.size {
    var seen = List<Entry>()
    expect index.each_overlapping(start, Int.max_value(), entry => {
      seen.push(entry)
      if seen.size == count { fail Enough {} }
    }) fails Enough {}

    expect seen == expected[..count]
  }
}

import random
import ../../tests/plain
import ../../tests/samples { Shape }
import ../pack

test "each search agrees with the plain version, wherever the pages are cut" {
  spans = samples.shaped(each(Shape.all), each(0, 40, 400), 1)
  pages = Pages.of(pack.pack(spans, each(1, 50, 4096)))
  all = plain.entries(spans)
  var rng = random.new(2)
  for _ in 0..40 {
    point = samples.near_an_edge(spans, edit rng)
    var found = sink.Found {}
    each_within(pages, Bounds.of_point(point), edit found, (edit inner, entry) => inner.add(entry))
    expect found.entries == plain.covering(all, point)
    expect tightest(pages, point) == plain.tightest(all, point)
    expect before(pages, point) == plain.before(all, point)
    expect after(pages, point) == plain.after(all, point)
  }
}

test "the earliest added of many duplicates is found, wherever they begin and end" {
  (longer, count) = (each(0, 1, 31, 32, 33, 100), each(1, 2, 32, 33, 64, 500))
  earlier = List.filled_by(each(0, 5, 64), i => samples.span(i - 99, i - 98))
  duplicates = List.filled(count, samples.span(10, 20))
  pages = Pages.of(pack.pack(earlier + List.filled(longer, samples.span(10, 30)) + duplicates))
  expect after(pages, 0)?.id == earlier.size + longer
  expect before(pages, 25)?.id == earlier.size + longer
}

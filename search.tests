import random
import ./pack
import ./tests/plain
import ./tests/samples { Shape }

test "each search agrees with the plain version, wherever the pages are cut" {
  spans = samples.shaped(each(Shape.all), each(0, 40, 400), 1)
  pages = Pages.of(pack.pack(spans, each(1, 50, 4096)))
  all = plain.entries(spans)
  var rng = random.new(2)
  for _ in 0..40 {
    point = samples.near_an_edge(spans, edit rng)
    var found = sink.Found {}
    pages.each_between(point, point, edit found, (edit inner, entry) => inner.add(entry))
    expect found.entries == plain.covering(all, point)
    expect pages.tightest(point) == plain.tightest(all, point)
    expect pages.before(point) == plain.before(all, point)
    expect pages.after(point) == plain.after(all, point)
  }
}

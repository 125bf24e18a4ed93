// A new index lists the spans that it was given.
import spanindex { Index }
import ./plain
import ./samples { Shape, span }

test "an index may be empty" {
  index = Index.of([])
  expect index.size() == 0 and index.entries().is_empty()
}

test "any spans come back as they went in" (pairs: List<(Int, Int, Int)>) {
  spans = samples.between(pairs)
  index = Index.of(spans)
  expect index.size() == spans.size
  expect index.entries() == plain.entries(spans)
}

test "spans come back from small indexes, and at the size where an id needs another byte" {
  spans = samples.shaped(each(Shape.all), each(1, 14, 15, 16, 255, 256, 257, 3000), 1)
  expect Index.of(spans).entries() == plain.entries(spans)
}

test "spans can be nested deeper than any call stack" {
  spans = samples.shaped(each(Shape.onion, Shape.duplicates), 100_000, 1)
  expect Index.of(spans).entries() == plain.entries(spans)
}

test "a span inside a short one is small, however far out they both are" {
  far = 1 << 60
  outer = [span(0, 1), span(far, far + 255)]
  inner = List.filled_by(64, i => span(far + i, far + i + 1))

  // That's two more pages, each with a head of 16 bytes. A row is an offset, a length and an id.
  expect Index.of(inner + outer).bytes().size - Index.of(outer).bytes().size == 2 * (16 + 32 * 5)
}

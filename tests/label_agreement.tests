// Compares every query by label with the plain version.
import spanindex { Index, Layers }
import ./plain
import ./samples { Shape }

test "the labels in use in generated sets" (shape: Shape, count: u8, seed: Int) {
  spans = samples.shaped(shape, count, seed) + samples.of_any_widths(seed)
  expect Layers.of(Index.of(spans)).labels() == plain.labels(plain.entries(spans))
}

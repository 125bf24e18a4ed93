// What the tests that were worked by hand share. samples.tests has the generated sets of spans.
import spanindex { Entry, Index, Layers, Span }
import ./samples { span }

// A visit fails with this to stop its query.
pub data Enough {}

pub fn ids(entries: [Entry]) -> List<Int> { entries.map(entry => Int(entry.id)) }

// Label 1 is a sentence, 2 a word, 3 a person, 4 a link and 5 a bookmark.
pub fn text_layers() -> Layers {
  built_or_loaded([
    span(0, 38, 1),
    span(42, 53, 1),
    span(0, 3, 2),
    span(4, 12, 2),
    span(0, 12, 3),
    span(22, 37, 4),
    span(22, 37, 3),
    span(22, 29, 2),
    span(42, 44, 2),
    span(22, 37, 3),
    span(29, 29, 5),
  ])
}

// A test that calls this runs once on a built index, and once on a loaded one.
pub fn built_or_loaded(spans: [Span]) -> Layers {
  built = Index.of(spans)
  Layers.of(if each(false, true) { Index.from_bytes(copy built.bytes()) } else { built })
}

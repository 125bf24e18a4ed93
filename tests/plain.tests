// The plain version, which answers each query by checking every span. It's written from the words
// of SPEC.md and NOTES.md, and calls none of the package's code.
import spanindex { Entry, Span }

pub fn entries(spans: [Span]) -> List<Entry> {
  numbered = List.filled_by(spans.size, id => {
    Entry { id, start: spans[id].start, end: spans[id].end, label: spans[id].label }
  })

  numbered.sorted_by(entry => (entry.start, -length(entry), entry.id))
}

// Each of these takes the result of `entries`.

pub fn overlapping(all: [Entry], start: Int, end: Int) -> List<Entry> {
  all.filter(entry => entry.start < end and start < entry.end)
}

pub fn covering(all: [Entry], point: Int) -> List<Entry> {
  all.filter(entry => entry.start <= point < entry.end)
}

pub fn tightest(all: [Entry], point: Int) -> Entry? {
  covering(all, point).sorted_by(entry => (length(entry), entry.id)).first()
}

fn length(entry: Entry) -> i128 { i128(entry.end) - entry.start }

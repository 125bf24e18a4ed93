// The plain version, which answers each query by checking every span. It's written from the words
// of SPEC.md, NOTES.md and README.md, and calls none of the package's code.
import spanindex { Entry, LabelCount, Neighbor, Span }

pub fn entries(spans: [Span]) -> List<Entry> {
  numbered = List.filled_by(spans.size, id => {
    Entry { id, start: spans[id].start, end: spans[id].end, label: spans[id].label }
  })

  numbered.sorted_by(entry => (entry.start, -length(entry), entry.id))
}

// Each of these takes the result of `entries`.

pub fn overlapping(all: [Entry], start: Int, end: Int) -> List<Entry> {
  all.filter(entry => entry.start < end and start < entry.end)
}

pub fn overlap_counts(all: [Entry], cuts: [Int]) -> List<Size> {
  var counts = List<Size>()
  for i in 1..cuts.size { counts.push(overlapping(all, cuts[i - 1], cuts[i]).size) }
  counts
}

pub fn covering(all: [Entry], point: Int) -> List<Entry> {
  all.filter(entry => entry.start <= point < entry.end)
}

pub fn tightest(all: [Entry], point: Int) -> Entry? {
  covering(all, point).sorted_by(entry => (length(entry), entry.id)).first()
}

pub fn before(all: [Entry], position: Int) -> Entry? {
  candidates = all.filter(entry => entry.end <= position)
  candidates.min_by(entry => (-i128(entry.end), length(entry), entry.id))
}

pub fn after(all: [Entry], position: Int) -> Entry? {
  candidates = all.filter(entry => entry.start >= position)
  candidates.min_by(entry => (entry.start, length(entry), entry.id))
}

pub fn nearest(all: [Entry], start: Int, end: Int) -> Neighbor? {
  outside = all.filter(entry => not (entry.start < end and start < entry.end))
  neighbors = outside.map(entry => {
    Neighbor { entry, gap: u64(max(i128(start) - entry.end, i128(entry.start) - end)) }
  })

  neighbors.min_by(neighbor => (neighbor.gap, length(neighbor.entry), neighbor.entry.id))
}

pub fn labels(all: [Entry]) -> List<LabelCount> {
  Set.of(all.map(entry => entry.label)).keys().sorted().map(label => {
    LabelCount { label, count: all.count(entry => entry.label == label) }
  })
}

fn length(entry: Entry) -> i128 { i128(entry.end) - entry.start }

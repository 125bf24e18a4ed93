// Sorts spans into the order of `Entry.precedes`, in batches that can be sorted on separate cores
// and fit in their caches. A batch has the spans that start in one stretch of positions.
//
// The spans aren't moved into their batches. Neighbors in the input are often in the same batch, so
// it's enough to note each run of them.
import parallel
import sorted/numbers
import ../rules { is_copy_of }
import ../span { Entry, Span, distance }
import ./ruler { Ruler }

pub const usual_batch_size = 4096
const samples_per_batch = 8

// The input is divided into this many chunks for the cores to share, if it's long enough.
const usual_chunk_count = 32

// A run's numbers fit a u32 if its chunk is no longer than this.
const max_chunk_size = 1 << 31

// How far ahead of their use to ask for runs, and for the spans of a run, from memory.
const runs_ahead = 24
const spans_ahead = 96

// Spans that are side by side in a chunk, and belong to the same batch.
data Run { first: u32, size: u32 }

// A part of the input, with its runs grouped by batch. Batch b's begin at `bounds[b]`.
type Chunk { first: Size, runs: List<Run>, bounds: List<u32>, sizes: List<u32>, labels: Range }

// The lowest and highest of some numbers.
pub data Range { low: Int = Int.max_value(), high: Int = Int.min_value() }

pub spec fn Range.has_labels(self, spans: [Span]) -> Bool {
  every span in spans { @low <= span.label <= @high }
}

inline fn Range.add(edit self, number: Int) {
  (@low, @high) = (min(@low, number), max(@high, number))
}

pub type Batches {
  // How many spans each batch has. None is empty.
  pub readonly sizes: List<Size>,
  pub readonly labels: Range,
  // There are none if there's only one batch.
  chunks: List<Chunk> = [],
}

pub fn Batches.of(spans: [Span], batch_size: Size = usual_batch_size) -> Batches {
  require batch_size > 0
  claim result.labels.has_labels(spans)

  if spans.is_empty() {
    return Batches { sizes: [], labels: Range { low: 0, high: 0 } }
  }

  var labels = Range {}
  if spans.size < 2 * batch_size {
    for span in spans { labels.add(span.label) }
    return Batches { sizes: [spans.size], labels }
  }

  cuts = Ruler.of(choose_cuts(spans, spans.size / batch_size))
  chunk_size =
    spans.size.ceil_div(usual_chunk_count).clamp(min(8 * batch_size, 1 << 20), max_chunk_size)
  chunks = parallel.filled_by(spans.size.ceil_div(chunk_size), number => {
    Chunk.of(spans.chunk_up_to(number, chunk_size), number * chunk_size, cuts)
  })

  var sizes = List<Size>.filled(cuts.marks.size + 1, 0)
  for done, chunk in chunks {
    invariant labels.has_labels(spans[..min(done * chunk_size, spans.size)])

    for batch, size in chunk.sizes { sizes[batch] += size }
    labels.add(chunk.labels.low)
    labels.add(chunk.labels.high)
  }

  Batches { sizes, labels, chunks }
}

// Returns the rising positions at which the batches after the first begin. Each is the start of
// some span, and later than that of another.
fn choose_cuts(spans: [Span], batch_count: Size) -> List<Int> {
  claim ruler.is_rising(result)

  // Multiples of the golden ratio are evenly spread, but don't fall in step with the input.
  var starts = List.filled_by(batch_count * samples_per_batch, i => {
    spans[Int((u64(i) *% 0x9e37_79b9_7f4a_7c15).mul_high(u64(spans.size)))].start
  })

  numbers.sort_ints(edit starts)
  var cuts = List.filled_by(batch_count, batch => starts[batch * samples_per_batch])
  cuts.dedup()
  cuts.remove(0)
  cuts
}

simd fn Chunk.of(spans: [Span], first: Size, cuts: Ruler) -> Chunk {
  claim terminates
  claim result.labels.has_labels(spans)

  batch_count = cuts.marks.size + 1
  var found = List<(Size, Run)>(), labels = Range {}, at = 0
  var bounds = List.filled(batch_count + 1, u32(0)), sizes = List.filled(batch_count, u32(0))
  while at < spans.size {
    invariant 0 <= at <= spans.size and labels.has_labels(spans[..at])
    decreases spans.size - at

    batch = cuts.count_through(spans[at].start)
    low = cuts.marks.get(batch - 1) else Int.min_value()
    high = cuts.marks.get(batch).map(cut => cut - 1) else Int.max_value()
    from = at
    while at < spans.size and distance(low, spans[at].start) <= distance(low, high) {
      spans.prefetch(at + spans_ahead)
      labels.add(spans[at].label)
      at += 1
    }

    found.push((batch, Run { first: u32(from), size: u32(at - from) }))
    bounds[batch] += 1
    sizes[batch] += u32(at - from)
  }

  // Each bound is moved to its batch's end, and then back to its start as the runs are placed.
  for batch in 1..=batch_count { bounds[batch] += bounds[batch - 1] }
  var runs = List.filled(found.size, Run { first: 0, size: 0 })
  for (batch, run) in reverse found {
    bounds[batch] -= 1
    runs[bounds[batch]] = run
  }

  Chunk { first, runs, bounds, sizes, labels }
}

// Returns a batch's entries, in the order of their ids.
fn Batches.gather(self, spans: [Span], batch: Size) -> List<Entry> {
  claim every entry in result { is_copy_of(entry, spans) }

  if @chunks.is_empty() { return List.filled_by(spans.size, id => entry_of(spans, id)) }
  var runs = List<(Size, Size)>()
  for chunk in @chunks {
    for run in chunk.runs[chunk.bounds[batch]..chunk.bounds[batch + 1]] {
      runs.push((chunk.first + run.first, run.size))
    }
  }

  var entries = List<Entry>()
  entries.reserve_exact(@sizes[batch])
  for i, (first, size) in runs {
    if runs.get(i + runs_ahead) is some((later, _)) { spans.prefetch(later) }
    for id in first..first + size {
      spans.prefetch(min(id + spans_ahead, first + size))
      entries.push(entry_of(spans, id))
    }
  }

  entries
}

inline fn entry_of(spans: [Span], id: Size) -> Entry {
  Entry { id, start: spans[id].start, end: spans[id].end, label: spans[id].label }
}

// A batch in order. The low bits of each key say where its entry is.
pub type Sorted { entries: List<Entry>, keys: List<u64>, place_mask: u64 }

pub spec fn Sorted.is_from(self, spans: [Span]) -> Bool {
  every entry in @entries { is_copy_of(entry, spans) }
}

pub inline fn Sorted.size(self) -> Size { @keys.size }

pub inline fn Sorted.entry(self, rank: Size) -> Entry { @entries[Int(@keys[rank] & @place_mask)] }

// Sorts 64-bit keys, which is much faster than sorting whole entries. A key is the start, then the
// length with longer ones first, and then the place. Low bits of the first two are dropped to fit.
pub simd fn Batches.sorted(self, spans: [Span], batch: Size) -> Sorted {
  claim result.is_from(spans)

  entries = @gather(spans, batch)
  var starts = Range {}, longest: u64 = 0
  for entry in entries {
    starts.add(entry.start)
    longest = max(longest, entry.length())
  }

  place_bits = u64(entries.size).bit_width()
  (start_bits, start_drop) = share_of(64 - place_bits, distance(starts.low, starts.high))
  (length_bits, length_drop) = share_of(64 - place_bits - start_bits, longest)
  var keys = List.filled_by(entries.size, place => {
    start = distance(starts.low, entries[place].start) >> start_drop
    shortness = if length_bits == 0 {
      0
    } else {
      (longest - entries[place].length()) >> length_drop
    }

    (((start << length_bits) | shortness) << place_bits) | u64(place)
  })

  if not keys.is_sorted() { numbers.sort_u64s(edit keys) }
  place_mask = (u64(1) << place_bits) - 1
  if start_drop + length_drop > 0 {
    // Entries that their keys couldn't tell apart are now side by side.
    var from = 0
    for to in 1..=keys.size {
      if to < keys.size and keys[to] >> place_bits == keys[from] >> place_bits { continue }
      if to - from > 1 {
        keys[from..to].sort_with((a, b) => {
          entries[Int(a & place_mask)].precedes(entries[Int(b & place_mask)])
        })
      }

      from = to
    }
  }

  Sorted { entries, keys, place_mask }
}

// Returns how many bits of numbers up to `largest` are kept in the room that there is, and how many
// are dropped.
inline fn share_of(room: Int, largest: u64) -> (Int, Int) {
  kept = min(largest.bit_width(), room)
  (kept, largest.bit_width() - kept)
}

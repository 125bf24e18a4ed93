// Times a whole use of the package on the annotations of a long text: building the index, loading
// its bytes, and a query of each kind for every ten spans. Its arguments are the number of spans
// and the number of rounds.
import random
import spanindex { Entry, Index }
import ./corpus

data Window { start: Int, end: Int }

fn main() -> u8 {
  [first, second] = Env.args() else return usage()
  count = first.to_int() else return usage()
  rounds = second.to_int() else return usage()
  if count < 10_000 { return usage() }

  spans = corpus.generate(count)
  windows = choose_windows(count / 10, spans.max_by(span => span.end)?.end else 0)
  var checksum = 0
  for _ in 0..rounds {
    began = Clock.monotonic()
    var report = ""
    bytes = timed("build", edit report, () => copy Index.of(spans).bytes())
    size = bytes.size
    began_loading = Clock.monotonic()
    index = Index.from_bytes(bytes) catch e { panic("a new index didn't load: {e}") }
    report.add("load {(Clock.monotonic() - began_loading).ms()}, ")

    checksum = timed("overlapping", edit report, () => {
      windows.sum(window => index.overlapping(window.start, window.end).sum(entry => digest(entry)))
    })

    checksum += timed("covering", edit report, () => {
      windows.sum(window => index.covering(window.start).sum(entry => digest(entry)))
    })

    checksum += timed("tightest", edit report, () => {
      windows.sum(window => index.tightest(window.start).map(entry => digest(entry)) else 0)
    })

    checksum += timed("nearest", edit report, () => {
      windows.sum(window => {
        index.nearest(window.start, window.end).map(neighbor => digest(neighbor.entry)) else 0
      })
    })

    Console.print("{report}in all {(Clock.monotonic() - began).ms()} ms, with {size} bytes")
  }

  Console.print("checksum {checksum}")
  0
}

fn usage() -> u8 {
  Log.line("usage: reading SPANS ROUNDS, where SPANS is at least 10000")
  2
}

// The first half are at random places, and the rest move forward through the text.
fn choose_windows(count: Size, text_length: Int) -> List<Window> {
  var rng = random.new(2), reader = 0
  List.filled_by(count, i => {
    reader = (reader + rng.below(4 * text_length / count)) % text_length
    start = if i < count / 2 { rng.below(text_length) } else { reader }
    Window { start, end: start + 20 + rng.below(381) }
  })
}

inline fn digest(entry: Entry) -> Int {
  (entry.id ^ entry.start ^ entry.end ^ entry.label) & 0xffff
}

fn timed<T: Owned>(name: Str, edit report: Text, work: fn() -> T) -> T {
  began = Clock.monotonic()
  answer = work()
  report.add("{name} {(Clock.monotonic() - began).ms()}, ")
  answer
}

// Builds, saves and loads millions of spans in each of the benchmark's workloads, and compares
// queries with a scan of them all, for their answers and for their speed.
import spanindex { Entry, Index, Span }
import ../bench/workloads { Workload }
import ./support { check }

const span_count = 3_000_000

data Answers { overlapping: List<Size>, tightest: Size?, nearest: Size? }

fn main() {
  for workload in Workload.all {
    spans = workloads.generate(workload, span_count)
    index = Index.from_bytes(copy Index.of(spans).bytes())
    check(index.size() == span_count, "{workload}: the index has {index.size()} spans")
    check(index.entries().all(entry => is_copy_of(entry, spans)), "{workload}: a span changed")

    var scanning = 0s
    points = workloads.positions(spans, 10)
    for point in points {
      began = Clock.monotonic()
      expected = scan(spans, point, point + 200)
      scanning += Clock.monotonic() - began
      check(ask(index, point, point + 200) == expected, "{workload}: a wrong answer at {point}")
    }

    // In the onion, the answers themselves are millions long. Elsewhere a query takes less than a
    // thousandth of a scan's time, so this leaves room for a busy machine.
    if workload is :onion { continue }
    more_points = workloads.positions(spans, 100 * points.size)
    asking = min(time_queries(index, more_points), time_queries(index, more_points))
    Console.print("{workload}: 10 scans took {scanning}, and 1000 queries {asking}")
    check(asking < scanning, "{workload}: queries aren't 100 times as fast as a scan")
  }
}

fn time_queries(index: Index, points: [Int]) -> Duration {
  began = Clock.monotonic()
  found = points.sum(point => ask(index, point, point + 200).overlapping.size)
  check(found > 0, "no query found anything")
  Clock.monotonic() - began
}

fn is_copy_of(entry: Entry, spans: [Span]) -> Bool {
  spans[entry.id] == Span { start: entry.start, end: entry.end, label: entry.label }
}

fn ask(index: Index, start: Int, end: Int) -> Answers {
  Answers {
    overlapping: index.overlapping(start, end).map(entry => entry.id).sorted(),
    tightest: index.tightest(start)?.id,
    nearest: index.nearest(start, end)?.entry.id,
  }
}

fn scan(spans: [Span], start: Int, end: Int) -> Answers {
  var answers = Answers { overlapping: [], tightest: none, nearest: none }
  var shortest = Int.max_value(), closest = (Int.max_value(), 0)
  for id, span in spans {
    length = span.end - span.start
    if span.start <= start < span.end and length < shortest {
      (shortest, answers.tightest) = (length, id)
    }

    gap = max(start - span.end, span.start - end)
    if span.start < end and start < span.end {
      answers.overlapping.push(id)
    } else if (gap, length) < closest {
      (closest, answers.nearest) = ((gap, length), id)
    }
  }

  answers
}

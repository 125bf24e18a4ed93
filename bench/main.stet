// Times building, loading and each query. Its one argument is the number of spans.
import spanindex { Index, Span }
import ./workloads { Workload }

fn main() -> u8 {
  [argument] = Env.args() else return usage()
  count = argument.to_int() else return usage()
  if count < 10_000 { return usage() }

  print_row("", ["bytes", "build", "load", "window", "found", "tightest", "nearest"])
  for workload in Workload.all { measure(workload, count) }
  Console.print("Building an index of five spans and asking it once takes {time_tiny()}.")
  Console.print("bytes, build and load are for a span, and the rest for a query. Times are in ns.")
  0
}

fn usage() -> u8 {
  Log.line("usage: bench SPANS, where SPANS is at least 10000")
  2
}

fn measure(workload: Workload, count: Size) {
  spans = workloads.generate(workload, count)

  var began = Clock.monotonic()
  built = Index.of(spans)
  build = nanos_each(began, count)

  bytes = copy built.bytes()
  began = Clock.monotonic()
  index = Index.from_bytes(bytes) catch e { panic("a new index didn't load: {e}") }
  load = nanos_each(began, count)

  // In the onion, half of all the spans cover an average point.
  points = workloads.positions(spans, if workload is :onion { 10 } else { 1_000_000 })
  var found = 0, checksum = 0
  window = time_queries(points, point => index.each_overlapping(point, point + 200, entry => {
    found += 1
    checksum ^= entry.start ^ entry.end ^ entry.label ^ entry.id
  }))

  tightest = time_queries(points, point => { checksum ^= index.tightest(point)?.label else 0 })
  nearest = time_queries(points, point => {
    checksum ^= index.nearest(point, point + 1)?.entry.label else 0
  })

  size = (F64(index.bytes().size) / F64(count)).to_fixed(1)
  average = (F64(found) / F64(points.size)).to_fixed(1)

  // Printing the checksum keeps the compiler from dropping the queries.
  print_row(workload.name, [size, build, load, window, average, tightest, nearest, "#{checksum}"])
}

fn time_tiny() -> Text {
  var checksum = 0
  time = time_queries(List.filled_by(100_000, i => i % 20), point => {
    spans = List.filled_by(5, i => Span { start: 7 * i % 5, end: point + 3 * i + 5, label: i })
    checksum += Index.of(spans).covering(point).size
  })

  "{time} #{checksum}"
}

fn time_queries(points: [Int], query: fn(Int)) -> Text {
  began = Clock.monotonic()
  for point in points { query(point) }
  nanos_each(began, points.size)
}

fn nanos_each(began: MonotonicTime, count: Size) -> Text {
  "{(Clock.monotonic() - began).micros() * 1000 / count}"
}

fn print_row(name: Str, cells: [Text]) {
  Console.print(name.pad_end(12) + cells.map(cell => cell.pad_start(10)).join(" "))
}

// What the scripts in test/ need to time each query, among few spans and among many.
import spanindex { Index, Layers }

pub type Query = overlapping | each_overlapping | covering | tightest | before | after | nearest

// Returns the number of spans that were found.
pub fn ask(index: Index, query: Query, start: Int, end: Int) -> Size {
  match query {
    :overlapping => index.overlapping(start, end).size
    :each_overlapping => {
      var count: Size = 0
      index.each_overlapping(start, end, _ => { count += 1 })
      count
    }
    :covering => index.covering(start).size
    :tightest => Int(index.tightest(start) is not none)
    :before => Int(index.before(start) is not none)
    :after => Int(index.after(end) is not none)
    :nearest => Int(index.nearest(start, end) is not none)
  }
}

pub fn ask_by_label(layers: Layers, query: Query, start: Int, end: Int, labels: [Int]) -> Size {
  match query {
    :overlapping => layers.overlapping(start, end, labels).size
    :each_overlapping => {
      var count: Size = 0
      layers.each_overlapping(start, end, labels, _ => { count += 1 })
      count
    }
    :covering => layers.covering(start, labels).size
    :tightest => Int(layers.tightest(start, labels) is not none)
    :before => Int(layers.before(start, labels) is not none)
    :after => Int(layers.after(end, labels) is not none)
    :nearest => Int(layers.nearest(start, end, labels) is not none)
  }
}

// Panics if some work takes too much longer in the large index than in the small one. Returns its
// time in the large one.
pub fn compare<T>(
  name: Str,
  small: T,
  large: T,
  max_slowdown: Int,
  work: fn(T),
) -> ignorable Duration {
  // A busy machine only adds time, so each side's best round is the one to compare.
  var among_few = 1h, among_many = 1h
  for _ in 0..20 {
    among_few = min(among_few, time(() => work(small)))
    among_many = min(among_many, time(() => work(large)))
  }

  report = "{name}: {among_few} among few spans, and {among_many} among many"
  Console.print(report)
  if among_many > among_few * max_slowdown { panic("{report}") }
  among_many
}

// Returns the time of some work in its quickest round.
pub fn best_of(rounds: Size, work: fn()) -> Duration {
  var best = 1h
  for _ in 0..rounds { best = min(best, time(() => work())) }
  best
}

pub fn time(work: fn()) -> Duration {
  began = Clock.monotonic()
  work()
  Clock.monotonic() - began
}

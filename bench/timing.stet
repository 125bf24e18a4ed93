// What the scripts in test/ need to time each query, among few spans and among many.
import spanindex { Index }

pub type Query = overlapping | each_overlapping | covering | tightest | before | after | nearest

// Returns the number of spans that were found.
pub fn ask(index: Index, query: Query, start: Int, end: Int) -> Size {
  match query {
    :overlapping => index.overlapping(start, end).size
    :each_overlapping => {
      var count: Size = 0
      index.each_overlapping(start, end, _ => { count += 1 })
      count
    }
    :covering => index.covering(start).size
    :tightest => Int(index.tightest(start) is not none)
    :before => Int(index.before(start) is not none)
    :after => Int(index.after(end) is not none)
    :nearest => Int(index.nearest(start, end) is not none)
  }
}

// Panics if some work takes too much longer in the large index than in the small one.
pub fn compare(name: Str, small: Index, large: Index, max_slowdown: Int, work: fn(Index)) {
  // A busy machine only adds time, so each side's best round is the one to compare.
  var among_few = 1h, among_many = 1h
  for _ in 0..20 {
    among_few = min(among_few, time(() => work(small)))
    among_many = min(among_many, time(() => work(large)))
  }

  report = "{name}: {among_few} among few spans, and {among_many} among many"
  Console.print(report)
  if among_many > among_few * max_slowdown { panic("{report}") }
}

fn time(work: fn()) -> Duration {
  began = Clock.monotonic()
  work()
  Clock.monotonic() - began
}

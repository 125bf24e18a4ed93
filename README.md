# spanindex
A static index of ranges that overlap and nest, such as the annotations on a long document or
recording. It finds what covers a point or touches a window, without scanning past long ranges.

Add it to a Stet project with `stet add PATH/TO/THIS/FOLDER local/spanindex`.

```stet
import local/spanindex { Index, Span }

fn main() {
  index = Index.of([
    Span { start: 0, end: 100, label: 1 },
    Span { start: 10, end: 20, label: 2 },
    Span { start: 20, end: 35, label: 3 },
    Span { start: 140, end: 150, label: 4 },
  ])

  // This prints 1 and 3. The span that ends at 20 merely touches the window.
  for entry in index.overlapping(20, 30) { Console.print("{entry.label}") }

  // This prints 2.
  if index.tightest(15) is some(entry) { Console.print("{entry.label}") }

  // The packed bytes are all that there is to save or send.
  loaded = Index.from_bytes(copy index.bytes())

  // This prints "4 is 9 away".
  if loaded.nearest(130, 131) is some(neighbor) {
    Console.print("{neighbor.entry.label} is {neighbor.gap} away")
  }
}
```

demo/main.stet is a longer example. Build it with `stet build demo/main.stet -o tmp/demo`.

## Calls
A range includes its start and leaves out its end. Positions and labels can be any Int. A span or
a window may be empty, but one that ends before it starts is a panic, so test input from outside.

Queries return an `Entry`, which has a span's `start`, `end` and `label`, and its `id`: its position
in the list that you indexed. Lists of entries are ordered by start, then longest first, then by id.

| Call | What it returns |
|-|-|
| `Index.of(spans)` | An index of the spans, which may be in any order |
| `overlapping(start, end)` | Every span that starts before the window ends and ends after it starts |
| `each_overlapping(start, end, visit)` | Nothing. It visits those spans, and stops if `visit` fails |
| `covering(point)` | Every span that covers the point |
| `tightest(point)` | The shortest of those, with ties going to the earliest added |
| `before(position)` | The span that ends last, at or before the position |
| `after(position)` | The span that starts first, at or after the position |
| `nearest(start, end)` | The closest span that doesn't overlap the window, and the `gap` to it, which is 0 if they touch |
| `size()`, `entries()` | The number of spans, and all of them |
| `bytes()` | The packed index, which is the same on every machine |
| `Index.from_bytes(bytes)` | The index again. It fails with `Damaged` if the bytes aren't a sound one |

For `before`, `after` and `nearest`, ties go to the shortest span, and then to the earliest added.
There's no checksum, so `from_bytes` can't notice damage that leaves a sound index of other spans.

## How it works
Each span that lies inside another goes in a sublist of one such span, so every list rises by both
start and end. A query searches a list for the first span that reaches it, reads on until the spans
start too late, and enters only the sublists of those that it read. Positions are offsets from the
enclosing span, in as few bytes as that span's length needs. A long list has a directory that takes
a search close to its answer. Queries read the packed bytes in place. The format is described at the
top of layout.stet and directory.stet.

A query's time grows with the number of spans that overlap its window or cover its point. That goes
for `tightest` and the neighbor queries too, though they return only one. A neighbor query also
reads the spans that share the edge that it finds, to settle the tie.

These times are for ten million spans and random queries, on one core of a Xeon server. To repeat
them, run `stet build bench/main.stet -o tmp/bench && tmp/bench 10000000`.

| Spans | Bytes a span | Build | Load | Window (spans found) | `tightest` | `nearest` |
|-|-:|-:|-:|-:|-:|-:|
| Of mixed lengths, overlapping freely | 9.5 | 0.6 s | 0.2 s | 0.7 µs (6) | 0.7 µs | 1.0 µs |
| Short, with hardly any nesting | 15.6 | 0.6 s | 0.2 s | 0.3 µs (2) | 0.2 µs | 0.3 µs |
| The same, under 20 very long ones | 15.6 | 0.6 s | 0.2 s | 0.7 µs (16) | 0.7 µs | 0.8 µs |
| Short, in clusters that are far apart | 17.6 | 0.6 s | 0.2 s | 0.6 µs (2) | 0.5 µs | 0.6 µs |
| Each inside the last, ten million deep | 14.0 | 0.7 s | 0.2 s | 70 ms (5 million) | 70 ms | 140 ms |

## What's proved
- Turning a position into an offset and back loses nothing, over the whole range of Int, and the
  width that's chosen for a number is the narrowest that holds it.
- Of two spans, the one that counts as tighter is the shorter, or else the earlier added, and that
  order is total. Finding the spans to compare is only tested.
- Given a candidate on each side of a window, `nearest` picks the one with the smaller gap, or else
  the tighter one, and reports its exact gap. Finding the candidates is only tested.
- A directory never assigns a greater offset to an earlier bucket.
- No bytes can make the reading of a header panic, and a header that's accepted can't claim more
  spans than there are bytes.

## What's only tested
- **Sorting, packing and every query.** They're compared with a plain version that checks every
  span: on all lists of up to three spans in a small world, on generated sets of eight shapes, and
  at the limits of Int. Touching ranges, duplicates and ties also have cases worked by hand.
- **Loading the lists.** Saved bytes have to load as the same index. Damaged ones have to be
  refused, or else answer queries rightly for the spans that they list, without a panic.
- **Size and speed.** test/large.stet compares queries on three million spans with a scan. Unless
  they're nested millions deep, a query has to be 100 times as fast, even under very long spans.

Any index or sum that the compiler couldn't prove safe is checked at run time.

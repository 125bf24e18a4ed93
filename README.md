# spanindex
A static index of ranges that overlap and nest, such as the annotations on a long document or
recording. It finds what covers a point or touches a window, without scanning past long ranges.

Add it to a Stet project with `stet add PATH/TO/THIS/FOLDER local/spanindex`.

```stet
import local/spanindex { Index, Span }

fn main() {
  index = Index.of([
    Span { start: 0, end: 100, label: 1 },
    Span { start: 10, end: 20, label: 2 },
    Span { start: 20, end: 35, label: 3 },
    Span { start: 140, end: 150, label: 4 },
  ])

  // This prints 1 and 3. The span that ends at 20 merely touches the window.
  for entry in index.overlapping(20, 30) { Console.print("{entry.label}") }

  // This prints 2.
  if index.tightest(15) is some(entry) { Console.print("{entry.label}") }

  // The packed bytes are all that there is to save or send.
  loaded = Index.from_bytes(copy index.bytes())

  // This prints "4 is 9 away".
  if loaded.nearest(130, 131) is some(neighbor) {
    Console.print("{neighbor.entry.label} is {neighbor.gap} away")
  }
}
```

demo/main.stet is a longer example. Build it with `stet build demo/main.stet -o tmp/demo`.

## Calls
A range includes its start and leaves out its end. Positions and labels can be any Int. A span or
a window may be empty, but one that ends before it starts is a panic, so test input from outside.

Queries return an `Entry`, which has a span's `start`, `end` and `label`, and its `id`: its position
in the list that you indexed. Lists of entries are ordered by start, then longest first, then by id.

| Call | What it returns |
|-|-|
| `Index.of(spans)` | An index of the spans, which may be in any order |
| `overlapping(start, end)` | Every span that starts before the window ends and ends after it starts |
| `each_overlapping(start, end, visit)` | Nothing. It visits those spans, and stops if `visit` fails |
| `covering(point)` | Every span that covers the point |
| `tightest(point)` | The shortest of those, with ties going to the earliest added |
| `before(position)` | The span that ends last, at or before the position |
| `after(position)` | The span that starts first, at or after the position |
| `nearest(start, end)` | The closest span that doesn't overlap the window, and the `gap` to it, which is 0 if they touch |
| `size()`, `entries()` | The number of spans, and all of them |
| `bytes()` | The packed index, which is the same on every machine |
| `Index.from_bytes(bytes)` | The index again. It fails with `Damaged` if the bytes aren't a sound one |

For `before`, `after` and `nearest`, ties go to the shortest span, and then to the earliest added.
Bytes that the first release saved still load, but they're packed again, so it's quicker to save the
new `bytes()` and load those. `Index.of` and `from_bytes` use all cores for a large index.

There's no checksum, so `from_bytes` can't notice damage that leaves a sound index of other spans.
A file that's partly overwritten, by an index of the same ranges with other labels, can load as a
mix of old and new labels. So never write over a saved index in place. Write a new file, sync it and
rename it over the old one, as `io.save` does. If you can't control how the bytes are written or
copied, keep a hash of all of them, such as SHA-256, and check it before you call `from_bytes`.

## Choosing by label
`Layers.of(index)` prepares an index, built or loaded, for queries by label. Do it once and keep the
result, which then serves every list of labels.

```stet
import local/spanindex { Index, Layers, Span }

const sentence = 1
const word = 2
const person = 3

fn main() {
  index = Index.of([
    Span { start: 0, end: 38, label: sentence },
    Span { start: 0, end: 3, label: word },
    Span { start: 4, end: 12, label: word },
    Span { start: 22, end: 37, label: person },
  ])

  layers = Layers.of(index)

  // This prints 0, the sentence's id, though a word is tighter.
  if layers.tightest(5, [sentence]) is some(entry) { Console.print("{entry.id}") }

  // This prints 3, though a word is closer.
  if layers.after(1, [person, sentence]) is some(entry) { Console.print("{entry.id}") }

  // This prints "1: 1", "2: 2" and "3: 1".
  for used in layers.labels() { Console.print("{used.label}: {used.count}") }
}
```

| Call | What it returns |
|-|-|
| `Layers.of(index)` | The index's layers. They have their own copy of the spans, so they can outlive it |
| `labels()` | A `LabelCount` for each label in use, from lowest to highest: the `label`, and its `count` of spans |
| `entries(labels)` | All the spans with those labels |
| `overlapping(start, end, labels)`, `each_overlapping(start, end, labels, visit)`, `covering(point, labels)`, `tightest(point, labels)`, `before(position, labels)`, `after(position, labels)`, `nearest(start, end, labels)` | What the index's call would, if only the spans with those labels were there |
| `overlap_counts(cuts, labels)` | For each part from one cut to the next, how many spans with those labels overlap it |

Spans keep their ids from the whole index, and lists keep their usual order across labels. The order
of `labels` doesn't matter, nor does naming one twice. A label that no span has matches nothing, and
so does an empty list. Layers aren't saved, and a program that doesn't make them pays nothing.

### Counting for an overview strip
`overlap_counts` gives an exact number for each part of a strip. Beyond searches and a pass over the
cuts, each label that you name takes time for the strip's parts, or for its own spans that overlap
the strip, whichever are fewer. So a label with millions of spans in one part is counted without
going through them, and a label with one span doesn't pay for every part.

```stet
import local/spanindex { Index, Layers, Span }

const sentence = 1
const word = 2

fn main() {
  layers = Layers.of(Index.of([
    Span { start: 0, end: 30, label: sentence },
    Span { start: 0, end: 3, label: word },
    Span { start: 4, end: 12, label: word },
  ]))

  // This prints [3, 2, 1, 0]. The sentence merely touches the last part.
  Console.print("{layers.overlap_counts([0, 10, 20, 30, 40], [sentence, word])}")
}
```

Each part is a window, and its count is the number of spans that `overlapping` would return for it.
So a long span is counted in several parts, but not in one that it merely touches. An empty span
that's exactly on a cut is in no part, so a bookmark needs a length of 1 to show at every zoom.

Cuts may be uneven, and may repeat: a part between equal cuts counts the spans that it's strictly
inside. A cut that's lower than the one before it is a panic. Fewer than two cuts give no numbers.

## How it works
Each span that lies inside another goes in a sublist of one such span, so every list rises by both
start and end. A sublist is stored right after its enclosing span, which puts the rows in the order
that queries list them in. The rows are cut into pages of 32. A row's start is an offset from its
enclosing span, or from the start of the page if that span is on an earlier one. An offset and a
length take four bytes, and a page gets more only if it needs them. layout.stet has the format.

Every index, built or loaded, is read through once to check that its pages are whole and in order.
Queries then read the packed bytes in place, with the help of tables that are made at the same time.
Those aren't saved, and usually take 1 to 5 bytes a span, or more where many spans overlap.
- A ruler finds a position's page, and a forecast guesses it early so that memory can be asked for
  it.
- A page's guide lists the spans of earlier pages that are still open where it begins. Most queries
  read just one page and its guide, in 16-bit vector lanes, and then any pages that a window
  reaches.
- A page has no guide if its spans stretch over more than 65,535 positions, if many of the open
  spans end on it, or if too many are open and they keep changing. There a tree finds the earlier
  pages that reach the position.

A query's time grows with the number of spans that overlap its window or cover its point. That goes
for `tightest`, `before` and `nearest` too, though they return only one. Spans that tie for a
neighbor cost only a binary search.

Layers keep each label's spans side by side, in columns that are as narrow as their numbers allow.
For each label that's named, `before` and `after` take a few binary searches, and the other queries
follow a tree past the spans that have ended. A heap merges what the labels find. So a query's time
grows with the labels named, and with the chosen spans that overlap its window or cover its point.

A strip is counted one label at a time. A part's count is the spans that start before it ends, less
those of them that have ended by its start, which takes two binary searches. But if a label has
fewer spans in the strip than the strip has parts, two searches of the cuts find each span's first
and last part instead. Counts are kept as differences, so adding to that whole run is one step.

## Speed
These times are for ten million spans, on a Xeon server with four cores and AVX-512. With AVX2
alone, queries take 1.4 to 2 times as long. On one core, building and loading take about three times
as long.

On the annotations of a long text, with half of the queries at random places and half moving
forward, a round of all of this takes 0.8 s. The index is 8.5 bytes a span, and its tables 4.3 more.
To repeat it, run `stet build bench/reading.stet -o tmp/reading && tmp/reading 10000000 3`.

| Build, and copy the bytes | Load | A million `overlapping` | `covering` | `tightest` | `nearest` |
|-:|-:|-:|-:|-:|-:|
| 85 ms | 30 ms | 300 ms | 175 ms | 80 ms | 145 ms |

These are for other shapes of input, with every query at a random place. To repeat them, run
`stet build bench/main.stet -o tmp/bench && tmp/bench 10000000`.

| Spans | Saved bytes a span | Build | Load | Window (spans found) | `tightest` | `nearest` |
|-|-:|-:|-:|-:|-:|-:|
| Of mixed lengths, overlapping freely | 9.2 | 0.14 s | 0.03 s | 0.2 µs (6) | 0.1 µs | 0.3 µs |
| Short, with hardly any nesting | 9.5 | 0.12 s | 0.02 s | 0.2 µs (2) | 0.1 µs | 0.2 µs |
| The same, under 20 very long ones | 9.5 | 0.12 s | 0.02 s | 0.2 µs (16) | 0.2 µs | 0.3 µs |
| Short, in clusters that are far apart | 9.5 | 0.14 s | 0.02 s | 0.3 µs (2) | 0.2 µs | 0.3 µs |
| Each overlapping the next 200 | 9.5 | 0.14 s | 0.03 s | 0.9 µs (202) | 1.1 µs | 0.6 µs |
| The text, in positions 10,000 times as fine | 11.5 | 0.09 s | 0.03 s | 1.5 µs (25) | 1.5 µs | 1.6 µs |
| Each inside the last, ten million deep | 10.5 | 0.14 s | 0.03 s | 14 ms (5 million) | 16 ms | 5 ms |

Building an index of five spans and asking it once takes 0.6 µs.

These were measured before a built index had its order checked. Side by side with that version,
building takes 5 to 10% longer, and the five spans 12% longer. The rest is about the same.

The slowest build that's known is of spans that all share a start, with one that runs to the highest
Int. Four million of those take 2 s.

### By label
These are for the same text of ten million spans, on a slower Xeon with four cores, where the round
above takes 1.7 s. Each query is at a random place, with a list of labels of its own. To repeat
them, run `stet build bench/labels.stet -o tmp/labels && tmp/labels 10000000`.

| Labels in use | `Layers.of` | Bytes kept a span | `labels()` | Labels named | `overlapping` | `tightest` | `nearest` |
|-|-:|-:|-:|-:|-:|-:|-:|
| 200 | 1.2 s | 14.3 | 4 µs | 1 | 1.0 µs | 0.9 µs | 2.7 µs |
| | | | | 3 | 2.4 µs | 2.3 µs | 7.6 µs |
| | | | | 20 | 15 µs | 17 µs | 38 µs |
| One for each span, from all of Int | 1.2 s | 25.3 | 50 ms | 1 | 1.2 µs | 1.2 µs | 1.5 µs |
| The same, with positions that need 8 bytes | 1.7 s | 33.3 | 66 ms | 1 | 1.4 µs | 1.4 µs | 1.6 µs |

Those bytes are on top of the index's, and 33.3 is the most that ten million spans can take. While
`Layers.of` runs, it needs up to about 70 bytes a span. The slowest that's known is on long spans
with scattered ends, where it takes 1.9 s, or 3.5 s on one core.

The same benchmark times `overlap_counts` for a strip of 1,000 parts, on the text with 200 labels.
It uses one core, and the layers keep nothing extra for it.

| Labels named | Spans with those labels | Over the whole text | Over a thousandth of it |
|-:|-:|-:|-:|
| 1 | 50,000 | 0.35 ms | 0.005 ms |
| 3 | 150,000 | 1.0 ms | 0.01 ms |
| 40 | 2 million | 14 ms | 0.17 ms |
| 200 | 10 million | 70 ms | 0.6 ms |

If 40 labels have all ten million spans, their strip takes 34 ms, where visiting the spans takes
about 1 s. The slowest that's known for 40 labels is 60 ms, on long spans with scattered ends.

These strips name every label in use, and the spans are short and evenly spaced. Visiting is one
`each_overlapping` of the same labels, from the first cut to the last. To repeat them, run
`stet build test/many_labels.stet -o tmp/many_labels && tmp/many_labels`.

| Strip | Spans | Labels | Parts | `overlap_counts` | Visiting |
|-|-:|-:|-:|-:|-:|
| A label for each span | 1 million | 1 million | 1,000 | 0.13 s | 0.4 s |
| | 10 million | 10 million | 1,000 | 1.5 s | 4.8 s |
| Many parts | 10 million | 200 | 1 million | 1.5 s | 0.8 s |
| Zoomed in on 1,000 spans | 10 million | 5,000 | 1,000 | 1.6 ms | 1.2 ms |

Searching that many cuts is slower if the spans are scattered, since it misses the cache. A million
parts over ten million long spans with scattered ends take about 5 s, or 10 s with a label for each.

## What's proved
These hold for every index, whether it was built or loaded, and for every position in Int. The
claims are on the calls in spanindex.stet, and rules.stet defines their terms.

- **What's in an index.** If `Index.of` returns, `entries()` lists each of your spans once, in
  order, with its own start, end, label and id, and `size()` counts them. The sort isn't proved: its
  result is checked on every build, which would panic if a span were out of order, repeated or
  missing.
- **Overlaps.** `overlapping`, `each_overlapping` and `covering` find just what checking every span
  would: each span once and in order, duplicates included. A span that merely touches a window is
  left out.
- **The tightest span.** `tightest` returns the shortest span that covers the point, and of equally
  short ones the earliest added. It returns none only if no span covers the point.
- **Neighbors.** `nearest` returns a span that doesn't overlap the window, with its exact gap, and
  no other such span is closer. `before` and `after` do the same for one side. Ties go to the
  shortest and then the earliest added, and they return none only if no span qualifies.
- **Queries by label.** Each keeps the three rules above, among just the spans that have one of your
  labels, with the same ids, order and ties. `entries(labels)` returns just those spans. `labels()`
  lists each label in use once, from lowest to highest, with its exact count.
- **Counts.** `overlap_counts` returns one number for each part, which is just how many spans
  `overlapping` would return for that part and those labels. So a span that merely touches a part
  isn't counted in it, and naming a label twice counts nothing twice.
- **No query or count panics or runs forever,** unless a window ends before it starts, or a cut is
  lower than the one before it. Nor does `Layers.of`.
- **Saved bytes.** If the unchanged `bytes()` of an index load, they list the same spans. That they
  do load is only tested, and so is that the first release's bytes give their spans back.
- **Damaged bytes.** Reading them can't panic or run forever, but they may load as spans that you
  never saved. Whatever loads has each id below `size()` just once, and answers each query rightly
  for the spans that it lists.
- **Long spans don't cause a scan.** Two parts of this are proved, in the terms of "How it works".
  The tree picks just the pages that have a span which ends after your position. A page's guide has
  at most 96 spans that have ended by then.
- **Other labels don't cause a scan.** One part of this is proved. The loop that looks for a label's
  next overlap reads only that label's spans, and at most 64 that have ended.

The proofs leave these out:
- **Time.** Every time is only tested. So is that a query scans nothing beyond what the last two
  rules say, and that a strip's label takes time only for the parts or for its spans in the strip.
- **Building.** That `Index.of` doesn't panic or hang is only tested. Loading the first release's
  bytes calls it too.
- **Your closure.** The lines of `each_overlapping` that hand it each span, and stop when it fails,
  are only tested. That the call can't panic or hang is proved for one sample closure, in
  proved.stet, and your own could do either.
- **Refusals.** A backward span, window or cut is caught by a check at run time, which panics.
- **Running out of memory.**

## What's only tested
- **That `Index.of` returns,** and doesn't panic or hang: on generated sets of ten shapes and of any
  widths, in batches of any size, nested 100,000 deep, and at the limits of Int.
- **That good bytes load, and that the first format gives its spans back.** saved/ has files that
  the first and second releases really wrote, and the tests have the digests of two larger ones.
  Generated sets go through the tests' own writer of the first format, which has to match those byte
  for byte.
- **What a load refuses beyond that,** such as a row in the wrong list or a label that wraps.
  Small indexes in both formats are tried with each byte changed and each bit flipped.
- **Speed.** test/long_spans.stet times each of the seven queries under very long spans, in four
  layouts. It may be at most five times as slow among four million spans as among four thousand.
  test/ended_spans.stet times a query that finds nothing after 4,000 long spans have ended, and
  test/ties.stet each query beside 256,000 spans that share a start, an end or both.
  test/large.stet builds and loads three million spans on all cores, and compares queries with a
  scan. Unless the spans are nested millions deep, a query has to be 100 times as fast.
- **Speed and memory by label.** test/long_spans.stet and test/ties.stet also time each query by
  label. test/labels.stet times them for a rare label among five million spans, and among three
  million labels. There a query may take 20 µs, and ten times as long as among a few thousand
  spans, and the layers may keep 24 bytes a span.
- **Speed of counting.** test/strips.stet counts among five million spans. A strip of 1,000 parts
  for one label may take 5 ms, and a single part with all of the spans 20 µs. Those, and a repeated
  cut at which millions of spans start or end, may take 20 times as long as among a few thousand.
  test/many_labels.stet times the strips above for every label, and two more. With a label for each
  span they may take three times as long as visiting, and with many parts or zoomed in five times.
  test/strip_cost.stet draws 480 strips of all sizes and zooms. A label may take 6 µs, and as much
  again for each part or each of its spans in the strip, whichever are fewer.

The tests also compare every query with a plain version, and with cases that were worked by hand.
slow/importer.sh, which the gate doesn't run, releases a program that imports the package.

## What's checked at run time
Besides the check of each index, any index or sum that a quick check can't prove safe keeps its
guard. `stet add` counts those without using the claims, so it reports about 180, and ten loops
that may not end. The claims above rule out all of them but those in building, which are nearly all
in order.stet and pack.stet.

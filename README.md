# spanindex
This package indexes ranges that overlap and nest, such as the annotations on a long document or
recording. You build the index once, from as many as millions of spans. It then finds what covers a
point, overlaps a window or lies nearest to one, without scanning past long ranges. It can also
answer for just some labels, and count spans for an overview strip.

Add it to a Stet project with `stet add PATH/TO/THIS/FOLDER local/spanindex`.

```stet
import local/spanindex { Index, Layers, Span }

const sentence = 1
const word = 2

fn main() {
  index = Index.of([
    Span { start: 0, end: 30, label: sentence },
    Span { start: 0, end: 3, label: word },
    Span { start: 4, end: 12, label: word },
    Span { start: 42, end: 53, label: sentence },
  ])

  // This prints [0, 2]. The word that ends at 3 merely touches the window.
  Console.print("{index.overlapping(3, 20).map(entry => entry.id)}")

  // This prints "4 to 12".
  if index.tightest(5) is some(entry) { Console.print("{entry.start} to {entry.end}") }

  // The packed bytes are all that there is to save or send.
  loaded = Index.from_bytes(copy index.bytes())

  // This prints "span 3 is 2 away".
  if loaded.nearest(39, 40) is some(neighbor) {
    Console.print("span {neighbor.entry.id} is {neighbor.gap} away")
  }

  // To ask by label, make the layers once and keep them.
  layers = Layers.of(index)

  // This prints "0 to 30", though a word is tighter.
  if layers.tightest(5, [sentence]) is some(entry) { Console.print("{entry.start} to {entry.end}") }

  // This prints [3, 2, 1, 0], which is a count for each part from one cut to the next.
  Console.print("{layers.overlap_counts([0, 10, 20, 30, 40], [sentence, word])}")
}
```

demo/main.stet is another example, which `stet run demo/main.stet` runs.

## Spans and queries
A range includes its start and leaves out its end, so ranges that merely touch don't overlap. It may
be empty. An empty span covers no point, and an empty span or window overlaps a range only if it's
strictly inside. A span or a window that ends before it starts is a panic, so check outside input.

Positions and labels can be any Int, and a label that's left out is 0. If your labels are richer
than a number, keep them in a list of your own.

Queries return an `Entry`, which has a span's `start`, `end` and `label`, and its `id`: its position
in the list that you indexed. Lists of entries are ordered by start, then longest first, then by id.
Where a query returns one span, a tie goes to the shortest, and then to the earliest added.

| Call | What it returns |
|-|-|
| `Index.of(spans)` | An index of the spans, which may be in any order |
| `overlapping(start, end)` | Every span that starts before the window ends and ends after it starts |
| `each_overlapping(start, end, visit)` | Nothing. It visits those spans, and stops if `visit` fails |
| `covering(point)` | Every span that covers the point |
| `tightest(point)` | The shortest of those |
| `before(position)` | The span that ends last, at or before the position |
| `after(position)` | The span that starts first, at or after the position |
| `nearest(start, end)` | The closest span that doesn't overlap the window, and the `gap` to it, which is 0 if they touch |
| `size()`, `entries()` | The number of spans, and all of them |
| `bytes()` | The packed index, which is the same on every machine |
| `Index.from_bytes(bytes)` | The index again. It fails with `Damaged` if the bytes aren't a sound one |

### Saving
The bytes have no checksum, so `from_bytes` can't notice damage that leaves a sound index, such as a
changed label or a position that stays in order. A file that's partly overwritten, by an index of
the same ranges with other labels, can load as a mix of old and new labels. So never write over a
saved index in place. Write a new file, sync it and rename it over the old one, as `io.save` does.
If you can't control how the bytes are written or copied, keep a hash of all of them, such as
SHA-256, and check it before you call `from_bytes`.

Bytes that the first release saved still load, but they're packed again each time. It's quicker to
save the new `bytes()` and load those.

### Choosing by label
`Layers.of(index)` prepares an index, built or loaded, for queries with any list of labels. The
layers have their own copy of the spans, so they can outlive the index. They aren't saved, and a
program that doesn't make them pays no time or memory for them.

| Call | What it returns |
|-|-|
| `labels()` | A `LabelCount` for each label in use, from lowest to highest: the `label`, and its `count` of spans |
| `entries`, `overlapping`, `each_overlapping`, `covering`, `tightest`, `before`, `after`, `nearest` | What the index's call would, if only the spans with your labels were there. The list of labels comes last, or just before `visit` |
| `overlap_counts(cuts, labels)` | For each part from one cut to the next, how many spans with those labels overlap it |

Spans keep their ids, and lists keep their usual order across labels. The order of the labels
doesn't matter, nor does naming one twice. A label that no span has matches nothing, and so does an
empty list.

### Counting for a strip
Only the layers can count, so to count everything, name every label. Each part of a strip is a
window, and its count is exactly the number of spans that `overlapping` would return for it. So a
long span is counted in several parts, but not in one that it merely touches. An empty span that's
exactly on a cut is in no part, so a bookmark needs a length of 1 to show at every zoom.

Cuts may be uneven, and may repeat: a part between equal cuts counts the spans that it's strictly
inside. Fewer than two cuts give no numbers, and a cut that's lower than the one before it is a
panic. If Stet can't prove that your cuts are sorted, it gives your call a `slow-guard` warning.
That's safe to allow, since the check is one pass over the cuts, and counting takes one anyway. Put
`// allow(slow-guard): counting goes through the cuts anyway` on the line above the call.

## Speed and memory
These times are for the annotations of a long text, with ten million spans and 200 labels. They're
all from one Xeon server with four cores and AVX-512, and vary by about a third from run to run.

| Job | Time | Benchmark |
|-|-:|-|
| Building the index, and copying its bytes | 140 ms | reading |
| Loading it | 50 ms | reading |
| One `overlapping`, `tightest` or `nearest` | 0.4, 0.13 or 0.23 µs | reading |
| `Layers.of` | 1.2 s | labels |
| The same three queries, for three labels | 1.8, 1.7 or 5 µs | labels |
| A strip of 1,000 parts over the whole text, for 1 label or for 40 | 0.3 or 13 ms | labels |

```sh
stet build bench/reading.stet -o tmp/reading && tmp/reading 10000000 3
stet build bench/labels.stet -o tmp/labels && tmp/labels 10000000
stet build bench/main.stet -o tmp/bench && tmp/bench 10000000  # This times other shapes of input.
```

- **A query may read every span that covers its point** or overlaps its window. That goes for
  `tightest`, `before` and `nearest` too, though they return only one. Among spans that are nested
  ten million deep, `tightest` takes 20 ms. By label it reads only the chosen spans, and its time
  also grows with the number of labels that you name.
- **Each label of a strip** takes time for the parts, or for its own spans that overlap the strip,
  whichever are fewer. A million parts over millions of long, scattered spans can take seconds.
- **Some input is slower.** Plain queries take about 2 µs where a few dozen neighboring spans
  stretch over more than 65,535 positions, as with very fine timestamps. A build can take seconds if
  millions of spans share a start and one of them runs to the highest Int.
- **The machine matters.** Building, loading and `Layers.of` use all cores for a large index, and
  queries are slower without AVX-512.
- **Memory.** The index takes about 8 to 12 bytes a span. Its tables usually take 1 to 5 more, and
  aren't saved. The layers keep 14 bytes a span for this text, and at most 34 for any ten million
  spans. `Layers.of` needs up to about 70 while it runs.

## What's proved
These hold for every index, whether it was built or loaded, and for every position in Int. The
claims are on the calls in spanindex.stet, and rules.stet defines their terms.

- **What's in an index.** If `Index.of` returns, `entries()` lists each of your spans once, in
  order, with its own start, end, label and id, and `size()` counts them. The sort isn't proved: its
  result is checked on every build, which would panic if a span were out of order, repeated or
  missing.
- **Overlaps.** `overlapping`, `each_overlapping` and `covering` find just what checking every span
  would: each span once and in order, duplicates included, and none that merely touches the window.
- **The tightest span and neighbors.** `tightest`, `before`, `after` and `nearest` return just the
  span that the table above describes, with its ties and its exact gap. They return none only if no
  span qualifies.
- **Labels and counts.** Each query by label keeps those rules among the spans that have one of your
  labels. `entries(labels)`, `labels()` and `overlap_counts` return just what their table says.
- **No query or count panics or runs forever,** and nor does `Layers.of`. The exceptions are a
  backward window or cut, which is checked on every call, and running out of memory.
- **Saved bytes.** If the unchanged `bytes()` of an index load, they list the same spans.
- **Damaged bytes.** Reading them can't panic or run forever, but they may load as spans that you
  never saved. Whatever loads has each id below `size()` just once, and answers each query rightly
  for the spans that it lists.
- **Three limits on scanning.** The search tree picks just the pages of 32 spans in which one ends
  after your position. A page's list of earlier open spans has at most 96 that have ended by then.
  The loop that finds a label's next overlap reads only that label's spans, and at most 64 that have
  ended.

`stet add` doesn't use these claims, so it reports about 180 guards, and ten loops that may not end.
The claims rule out all of them but those in building.

## What's only tested
- **That `Index.of` returns,** without a panic or a hang. It's tried on generated sets of ten
  shapes, nested 100,000 deep, and at the limits of Int. Loading the first release's bytes calls it
  too.
- **That good bytes load,** and that the first release's give their spans back. The tests open files
  that both releases really wrote.
- **What else a load refuses,** such as a row in the wrong list. Small indexes in both formats are
  tried with each byte changed and each bit flipped.
- **That `each_overlapping` hands each span to your closure,** and stops when it fails. That the
  call can't panic or hang is proved for one sample closure, and your own could do either.
- **All times and memory,** and that nothing is scanned beyond those three limits. Scripts time each
  query among millions of spans and among thousands, and hold each strip to its rule on time.

The tests also compare every query with a plain version, and with cases that were worked by hand.

## Working on the package
Begin with spanindex.stet, which has every public call, and then rules.stet. NOTES.md has the rules
that must always hold. Each module begins with a comment on its job.

An index keeps each span that lies inside another in a sublist, right after the enclosing span. That
puts the rows in the order that queries list them in. They're cut into pages of 32, which queries
read in place. A row's start is an offset from its enclosing span, or from the start of the page if
that span is on an earlier one. A page's guide lists the earlier spans that are still open where it
begins, so most queries read one page and its guide. The layers are a second copy of the spans, with
each label's rows side by side.

| Where | What's there |
|-|-|
| The top | `spanindex`, `span` and `damage` are the public calls and types, and `rules` and `proved` are for their claims. The folders share `bounds` (what a query asks for), `sink` (what it keeps), `reach` (the search tree), `bits` and `field`. |
| index/ | Begin with `layout`, the saved format, which `nesting` helps to read. `order` and `pack` build an index, and `survey` and `load` check one. The result is `pages`, which finds a page by `ruler` and `scale`, and visits its rows by `picked`. `meaning` and `page_facts` are for proofs. |
| index/query/ | Begin with `quick`, which answers from a `view` of one page and its `guide`, held in vector `lanes`. Where that can't settle a query, `fallback` follows the tree. `forecast` and `queue` ask memory for pages early. |
| layers/ | Begin with `grouped`, which keeps the rows in a `column` for each field. `merge` finds overlaps, `neighbors` answers `before` and `after`, and `strip` counts with a `tally`. `list_facts` is for proofs. |
| v1/ | This reads the first release's format. |
| tests/ | These are the tests of the public calls, which `stet test` runs. A module's own tests are beside it. |
| test/ | These are scripts that time built programs on millions of spans. The name is Stet's choice: `stet test --scripts` runs just the scripts in this folder. |
| The rest | bench/ has the benchmarks, and saved/ the files that earlier releases wrote. slow/importer.sh releases a program that imports the package, and is run by hand. |

A function with a `proved require` is `internal`, so that importers don't have to prove it. Only its
own folder and those below can call it, which is why the shared modules are at the top.

A change has to pass `stet prove --thorough`, and then `stet test --thorough --scripts`.

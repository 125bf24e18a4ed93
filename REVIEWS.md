# Reviews

## 2027-01-07, at a0304af
No bug was found.

### What was tried
All of it ran in a program that imports the package.
- Every query, plain and by label, and `overlap_counts`, against a scan written for this review. It
  used about 20,800 generated sets, from no spans to over a million, with many ties, empty spans,
  lengths around 65,535, and positions and labels at both limits of Int.
- The bytes that the first and second releases write for 3,150 such sets. Each loaded as the same
  index. One core and four wrote the same bytes for 17 shapes of 300,000 spans.
- Small indexes in both formats, cut short or with up to three bytes changed, over two million
  times. None panicked or hung, and none that was cut short loaded.
- Ten million spans in those 17 shapes. A load took at most 0.12 s, `Layers.of` 1.7 s, and a strip
  of 1,000 parts for 40 labels 30 ms. A build took at most 0.7 s, apart from the shape that
  README.md calls the slowest, which took 6.7 s.
- The ticket's strips, README.md's examples, a visit that stops at its first span, and eight builds
  at once. A backward span, window or cut is refused, even the last of three million cuts.

### For the owner to decide
README.md or NOTES.md names each of these, so none is counted as a bug. But each could hurt a user.
1. **Should damaged bytes be able to load as other spans?** Save the spans 10 to 20 and 30 to 40,
   and flip the lowest bit of byte 48. They load with no warning as 11 to 21 and 31 to 41. Of that
   index's 2,112 single bit flips, 187 load as different spans. There's no checksum.
2. **Should a bookmark vanish from a strip when it's on a cut?** The empty span at 29 gives 1 for
   the cuts 20, 30, but 0, 0 for 28, 29, 30, and 0, 0, 0 for 28, 29, 29, 30. So once a viewer zooms
   in until every position is a cut, it shows no bookmarks at all. One at 0 never shows on a strip
   that begins at 0. This follows from the open question in NOTES.md, though the ticket counts a
   span in "the part that holds its start".
3. **Is it all right that a query for one span reads all the spans that cover its point?** Where
   ten million do, `tightest` and `nearest`, once plain and once by label, took up to 0.3 s in all.
   Where ten do, they took 13 µs.

## 2027-01-07, at 682a541
No bug was found. This review looked where the one above didn't.

### What was tried
All of it ran in a program that imports the package, against a scan written for this review.
- **Other builds.** 1,600 sets whose density, lengths and nesting change from one stretch to the
  next gave the right answers and the same bytes in a plain build, a release, `--dev`, `--min`,
  `--no-avx512` and Wasm. So did over 400 in JavaScript, and ten million spans in Wasm. Valgrind
  found no memory error in 48. ARM wasn't tried, since this toolchain can't build for it.
- **Larger indexes.** 2^24 spans, where an id needs a fourth byte, one fewer, one more, and 50
  million. Also 40 files that the first release wrote, with 500,000 to 2^24 spans, some of them
  nested that deep or all duplicates. Each loaded as the same index, in at most 1.7 s.
- **Damage to large files.** 2,800 copies of indexes of 300,000 spans were cut short, doubled, given
  a zeroed or misplaced block, or partly overwritten. None panicked or hung, and whatever loaded
  answered rightly for the spans that it listed.
- **Several callers.** One index and its layers were queried from all cores, and from inside a
  visit. Builds were stopped part way by a CPU or memory limit, and the next one was right.
- **Hidden scans.** Over a million queries were timed one at a time, in 120 sets of two million
  spans, leaving out those that may read 50 or more covering spans. The slowest took under 0.1 ms.
- **Memory, and an importer's proofs.** `Layers.of` needed at most 69 bytes a span and kept at most
  33.3, as README.md says. `stet prove deps` passes in the importer.

### For the owner to decide
1. **Should a strip for very many labels be slower than visiting the spans?** Add ten million spans,
   the i-th from 10i to 10i + 5 with label i. Count with all of `labels()`, and the 1,001 cuts 0,
   100,000 and so on. The counts are right, but take 107 s, where `each_overlapping` gets them in
   5 s. With 100,000 such spans it's 1 s against 28 ms. A million parts for 200 labels take 20 s,
   against 0.8 s. The ticket lets the time grow with the parts and the labels, so this isn't counted
   as a bug. But a viewer that gives each span its own label would freeze on "show all".
2. The question above about a bookmark on a cut is still open. The other two aren't: the ticket
   "Choose spans by label" (06e627a) settled that saved bytes get no checksum, and that a query may
   read all the spans that cover its point. One result of the first is worth knowing. If a file is
   partly overwritten by an index of the same ranges with changed labels, it can load with no
   warning, as a mix of old and new labels. It did in 355 of 400 tries.

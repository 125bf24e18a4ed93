# Reviews

## 2027-01-07, at a0304af
No bug was found.

### What was tried
All of it ran in a program that imports the package.
- Every query, plain and by label, and `overlap_counts`, against a scan written for this review. It
  used about 20,800 generated sets, from no spans to over a million, with many ties, empty spans,
  lengths around 65,535, and positions and labels at both limits of Int.
- The bytes that the first and second releases write for 3,150 such sets. Each loaded as the same
  index. One core and four wrote the same bytes for 17 shapes of 300,000 spans.
- Small indexes in both formats, cut short or with up to three bytes changed, over two million
  times. None panicked or hung, and none that was cut short loaded.
- Ten million spans in those 17 shapes. A load took at most 0.12 s, `Layers.of` 1.7 s, and a strip
  of 1,000 parts for 40 labels 30 ms. A build took at most 0.7 s, apart from the shape that
  README.md calls the slowest, which took 6.7 s.
- The ticket's strips, README.md's examples, a visit that stops at its first span, and eight builds
  at once. A backward span, window or cut is refused, even the last of three million cuts.

### For the owner to decide
README.md or NOTES.md names each of these, so none is counted as a bug. But each could hurt a user.
1. **Should damaged bytes be able to load as other spans?** Save the spans 10 to 20 and 30 to 40,
   and flip the lowest bit of byte 48. They load with no warning as 11 to 21 and 31 to 41. Of that
   index's 2,112 single bit flips, 187 load as different spans. There's no checksum.
2. **Should a bookmark vanish from a strip when it's on a cut?** The empty span at 29 gives 1 for
   the cuts 20, 30, but 0, 0 for 28, 29, 30, and 0, 0, 0 for 28, 29, 29, 30. So once a viewer zooms
   in until every position is a cut, it shows no bookmarks at all. One at 0 never shows on a strip
   that begins at 0. This follows from the open question in NOTES.md, though the ticket counts a
   span in "the part that holds its start".
3. **Is it all right that a query for one span reads all the spans that cover its point?** Where
   ten million do, `tightest` and `nearest`, once plain and once by label, took up to 0.3 s in all.
   Where ten do, they took 13 µs.

# Notes

## Open questions about the spec
- **What is "the nearest neighbor across a gap"?** It's taken to be the span with the smallest gap
  to a window, among those that don't overlap it. So a span that covers a point isn't that point's
  neighbor. The spec gives no rule for ties here, so they go as they do around a point: to the
  shortest span, and then to the earliest added.
- **May a range be empty?** It may, since a bookmark or a caret is an annotation too. An empty span
  covers no point. An empty span or window overlaps a range only if it's strictly inside, since at
  either edge it merely touches.
- **What is a label?** It's any Int. A caller with richer labels keeps them in a list of their own.
- **How closely must the lists follow the textbook layout?** The spans are still nested into
  sublists that rise by start and end, with starts stored as offsets from the enclosing span. But
  each sublist is stored right after its span, in pages of 32 rows. Where the enclosing span is on
  an earlier page, the row doesn't name it, and its offset is from the start of the page. Queries
  read those bytes in place, but find their pages by tables in memory, and not by descending from
  the top list.
- **Must `tightest` be quick where very many spans cover the point?** It reads them all, as do
  `before` and `nearest`, so ten million nested spans make it take about 20 ms. Avoiding that would
  take another table, and more time to build and load.
- **Should saved bytes have a checksum?** They have none, so damage to a label, or to a position
  that stays in order, loads as other spans. A checksum would need a third version of the format.

## Rules that must always hold
1. An overlap query gives me just the spans that I'd find by checking them all, each of them once,
   including duplicates with different labels.
2. Ranges that merely touch, end to start, don't overlap.
3. Of the spans that cover a point I get the shortest, and of equally short ones the earliest added.
4. A neighbor never overlaps my window, and no other span outside the window is closer to it.
5. Every span comes back with the start, end and label that I gave it, however large they are, and
   however deeply it's nested.
6. Bytes that I saved load as the same index, even if an earlier release wrote them. Damaged bytes
   never crash or hang my program.
7. A long span doesn't make my queries scan the spans that it passes over. Nor do they scan the
   spans that have already ended, or those that tie for a neighbor.

## Other rules
- New bytes are in the format's second version, which the first release refuses as unknown.
- If bytes in that version use an id twice, `Damaged.bad_list` gives the byte at which the pages
  begin, wherever the damage is.

# Notes

## Open questions about the spec
None.

## Rules that must always hold
1. An overlap query gives me just the spans that I'd find by checking them all, each of them once,
   including duplicates with different labels.
2. Ranges that merely touch, end to start, don't overlap.
3. Of the spans that cover a point I get the shortest, and of equally short ones the earliest added.
4. A neighbor never overlaps my window, and no other span outside the window is closer to it.
5. Every span comes back with the start, end and label that I gave it, however large they are, and
   however deeply it's nested.
6. Bytes that I saved load as the same index, even if an earlier release wrote them. Damaged bytes
   never crash or hang my program.
7. A long span doesn't make my queries scan the spans that it passes over. Nor do they scan the
   spans that have already ended, or those that tie for a neighbor.
8. A query by label gives me just what I'd get by checking every span that has one of my labels,
   with the same ids, order and ties.
9. Spans of labels that I didn't ask for never make my query scan them.
10. Each count of a strip is exact, and never an estimate. It's the number of spans that an overlap
    query for that part and my labels would give me, however many labels or parts I name.
11. Beyond searches and a pass over the cuts, a label costs me time for the strip's parts, or for
    its own spans that overlap the strip, whichever are fewer. So a label with millions of spans in
    one part is counted without going through them.

## Other rules
- A window's neighbor is the span with the smallest gap to it, among those that don't overlap it. So
  a span that covers a point isn't that point's neighbor. Ties go to the shortest span, and then to
  the earliest added.
- A range may be empty. An empty span covers no point. An empty span or window overlaps a range only
  if it's strictly inside, since at either edge it merely touches.
- A label is any Int. A caller with richer labels keeps them in a list of their own.
- The spans are nested into sublists that rise by start and end, with starts stored as offsets from
  the enclosing span. Each sublist is stored right after its span, in pages of 32 rows. Where the
  enclosing span is on an earlier page, the row doesn't name it, and its offset is from the start of
  the page. Plain queries read those bytes in place, and find their pages by tables in memory.
- A query may read all the spans that cover its point. By label, it may read all the chosen ones.
- Saved bytes have no checksum, so damage to a label, or to a position that stays in order, loads as
  other spans.
- One preparing step serves every list of labels. A new list costs no pass over the index, or over
  all of its labels' spans. A program that never chooses by label pays no time or memory for it.
- Counting is only by label. It uses the same preparing step, which keeps nothing extra for it.
- New bytes are in the format's second version, which the first release refuses as unknown.
- If bytes in that version use an id twice, `Damaged.bad_list` gives the byte at which the pages
  begin, wherever the damage is.

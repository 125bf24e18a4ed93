# Notes

## Rules that must always hold
1. An overlap query gives me just the spans that I'd find by checking them all, each of them once,
   including duplicates with different labels. Ranges that merely touch, end to start, don't
   overlap.
2. Of the spans that cover a point I get the shortest, and of equally short ones the earliest added.
3. A neighbor never overlaps my window, and no other span outside the window is closer to it.
4. Every span comes back with the start, end and label that I gave it, however large they are, and
   however deeply it's nested.
5. Bytes that I saved load as the same index, even if an earlier release wrote them. Damaged bytes
   never crash or hang my program.
6. A query by label gives me just what I'd get by checking every span that has one of my labels,
   with the same ids, order and ties. Each count of a strip is exactly the number of spans that such
   a query would give me for that part, however many labels or parts I name.
7. A query never scans the spans that a long span passes over, those that have already ended, those
   that tie for a neighbor, or those of labels that I didn't ask for.
8. Beyond searches and a pass over the cuts, a label costs me time for the strip's parts, or for its
   own spans that overlap the strip, whichever are fewer. So a label with millions of spans in one
   part is counted without going through them.

## Other rules
- A new list of labels costs no pass over the index, or over all of those labels' spans.
- The layers keep nothing extra for counting.
- New bytes are in the format's second version, which the first release refuses as unknown.
- If bytes in that version use an id twice, `Damaged.bad_list` gives the byte at which the pages
  begin, wherever the damage is.

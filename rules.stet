// The rules of NOTES.md, as the claims state them. Each checks every entry, and calls none of the
// package's code.
import ./span { Entry }

// The order that entries are listed in: by start, then longest first, then by id.
pub spec fn comes_before(a: Entry, b: Entry) -> Bool {
  a.start < b.start or (a.start == b.start and (a.end > b.end or (a.end == b.end and a.id < b.id)))
}

// The order is strict, so no entry is listed twice.
pub spec fn is_in_order(entries: [Entry]) -> Bool {
  every j in 0..entries.size {
    every i in 0..j { comes_before(entries[i], entries[j]) }
  }
}

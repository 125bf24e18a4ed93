// A static index of ranges that overlap and nest, such as the annotations on a long document.
//
// A range includes its start and leaves out its end. Entries are always listed by start, then
// longest first, and then in the order that they were added.

pub module

import ./layout { Packed }
import ./pack
import ./search
import ./span

pub type Span = span.Span
pub type Entry = span.Entry

pub type Index { packed: Packed }

// Indexes spans that may be in any order. Each span's position in the list becomes its id.
pub fn Index.of(spans: [Span]) -> Index { Index { packed: pack.pack(spans) } }

// Returns the number of spans.
pub fn Index.size(self) -> Size { @packed.header.size }

// Returns the packed bytes, which are the same on every machine.
pub fn Index.bytes(self) -> [u8] { @packed.bytes }

// Returns all of the spans.
pub fn Index.entries(self) -> List<Entry> { search.entries(@packed) }

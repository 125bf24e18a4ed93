// A static index of ranges that overlap and nest, such as the annotations on a long document.

pub module

import ./span

pub type Span = span.Span
pub type Entry = span.Entry

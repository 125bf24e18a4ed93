// What can be wrong with bytes that are loaded as an index.

pub type Damaged =
  | not_an_index
  | unknown_version(u8)
  | truncated
  | trailing_bytes
  | bad_header
  // This has the byte at which the damaged page or list is. If bytes in the current format use an
  // id twice, it's the byte at which the pages begin, wherever the damage is.
  | bad_list(Size)

Damaged is Shown {
  fn text(self) -> Text {
    match self {
      :not_an_index => "this isn't a span index"
      :unknown_version(version) => "the span index has the unknown version {version}"
      :truncated => "the span index is incomplete"
      :trailing_bytes => "there's more data after the span index"
      :bad_header => "the span index's header is damaged"
      :bad_list(at) => "the span index is damaged near byte {at}"
    }
  }
}

// Only tests write a field at a time.

// The value has to fit the width.
pub inline fn put(edit bytes: List<u8>, value: u64, width: Width) {
  require value <= masks[width]

  bytes.put_le64(value)
  bytes.truncate(bytes.size - 8 + width)
}

// Writes a directory as the first release did, for the tests of its reader.

pub fn write(edit bytes: List<u8>, row_count: Size, offset_width: Width, end: fn(Size) -> u64) {
  require row_count >= rows_per_bucket

  // The last row is left out, since a span that runs to the highest Int would stretch the buckets.
  origin = end(0)
  last = last_bucket(row_count)
  shift = ((end(row_count - 2) - origin) / u64(last + 1)).bit_width()
  field.put(edit bytes, origin, offset_width)
  bytes.push(u8(shift))

  width = width_for(u64(row_count))
  Buckets { origin, shift, last }.each_boundary(
    row_count,
    row => end(row),
    (_, row) => { field.put(edit bytes, u64(row), width) },
  )
}

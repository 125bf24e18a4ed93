test width_for {
  0                     => 0
  1                     => 1
  255                   => 1
  256                   => 2
  0xffff_ffff           => 4
  0x1_0000_0000         => 5
  0xffff_ffff_ffff_ffff => 8
}

test "fields that are side by side read back as they were written" (values: List<u64>) {
  var bytes = List<u8>()
  for value in values { put(edit bytes, value, width_for(value)) }
  bytes.grow_by(padding, 0xff)

  var at = 0
  for value in values {
    expect get(bytes, at, width_for(value)) == value
    at += width_for(value)
  }

  expect at == bytes.size - padding
}

test "each width holds its largest number, and none of its neighbor" {
  width = each(0..=8)
  largest = u64((i128(1) << (8 * width)) - 1)
  var bytes = List<u8>()
  put(edit bytes, largest, width)
  expect bytes == List.filled(width, u8(0xff))
  expect get(List.filled(8, u8(0xff)), 0, width) == largest
}

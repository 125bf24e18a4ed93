// Unsigned little-endian numbers of 0 to 8 bytes, which are what an index is made of.

pub type Width = Int where 0 <= it <= 8

// A field is always read with one 64-bit load, so this many bytes have to follow the last one.
pub const padding = 8

const masks: [u64; 9] = [
  0,
  0xff,
  0xffff,
  0xff_ffff,
  0xffff_ffff,
  0xff_ffff_ffff,
  0xffff_ffff_ffff,
  0xff_ffff_ffff_ffff,
  0xffff_ffff_ffff_ffff,
]

// Returns the fewest bytes that hold every number up to this one.
pub inline fn width_for(largest: u64) -> Width {
  claim largest < 1 << (8 * result)
  claim result == 0 or largest >= 1 << (8 * (result - 1))

  (largest.bit_width() + 7) / 8
}

pub inline fn mask(width: Width) -> u64 { masks[width] }

pub inline fn get(bytes: [u8], at: Int, width: Width) -> u64 {
  require 0 <= at <= bytes.size - padding

  bytes.load_le64(at) & masks[width]
}

// A load and a mask give the number that a field's own bytes spell, whatever follows them.
pub proof fn reads_its_bytes(bytes: [u8], at: Int, width: Width) {
  require 0 <= at <= bytes.size - padding

  claim bytes.load_le64(at) & mask(width) == little_endian(bytes[at..at + width]) by {
    loads_64(bytes, at)
  }
}

pub proof fn a_mask_keeps_what_fits(number: u64, width: Width) {
  claim if number <= mask(width) { number & mask(width) == number }
}

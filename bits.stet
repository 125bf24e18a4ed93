// Sets of up to 32 lanes, with a bit for each. The claims let other proofs treat one as a set.
import masks { Lane32 }

// Returns the set of the first few lanes.
internal inline fn first(count: Int) -> u32 {
  proved require 0 <= count <= 32
  claim never panics
  claim every k in 0..32 { has_bit32(result, k) == (k < count) }

  u32.wrap((u64(1) << count) - 1)
}

// Returns those of a set's lanes that pass a test.
pub inline fn among(set: u32, passes: fn(Lane32) -> Bool) -> u32 {
  claim every k in 0..32 { has_bit32(result, k) == (has_bit32(set, k) and passes(k)) }

  masks.bitmask_x32(k => passes(k)) & set
}

pub inline fn without(set: u32, others: u32) -> u32 {
  claim every k in 0..32 {
    has_bit32(result, k) == (has_bit32(set, k) and not has_bit32(others, k))
  }

  set & ~others
}

pub inline fn both(a: u32, b: u32) -> u32 {
  claim every k in 0..32 {
    has_bit32(result, k) == (has_bit32(a, k) and has_bit32(b, k))
  }

  a & b
}

pub inline fn has(set: u32, lane: Lane32) -> Bool {
  claim result == has_bit32(set, lane)

  set >> lane & 1 != 0
}

pub proof fn an_empty_set_has_no_lanes(set: u32) {
  claim (set == 0) == every k in 0..32 { not has_bit32(set, k) }
}

internal inline fn lowest(set: u32) -> Lane32 {
  proved require set != 0
  claim never panics
  claim has_bit32(set, result) and every k in 0..result { not has_bit32(set, k) }

  set.trailing_zeros()
}

internal inline fn highest(set: u32) -> Lane32 {
  proved require set != 0
  claim never panics
  claim has_bit32(set, result) and every k in result + 1..32 { not has_bit32(set, k) }

  31 - set.leading_zeros()
}

internal inline fn without_lowest(set: u32) -> u32 {
  proved require set != 0
  claim never panics
  claim result < set
  claim every k in 0..32 {
    has_bit32(result, k) == (has_bit32(set, k) and k != lowest(set))
  }

  set & (set - 1)
}

// If a set has no gaps from lane 0 on, its size says where it stops.
pub proof fn count_of_a_run(set: u32) {
  require every k in 1..32 {
    if has_bit32(set, k) { has_bit32(set, k - 1) }
  }

  claim set.count_ones() <= 32
  claim every k in 0..32 { has_bit32(set, k) == (k < set.count_ones()) }
}

// Goes through those of up to 32 entries that a set of lanes picks out.
import masks { Lane32 }
import ../bits
import ../bounds { between }
import ../span { Entry }

// The entries whose lanes are in a set.
pub spec fn picked(entries: [Entry], set: u32) -> [Entry] {
  decreases entries.size

  last = entries.last() else return []
  picked(entries[..entries.size - 1], set)
    + if has_bit32(set, entries.size - 1) { [last] } else { [] }
}

// Returns a set's lanes in order. For proofs, it keeps the entries of those that it has returned.
pub type Picks {
  pub readonly left: u32,
  pub readonly entries: ProofOnly<List<Entry>>,
  pub readonly all: ProofOnly<List<Entry>>,
  pub readonly done: ProofOnly<List<Entry>>,
}
  claim @entries.size <= 32 and every k in @entries.size..32 { not has_bit32(@left, k) }
  claim @done + picked(@entries, @left) == @all

internal inline fn Picks.of(entries: ProofOnly<List<Entry>>, set: u32) -> Picks {
  proved require entries.size <= 32 and every k in entries.size..32 { not has_bit32(set, k) }
  claim never panics
  claim result.entries == entries and result.all == picked(entries, set) and result.done == []

  Picks { left: set, entries, all: proof_only(picked(entries, set)), done: proof_only([]) }
}

pub inline fn Picks.next(edit self) -> Lane32? {
  claim never panics
  claim @entries == old @entries and @all == old @all
  claim if result is some(lane) {
    lane < @entries.size and @done == old @done + [@entries[lane]] and @left < old @left
  } else {
    @done == old @done and @done == @all
  }

  if @left == 0 {
    proof none_is_picked(@entries, @left)
    return none
  }

  (lane, rest) = (bits.lowest(@left), bits.without_lowest(@left))
  proof lowest_is_picked_first(@entries, @left, lane, rest)
  (@left, @done) = (rest, proof_only(@done + [@entries[lane]]))
  lane
}

proof fn none_is_picked(entries: [Entry], set: u32) {
  require every k in 0..entries.size { not has_bit32(set, k) }
  decreases entries.size

  claim picked(entries, set) == []

  if entries.size > 0 { none_is_picked(entries[..entries.size - 1], set) }
}

proof fn lowest_is_picked_first(entries: [Entry], set: u32, lane: Int, rest: u32) {
  require 0 <= lane < entries.size <= 32,
    has_bit32(set, lane),
    every k in 0..lane { not has_bit32(set, k) }
  require every k in 0..32 { has_bit32(rest, k) == (has_bit32(set, k) and k != lane) }
  decreases entries.size

  claim picked(entries, set) == [entries[lane]] + picked(entries, rest)

  if lane < entries.size - 1 {
    lowest_is_picked_first(entries[..entries.size - 1], set, lane, rest)
  } else {
    none_is_picked(entries[..lane], set)
  }
}

pub proof fn picked_are_between(entries: [Entry], set: u32, ends_after: Int, last_start: Int) {
  require every k in 0..entries.size {
    has_bit32(set, k) == (entries[k].end > ends_after and entries[k].start <= last_start)
  }

  decreases entries.size

  claim picked(entries, set) == between(entries, ends_after, last_start)

  if entries.size > 0 {
    picked_are_between(entries[..entries.size - 1], set, ends_after, last_start)
  }
}

pub proof fn picked_has(entries: [Entry], set: u32) {
  decreases entries.size

  claim every k in 0..entries.size {
    if has_bit32(set, k) { picked(entries, set).has(entries[k]) }
  }

  claim every entry in picked(entries, set) {
    any k in 0..entries.size { has_bit32(set, k) and entries[k] == entry }
  }

  if entries.size > 0 { picked_has(entries[..entries.size - 1], set) }
}

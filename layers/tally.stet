// A count for each part of a strip. Adding to a long run of parts is as quick as adding to one.

pub type Tally {
  pub readonly counts: ProofOnly<List<Int>>,
  // How much higher each count is than the one before it. The counts have a 0 on either side.
  rises: List<Int>,
}
  claim @rises.size == @counts.size + 1
  claim every count in @counts { 0 <= count <= Size.largest() }
  claim every n in 0..@rises.size { @rises[n] == count_at(@counts, n) - count_at(@counts, n - 1) }

spec fn count_at(counts: [Int], part: Int) -> Int { counts.get(part) else 0 }

pub fn Tally.new(parts: Size) -> Tally {
  claim never panics
  claim result.counts.size == parts and every count in result.counts { count == 0 }

  Tally { counts: proof_only(range_list(0, parts).map(_ => 0)), rises: List.filled(parts + 1, 0) }
}

// Adds an amount to the count of each part in `from..to`.
internal inline fn Tally.add(edit self, from: Size, to: Size, amount: Size) {
  spec earlier = old @counts
  proved require from <= to <= @counts.size
  proved require every part in from..to { @counts[part] + amount <= Size.largest() }
  claim never panics
  claim @counts.size == earlier.size and every part in 0..earlier.size {
    @counts[part] == earlier[part] + if from <= part < to { amount } else { 0 }
  }

  @rises[from] += amount
  @rises[to] -= amount
  @counts = proof_only(
    range_list(0, earlier.size).map(part => {
      earlier[part] + if from <= part < to { amount } else { 0 }
    })
  )
}

pub fn Tally.totals(self) -> List<Size> {
  claim never panics
  claim result.size == @counts.size
    and every part in 0..result.size { result[part] == @counts[part] }

  var totals = List<Size>.filled(@rises.size - 1, 0), total = 0
  for part in 0..totals.size {
    invariant total == count_at(@counts, part - 1)

    total += @rises[part]
    totals[part] = total
  }

  totals
}

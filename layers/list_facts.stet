// Facts about lists in general, for the proofs of the layers.
import ../span { Entry }

// If just one run of the rows passes a test, the number that pass is its length.
pub proof fn count_of_a_run(rows: [Entry], from: Int, to: Int, passes: fn(Entry) -> Bool) {
  require 0 <= from <= to <= rows.size,
    every i in 0..rows.size { passes(rows[i]) == (from <= i < to) }
  decreases rows.size

  claim rows.count(passes) == to - from

  if rows.size > 0 {
    count_of_a_run(rows[..rows.size - 1], min(from, rows.size - 1), min(to, rows.size - 1), passes)
  }
}

// A list that has each of its own positions has nothing else.
pub proof fn has_each_number_once(order: [Int]) {
  require every i in 0..order.size { order.has(i) }
  decreases order.size

  claim is_permutation(order, range_list(0, order.size))

  if order.find(order.size - 1) is some(at) {
    spec rest = order[..at] + order[at + 1..]
    has_each_number_once(rest)
  }
}

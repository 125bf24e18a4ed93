// Returns the pages of a walk, but asks memory for several of them before it returns any.
import ../../reach { Walk }
import ../layout { Packed }

const queue_size = 32

pub type Queue {
  pub readonly walk: Walk,
  // The pages before this one have been returned or passed over.
  pub readonly from: Size = 0,
  packed: read Packed,
  numbers: [Size; queue_size] = [0; queue_size],
  at: Size = 0,
  count: Size = 0,
  is_last: Bool = false,
}
  claim @walk.leaf_count <= @packed.header.page_count and @at <= @count <= queue_size
  claim are_next(@walk, @from, @numbers[@at..@count])
  claim not @is_last or @walk.from >= @walk.leaf_count

// Whether these are just the pages that a walk has returned since it was at `from`.
spec fn are_next(walk: Walk, from: Int, numbers: [Size]) -> Bool {
  after = numbers.last().map(last => last + 1) else from
  after <= walk.from
    and walk.reach.is_clear(walk.position, after, min(walk.from, walk.leaf_count))
    and every i in 0..numbers.size {
      is_next(walk, if i == 0 { from } else { numbers[i - 1] + 1 }, numbers[i])
    }
}

spec fn is_next(walk: Walk, from: Int, number: Int) -> Bool {
  0 <= from <= number < walk.leaf_count
    and walk.reach.ends()[number] > walk.position
    and walk.reach.is_clear(walk.position, from, number)
}

internal inline fn Queue.of(packed: Packed, take walk: Walk) -> Queue {
  proved require walk.leaf_count <= packed.header.page_count and walk.from == 0
  claim never panics
  claim result.walk.is_for_the_same_as(walk) and result.from == 0

  Queue { walk, packed }
}

pub inline fn Queue.next(edit self) -> Size? {
  claim never panics
  claim terminates
  claim @walk.is_for_the_same_as(old @walk)
  claim if result is some(number) {
    is_next(@walk, old @from, number) and @from == number + 1
  } else {
    @walk.reach.is_clear(@walk.position, old @from, @walk.leaf_count)
      and @walk.from >= @walk.leaf_count
  }

  if @at == @count and not @is_last { @fill() }
  if @at == @count { return none }
  number = @numbers[@at]
  (@at, @from) = (@at + 1, number + 1)
  number
}

inline fn Queue.fill(edit self) {
  proved require @at == @count and not @is_last
  claim never panics
  claim terminates
  claim @walk.is_for_the_same_as(old @walk) and @from == old @from
  claim @at < @count or @is_last

  (@at, @count) = (0, 0)
  while @count < queue_size {
    invariant @count <= queue_size and @walk.leaf_count <= @packed.header.page_count
    invariant are_next(@walk, @from, @numbers[..@count])

    number = @walk.next() else {
      @is_last = true
      break
    }

    @packed.prefetch(number)
    @numbers[@count] = number
    @count += 1
  }

  for number in @numbers[..@count] { @packed.prefetch_planes(number) }
}

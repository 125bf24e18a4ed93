// Finds the runs of rows that have a span which ends after a position, without looking at the
// others. It's a tree with a leaf for each run, and each node has the furthest end under it.
//
// An index's leaves are its pages, in order. The layers' leaves are their blocks of rows in
// reverse, so that `last_reaching` finds the next block.
import ./bits

const fan_out = 32

// This is enough for any number of leaves.
const max_levels = 12

// The first level has each leaf's furthest end, and the last is a single group. Each is padded to
// whole groups with the lowest Int, which is after no position.
pub type Reach { levels: List<List<Int>> }
  claim is_stack(@levels)
    and 0 < @levels.size <= max_levels
    and @levels[@levels.size - 1].size == fan_out

spec fn is_stack(levels: [List<Int>]) -> Bool {
  (every level in levels { level.size > 0 and level.size % fan_out == 0 })
    and every i in 1..levels.size { sums_up(levels[i - 1], levels[i]) }
}

// Whether each node of one level has the furthest end of its group in the level below.
spec fn sums_up(below: [Int], above: [Int]) -> Bool {
  below.size <= above.size * fan_out
    and (every i in 0..below.size { below[i] <= above[i / fan_out] })
    and every node in 0..above.size {
      above[node] == Int.min_value()
        or any i in 0..below.size { i / fan_out == node and below[i] == above[node] }
    }
}

// Each leaf's furthest end, and then the padding.
pub spec fn Reach.ends(self) -> [Int] { @levels[0] }

spec fn is_padded(level: [Int], ends: [Int]) -> Bool {
  level.size >= ends.size and every i in 0..level.size {
    level[i] == if i < ends.size { ends[i] } else { Int.min_value() }
  }
}

pub fn Reach.of(take furthest_ends: List<Int>) -> Reach {
  claim never panics
  claim terminates
  claim is_padded(result.ends(), furthest_ends)

  var levels = List<List<Int>>(), level = padded(furthest_ends)
  while level.size > fan_out {
    invariant levels.size <= 10 and level.size <= 1 << (55 - 5 * levels.size)
    decreases level.size

    above = level_above(level)
    levels.push(replace(edit level, above))
  }

  levels.push(level)
  Reach { levels }
}

fn padded(take ends: List<Int>) -> List<Int> {
  claim never panics
  claim is_padded(result, ends) and result.size == max(ends.size, 1).round_up(fan_out)

  var level = ends
  size = max(level.size, 1).round_up(fan_out)
  level.reserve_exact(size - level.size)
  level.grow_to(size, Int.min_value())
  level
}

fn level_above(level: [Int]) -> List<Int> {
  proved require level.size > fan_out and level.size % fan_out == 0
  claim never panics
  claim sums_up(level, result) and result.size == (level.size / fan_out).round_up(fan_out)

  ends = List.filled_by(level.size / fan_out, group => furthest(level, group, Int.max_value()))
  padded(ends)
}

// Returns the furthest of a group's ends that's at or before a position, or else the lowest Int.
inline fn furthest(level: [Int], group: Size, position: Int) -> Int {
  proved require (group + 1) * fan_out <= level.size
  claim never panics
  claim result <= position
  claim every i in 0..level.size {
    if i / fan_out == group and level[i] <= position { level[i] <= result }
  }

  claim result == Int.min_value()
    or any i in 0..level.size { i / fan_out == group and level[i] == result }

  ends = level.chunk(group, fan_out)
  var best = Int.min_value()
  spec var best_at = group * fan_out
  for k in 0..fan_out {
    best = max(best, if ends[k] <= position { ends[k] } else { Int.min_value() })
    spec best_at = if best == ends[k] { group * fan_out + k } else { best_at }
  }

  best
}

// Returns a bit for each of a group's nodes that reaches past a position.
inline fn reaching(level: [Int], group: Size, position: Int) -> u32 {
  proved require (group + 1) * fan_out <= level.size
  claim never panics
  claim every k in 0..fan_out {
    has_bit32(result, k) == (level[group * fan_out + k] > position)
  }

  ends = level.chunk(group, fan_out)
  bits.among(u32.max_value(), k => ends[k] > position)
}

internal inline fn Reach.furthest_end(self, leaf: Size) -> Int {
  proved require leaf < @ends().size
  claim never panics
  claim result == @ends()[leaf]

  @levels[0][leaf]
}

// Returns the last of the first `leaf_count` leaves that reaches past a position.
internal inline fn Reach.last_reaching(self, position: Int, leaf_count: Size) -> Size? {
  proved require leaf_count <= @ends().size
  claim never panics
  claim terminates
  claim result is not some(leaf) or (leaf < leaf_count and @ends()[leaf] > position)
  claim @is_clear(position, if result is some(leaf) { leaf + 1 } else { 0 }, leaf_count)

  if leaf_count == 0 { return none }
  var level = 0, node = leaf_count - 1

  // It climbs until this node or an earlier one of its group reaches past the position.
  loop {
    invariant @is_last_to_try(position, leaf_count, level, node)
    decreases @levels.size - level

    proof nodes_cover_their_leaves(self, level)
    group = node / fan_out
    nodes = bits.both(reaching(@levels[level], group, position), bits.first(node % fan_out + 1))
    if nodes != 0 {
      node = group * fan_out + bits.highest(nodes)
      break
    }

    if group == 0 { return none }
    (level, node) = (level + 1, group - 1)
  }

  while level > 0 {
    invariant @is_last_to_try(position, leaf_count, level, node) and @levels[level][node] > position
    decreases level

    level -= 1
    proof nodes_cover_their_leaves(self, level)
    prove any i in 0..@levels[level].size { i / fan_out == node and @levels[level][i] > position }
    node = node * fan_out + bits.highest(reaching(@levels[level], node, position))
  }

  node
}

// Whether the nodes up to this one have all of the first `leaf_count` leaves that reach past a
// position, and no later leaf.
spec fn Reach.is_last_to_try(self, position: Int, leaf_count: Int, level: Int, node: Int) -> Bool {
  0 <= level < @levels.size and 0 <= node < @levels[level].size and every leaf in 0..@ends().size {
    if node_over(leaf, level) <= node {
      leaf < leaf_count
    } else {
      leaf >= leaf_count or @ends()[leaf] <= position
    }
  }
}

// Goes in order through those of the first `leaf_count` leaves that reach past a position.
pub type Walk {
  pub readonly reach: read Reach,
  pub readonly position: Int,
  pub readonly leaf_count: Size,
  // The leaves before this one have been returned or passed over.
  pub readonly from: Size = 0,
  // No leaf that was passed over ends later than this. If the walk is exact, it's some leaf's end
  // or the lowest Int. Otherwise it's just the position, which saves time.
  pub readonly is_exact: Bool,
  pub readonly passed_over: Int,
  // The group that the walk is in, and those of its nodes that are still to be entered.
  level: Size,
  group: Size = 0,
  nodes: u32,
  // The same for each level above.
  waiting: [u32; max_levels] = [0; max_levels],
}
  claim @leaf_count <= @reach.ends().size and @from <= @reach.ends().size
  claim @level < @reach.levels.size and (@group + 1) * fan_out <= @reach.levels[@level].size
  claim @passed_over <= @position
  claim if @is_exact {
    @passed_over == Int.min_value() or @reach.ends().has(@passed_over)
  } else {
    @passed_over == @position
  }
  claim every up in 0..@reach.levels.size - @level {
    is_counted(@reach.levels[@level + up], node_over(@group, up), @position, @passed_over)
  }
  claim every k in 0..fan_out {
    if has_bit32(@nodes, k) {
      @reach.levels[@level][@group * fan_out + k] > @position
        and every leaf in 0..@from { node_over(leaf, @level) < @group * fan_out + k }
    }
  }
  claim every k in 0..fan_out {
    every j in 0..k {
      if has_bit32(@nodes, j) and @reach.levels[@level][@group * fan_out + k] > @position {
        has_bit32(@nodes, k)
      }
    }
  }
  claim every up in 0..@reach.levels.size - @level - 1 {
    are_later(
      @reach.levels[@level + up + 1],
      node_over(@group, up),
      @position,
      @waiting[@level + up + 1],
    )
  }
  claim every leaf in 0..@reach.ends().size {
    if is_ahead(node_over(leaf, @level), @group, @nodes) {
      leaf >= @from
    } else {
      @reach.ends()[leaf] <= @passed_over or (leaf < @from and @reach.ends()[leaf] > @position)
    }
  }

spec fn node_over(leaf: Int, level: Int) -> Int {
  decreases level

  if level <= 0 { leaf } else { node_over(leaf, level - 1) / fan_out }
}

// Whether `passed_over` takes in those of a group's nodes that don't reach past a position.
spec fn is_counted(level: [Int], group: Int, position: Int, passed_over: Int) -> Bool {
  every i in 0..level.size {
    if i / fan_out == group and level[i] <= position { level[i] <= passed_over }
  }
}

// Whether these are just the nodes that follow one in its group, and reach past a position.
spec fn are_later(level: [Int], node: Int, position: Int, nodes: u32) -> Bool {
  first = node / fan_out * fan_out
  0 <= first <= level.size - fan_out and every k in 0..fan_out {
    has_bit32(nodes, k) == (first + k > node and level[first + k] > position)
  }
}

spec fn is_ahead(node: Int, group: Int, nodes: u32) -> Bool {
  node / fan_out > group or (node / fan_out == group and has_bit32(nodes, node % fan_out))
}

// Whether none of a run of leaves reaches past a position.
pub spec fn Reach.is_clear(self, position: Int, from: Int, to: Int) -> Bool {
  every leaf in 0..@ends().size {
    if from <= leaf < to { @ends()[leaf] <= position }
  }
}

internal inline fn Reach.walk(
  self,
  position: Int,
  leaf_count: Size,
  is_exact: Bool = false,
) -> Walk {
  proved require leaf_count <= @ends().size
  claim never panics
  claim identical(result.reach, self) and result.position == position
  claim result.leaf_count == leaf_count and result.from == 0 and result.is_exact == is_exact

  level = @levels.size - 1
  passed_over = if is_exact { furthest(@levels[level], 0, position) } else { position }
  nodes = reaching(@levels[level], 0, position)
  proof nodes_cover_their_leaves(self, level)
  proof if is_exact { a_node_has_some_leafs_end(self, level, passed_over) }
  Walk { reach: self, position, leaf_count, is_exact, passed_over, level, nodes }
}

pub spec fn Walk.is_for_the_same_as(self, other: Walk) -> Bool {
  identical(@reach, other.reach)
    and @position == other.position
    and @leaf_count == other.leaf_count
    and @is_exact == other.is_exact
}

pub inline fn Walk.next(edit self) -> Size? {
  claim never panics
  claim terminates
  claim @is_for_the_same_as(old self) and @from >= old @from

  // It skips just the leaves that end too soon.
  claim @reach.is_clear(@position, old @from, result else @leaf_count)
  claim if result is some(leaf) {
    old @from <= leaf < @leaf_count and @from == leaf + 1 and @reach.ends()[leaf] > @position
  } else {
    @from >= @leaf_count
  }

  while @nodes == 0 {
    decreases @reach.levels.size - @level

    if @level == @reach.levels.size - 1 {
      proof nodes_cover_their_leaves(@reach, @level)
      @from = max(@from, @leaf_count)
      return none
    }

    @climb()
  }

  while @level > 0 {
    decreases @level

    @descend()
  }

  leaf = @group * fan_out + bits.lowest(@nodes)
  prove every other in 0..@reach.ends().size { node_over(other, 0) == other }
  prove is_ahead(node_over(leaf, 0), @group, @nodes)
  (@nodes, @from) = (bits.without_lowest(@nodes), leaf + 1)
  if leaf < @leaf_count { leaf } else { none }
}

// Leaves a finished group, for the nodes that follow the one over it.
inline fn Walk.climb(edit self) {
  proved require @nodes == 0 and @level < @reach.levels.size - 1
  claim never panics
  claim @is_for_the_same_as(old self) and @from == old @from and @level == old @level + 1

  (level, group) = (@level + 1, @group / fan_out)
  prove every up in 0..@reach.levels.size - level {
    is_counted(@reach.levels[level + up], node_over(group, up), @position, @passed_over)
  } by {
    one_level_up(@group, up)
  }

  nodes = @waiting[level]

  proof nodes_cover_their_leaves(@reach, level)

  (@level, @group, @nodes) = (level, group, nodes)
}

// Enters the group under the next node.
inline fn Walk.descend(edit self) {
  proved require @nodes != 0 and @level > 0
  claim never panics
  claim @is_for_the_same_as(old self) and @from == old @from and @level == old @level - 1
  claim @nodes != 0

  (level, group) = (@level - 1, @group * fan_out + bits.lowest(@nodes))
  ends = @reach.levels[level]
  prove any i in 0..ends.size { i / fan_out == group and ends[i] > @position }
  passed_over = if @is_exact {
    max(@passed_over, furthest(ends, group, @position))
  } else {
    @position
  }

  prove every up in 0..@reach.levels.size - level {
    is_counted(@reach.levels[level + up], node_over(group, up), @position, passed_over)
  } by {
    if up > 0 { one_level_up(group, up - 1) }
  }

  nodes = reaching(ends, group, @position)

  proof nodes_cover_their_leaves(@reach, level)
  proof if @is_exact and passed_over > @passed_over {
    a_node_has_some_leafs_end(@reach, level, passed_over)
  }

  prove every leaf in 0..@reach.ends().size {
    node_over(leaf, @level) == node_over(leaf, level) / fan_out
  }

  rest = bits.without_lowest(@nodes)
  spec waiting = @waiting.with_item_at(@level, rest)
  prove every up in 0..@reach.levels.size - level - 1 {
    are_later(
      @reach.levels[level + up + 1],
      node_over(group, up),
      @position,
      waiting[level + up + 1],
    )
  } by {
    if up > 0 { one_level_up(group, up - 1) }
  }

  @waiting[@level] = rest
  (@level, @group, @nodes, @passed_over) = (level, group, nodes, passed_over)
}

proof fn one_level_up(node: Int, up: Int) {
  require up >= 0
  decreases up

  claim node_over(node, up + 1) == node_over(node / fan_out, up)

  if up > 0 { one_level_up(node, up - 1) }
}

proof fn nodes_cover_their_leaves(reach: Reach, level: Int) {
  require 0 <= level < reach.levels.size
  decreases level

  claim every leaf in 0..reach.ends().size {
    0 <= node_over(leaf, level) < reach.levels[level].size
      and reach.ends()[leaf] <= reach.levels[level][node_over(leaf, level)]
  }

  if level > 0 { nodes_cover_their_leaves(reach, level - 1) }
}

proof fn a_node_has_some_leafs_end(reach: Reach, level: Int, end: Int) {
  require 0 <= level < reach.levels.size, end == Int.min_value() or reach.levels[level].has(end)
  decreases level

  claim end == Int.min_value() or reach.ends().has(end)

  if level > 0 { a_node_has_some_leafs_end(reach, level - 1, end) }
}

// Finds the pages that have a span which ends after a position, without looking at the others.
// It's a tree in which each node has the furthest end of the pages under it.
import ./bits

const fan_out = 32

// The first level has each page's furthest end, and the last is a single group. Each is padded to
// whole groups with the lowest Int, which is after no position.
pub type Reach { levels: List<List<Int>> }
  claim is_stack(@levels) and @levels.size > 0 and @levels[@levels.size - 1].size == fan_out

spec fn is_stack(levels: [List<Int>]) -> Bool {
  (every level in levels { level.size > 0 and level.size % fan_out == 0 })
    and every i in 1..levels.size { sums_up(levels[i - 1], levels[i]) }
}

// Whether each node of one level has the furthest end of its group in the level below.
spec fn sums_up(below: [Int], above: [Int]) -> Bool {
  below.size <= above.size * fan_out
    and (every i in 0..below.size { below[i] <= above[i / fan_out] })
    and every node in 0..above.size {
      above[node] == Int.min_value()
        or any i in 0..below.size { i / fan_out == node and below[i] == above[node] }
    }
}

// Each page's furthest end, and then the padding.
pub spec fn Reach.ends(self) -> [Int] { @levels[0] }

spec fn is_padded(level: [Int], ends: [Int]) -> Bool {
  level.size >= ends.size and every i in 0..level.size {
    level[i] == if i < ends.size { ends[i] } else { Int.min_value() }
  }
}

pub fn Reach.of(take furthest_ends: List<Int>) -> Reach {
  claim never panics
  claim terminates
  claim is_padded(result.ends(), furthest_ends)

  spec given = furthest_ends
  var levels = List<List<Int>>(), level = padded(furthest_ends)
  while level.size > fan_out {
    invariant is_stack(levels + [level]) and is_padded((levels + [level])[0], given)
    decreases level.size

    above = level_above(level)
    spec earlier = levels + [level]
    levels.push(replace(edit level, above))
    prove levels == earlier
  }

  levels.push(level)
  Reach { levels }
}

fn padded(take ends: List<Int>) -> List<Int> {
  claim never panics
  claim is_padded(result, ends) and result.size == max(ends.size, 1).round_up(fan_out)

  var level = ends
  size = max(level.size, 1).round_up(fan_out)
  level.reserve_exact(size - level.size)
  level.grow_to(size, Int.min_value())
  level
}

fn level_above(level: [Int]) -> List<Int> {
  proved require level.size > fan_out and level.size % fan_out == 0
  claim never panics
  claim sums_up(level, result) and 0 < result.size < level.size and result.size % fan_out == 0

  ends = List.filled_by(level.size / fan_out, group => furthest(level, group, Int.max_value()))
  prove every i in 0..level.size { level[i] <= ends[i / fan_out] }
  padded(ends)
}

// Returns the furthest of a group's ends that's at or before a position, or else the lowest Int.
inline fn furthest(level: [Int], group: Size, position: Int) -> Int {
  proved require (group + 1) * fan_out <= level.size
  claim never panics
  claim result <= position
  claim every i in 0..level.size {
    if i / fan_out == group and level[i] <= position { level[i] <= result }
  }

  claim result == Int.min_value()
    or any i in 0..level.size { i / fan_out == group and level[i] == result }

  ends = level.chunk(group, fan_out)
  var best = Int.min_value()
  spec var best_at = group * fan_out
  for k in 0..fan_out {
    invariant best <= position
    invariant every i in group * fan_out..group * fan_out + k {
      level[i] > position or level[i] <= best
    }

    invariant 0 <= best_at < level.size and best_at / fan_out == group
    invariant best == Int.min_value() or level[best_at] == best

    best = max(best, if ends[k] <= position { ends[k] } else { Int.min_value() })
    spec best_at = if best == ends[k] { group * fan_out + k } else { best_at }
  }

  best
}

// Returns a bit for each of a group's nodes that reaches past a position.
inline fn reaching(level: [Int], group: Size, position: Int) -> u32 {
  proved require (group + 1) * fan_out <= level.size
  claim never panics
  claim every k in 0..fan_out {
    has_bit32(result, k) == (level[group * fan_out + k] > position)
  }

  ends = level.chunk(group, fan_out)
  bits.among(u32.max_value(), k => ends[k] > position)
}

pub inline fn Reach.furthest_end(self, page: Size) -> Int {
  proved require page < @ends().size
  claim never panics
  claim result == @ends()[page]

  @levels[0][page]
}

// Goes in order through those of the first `page_count` pages that reach past a position.
pub type Walk {
  pub readonly reach: read Reach,
  pub readonly position: Int,
  pub readonly page_count: Size,
  // The pages before this one have been returned or passed over.
  pub readonly from: Size = 0,
  // No page that was passed over ends later than this. It's some page's end, or the lowest Int.
  pub readonly passed_over: Int,
  // The group that the walk is in, and those of its nodes that are still to be entered.
  level: Size,
  group: Size = 0,
  nodes: u32,
}
  claim @page_count <= @reach.ends().size and @from <= @reach.ends().size
  claim @level < @reach.levels.size and (@group + 1) * fan_out <= @reach.levels[@level].size
  claim @passed_over <= @position
  claim @passed_over == Int.min_value() or @reach.ends().has(@passed_over)
  claim every k in 0..fan_out {
    if has_bit32(@nodes, k) {
      @reach.levels[@level][@group * fan_out + k] > @position
        and every page in 0..@from { node_over(page, @level) < @group * fan_out + k }
    }
  }
  claim every page in 0..@reach.ends().size {
    if is_ahead(node_over(page, @level), @group, @nodes) {
      page >= @from
    } else {
      @reach.ends()[page] <= @passed_over or (page < @from and @reach.ends()[page] > @position)
    }
  }

spec fn node_over(page: Int, level: Int) -> Int {
  decreases level

  if level <= 0 { page } else { node_over(page, level - 1) / fan_out }
}

spec fn is_ahead(node: Int, group: Int, nodes: u32) -> Bool {
  node / fan_out > group or (node / fan_out == group and has_bit32(nodes, node % fan_out))
}

// Whether none of a run of pages reaches past a position.
pub spec fn Reach.is_clear(self, position: Int, from: Int, to: Int) -> Bool {
  every page in 0..@ends().size {
    if from <= page < to { @ends()[page] <= position }
  }
}

pub inline fn Reach.walk(self, position: Int, page_count: Size) -> Walk {
  proved require page_count <= @ends().size
  claim never panics
  claim identical(result.reach, self) and result.position == position
  claim result.page_count == page_count and result.from == 0

  level = @levels.size - 1
  passed_over = furthest(@levels[level], 0, position)
  nodes = reaching(@levels[level], 0, position)
  proof nodes_cover_their_pages(self, level)
  proof a_node_has_some_pages_end(self, level, passed_over)
  Walk { reach: self, position, page_count, passed_over, level, nodes }
}

pub spec fn Walk.is_for_the_same_as(self, other: Walk) -> Bool {
  identical(@reach, other.reach) and @position == other.position and @page_count == other.page_count
}

pub proof fn passed_over_is_the_furthest(walk: Walk) {
  claim every page in 0..walk.from {
    walk.reach.ends()[page] > walk.position or walk.reach.ends()[page] <= walk.passed_over
  }
}

pub inline fn Walk.next(edit self) -> Size? {
  claim never panics
  claim terminates
  claim @is_for_the_same_as(old self) and @from >= old @from

  // It skips just the pages that end too soon.
  claim @reach.is_clear(@position, old @from, result else @page_count)
  claim if result is some(page) {
    old @from <= page < @page_count and @from == page + 1 and @reach.ends()[page] > @position
  } else {
    @from >= @page_count
  }

  while @nodes == 0 {
    invariant @is_for_the_same_as(old self) and @from == old @from
    decreases @reach.levels.size - @level

    if @level == @reach.levels.size - 1 {
      proof nodes_cover_their_pages(@reach, @level)
      @from = max(@from, @page_count)
      return none
    }

    @climb()
  }

  while @level > 0 {
    invariant @is_for_the_same_as(old self) and @from == old @from and @nodes != 0
    decreases @level

    @descend()
  }

  page = @group * fan_out + bits.lowest(@nodes)
  prove every other in 0..@reach.ends().size { node_over(other, 0) == other }
  prove is_ahead(node_over(page, 0), @group, @nodes)
  (@nodes, @from) = (bits.without_lowest(@nodes), page + 1)
  if page < @page_count { page } else { none }
}

// Leaves a finished group, for the nodes that follow the one over it.
inline fn Walk.climb(edit self) {
  proved require @nodes == 0 and @level < @reach.levels.size - 1
  claim never panics
  claim @is_for_the_same_as(old self) and @from == old @from and @level == old @level + 1

  (level, group) = (@level + 1, @group / fan_out)
  ends = @reach.levels[level]
  prove sums_up(@reach.levels[@level], ends)
  passed_over = furthest(ends, group, @position)
  nodes = bits.without(reaching(ends, group, @position), bits.first(@group % fan_out + 1))
  proof nodes_cover_their_pages(@reach, level)
  proof a_node_has_some_pages_end(@reach, level, passed_over)
  prove every page in 0..@reach.ends().size {
    node_over(page, level) == node_over(page, @level) / fan_out
  }

  (@level, @group, @nodes, @passed_over) = (level, group, nodes, max(@passed_over, passed_over))
}

// Enters the group under the next node.
inline fn Walk.descend(edit self) {
  proved require @nodes != 0 and @level > 0
  claim never panics
  claim @is_for_the_same_as(old self) and @from == old @from and @level == old @level - 1
  claim @nodes != 0

  (level, group) = (@level - 1, @group * fan_out + bits.lowest(@nodes))
  ends = @reach.levels[level]
  prove sums_up(ends, @reach.levels[@level])
  prove any i in 0..ends.size { i / fan_out == group and ends[i] > @position }
  passed_over = furthest(ends, group, @position)
  nodes = reaching(ends, group, @position)
  prove every i in 0..ends.size {
    if i / fan_out == group { has_bit32(nodes, i % fan_out) == (ends[i] > @position) }
  }

  proof nodes_cover_their_pages(@reach, level)
  proof a_node_has_some_pages_end(@reach, level, passed_over)
  prove every page in 0..@reach.ends().size {
    node_over(page, @level) == node_over(page, level) / fan_out
  }

  (@level, @group, @nodes, @passed_over) = (level, group, nodes, max(@passed_over, passed_over))
}

proof fn nodes_cover_their_pages(reach: Reach, level: Int) {
  require 0 <= level < reach.levels.size
  decreases level

  claim every page in 0..reach.ends().size {
    0 <= node_over(page, level) < reach.levels[level].size
      and reach.ends()[page] <= reach.levels[level][node_over(page, level)]
  }

  if level > 0 {
    nodes_cover_their_pages(reach, level - 1)
    prove sums_up(reach.levels[level - 1], reach.levels[level])
  }
}

proof fn a_node_has_some_pages_end(reach: Reach, level: Int, end: Int) {
  require 0 <= level < reach.levels.size, end == Int.min_value() or reach.levels[level].has(end)
  decreases level

  claim end == Int.min_value() or reach.ends().has(end)

  if level > 0 {
    prove sums_up(reach.levels[level - 1], reach.levels[level])
    a_node_has_some_pages_end(reach, level - 1, end)
  }
}

// Finds the pages that have a span which ends after a position, without looking at the others.
// It's a tree in which each node has the furthest end of the pages under it.
import masks

const fan_out_bits = 5
const fan_out = 1 << fan_out_bits

// This is enough for any number of pages.
const max_levels = 12

// The first level has each page's furthest end, and the last is a single group. Each is padded to
// whole groups with the lowest Int, which is after no position.
pub type Reach { levels: List<List<Int>> }

pub fn Reach.of(take furthest_ends: List<Int>) -> Reach {
  var levels = List<List<Int>>(), level = furthest_ends
  loop {
    size = max(level.size, 1).round_up(fan_out)
    level.reserve_exact(size - level.size)
    level.grow_to(size, Int.min_value())
    if size == fan_out { break }
    above = List.filled_by(
      size / fan_out,
      group => furthest(level.chunk(group, fan_out), Int.max_value()),
    )
    levels.push(replace(edit level, above))
  }

  levels.push(level)
  Reach { levels }
}

// Returns the furthest of a group's ends that's at or before a position, or else the lowest Int.
inline fn furthest(ends: [Int], position: Int) -> Int {
  require ends.size == fan_out

  var best = Int.min_value()
  for k in 0..fan_out {
    best = max(best, if ends[k] <= position { ends[k] } else { Int.min_value() })
  }

  best
}

// Visits, in order, those of the first `page_count` pages that reach past a position. Returns the
// furthest end in the rest of them, or else the lowest Int, provided that every later page does
// reach past the position.
pub inline fn Reach.each_past<E>(
  self,
  position: Int,
  page_count: Size,
  visit: fn(Size) fails E,
) -> Int fails E {
  top = @levels.size - 1
  var level = top, group = 0, passed_over = Int.min_value()

  // For each level on the way down, these are the nodes of its group that are still to be visited.
  var waiting = [u32(0); max_levels]
  loop {
    ends = @levels[level].chunk(group, fan_out)
    passed_over = max(passed_over, furthest(ends, position))
    var nodes = masks.bitmask_x32(k => ends[k] > position)
    loop {
      if nodes == 0 {
        if level == top { return passed_over }
        (level, group) = (level + 1, group / fan_out)
        nodes = waiting[level]
        continue
      }

      node = group * fan_out + nodes.trailing_zeros()
      nodes &= nodes - 1
      if node << (fan_out_bits * level) >= page_count { return passed_over }
      if level == 0 {
        visit(node)
        continue
      }

      waiting[level] = nodes
      (level, group) = (level - 1, node)
      break
    }
  }
}

pub inline fn Reach.furthest_end(self, page: Size) -> Int { @levels[0][page] }

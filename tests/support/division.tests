// A slow, plain model of `divide`, which skips no split.

import halves { BadRegionCount, Cut, NoFairLine, Region, Tree }

// Tries each split from the most even to the least, and takes the first that works all the way
// down. `cut_for` makes one cut between two crews, or returns none if no line is fair.
pub fn plain_division(
  region: Region,
  count: Int,
  cut_for: fn(Region, Int, Int) -> Cut? fails BadRegionCount,
) -> Tree? {
  if count == 1 { return :leaf(region) }

  for left_crew in reverse 1..=count / 2 {
    cut = cut_for(region, left_crew, count - left_crew) else continue
    left = plain_division(cut.left, left_crew, cut_for) else continue
    right = plain_division(cut.right, count - left_crew, cut_for) else continue
    return :fork(cut.line, left, right)
  }

  none
}

pub fn cut_if_fair(region: Region, left_crew: Int, right_crew: Int) -> Cut? {
  region.cut_for(left_crew, right_crew) catch NoFairLine(_) { return none }
}

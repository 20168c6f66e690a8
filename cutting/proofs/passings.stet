// Why dropping candidates of both kinds at once neither hides a passing nor makes one up. A median
// may move, but only further from the other, on its own side of the pivot.

part of search

spec fn Wedge.has_same_passings(
  self,
  red: Candidates,
  blue: Candidates,
  all_red: Candidates,
  all_blue: Candidates,
) -> Bool {
  every direction: Line {
    if @has(direction) {
      is_right_of(red, blue, direction) == is_right_of(all_red, all_blue, direction)
    }
  }
}

spec fn Groups.share_pivot(self, other: Groups) -> Bool {
  @wedge == other.wedge and @pivot == other.pivot
}

// A side is dropped if the median never goes there, and isn't if the median never leaves it.
spec fn Groups.can_drop(self, sides: Sides) -> Bool {
  (if sides.right { @rank >= @right.size } else { not @is_never_right() })
    and if sides.left {
      @rank < @right.size + @repeats.size + @crossing.size
    } else {
      not @is_never_left()
    }
}

// The median is where it was, or was on a side that's been dropped, and has moved further that way.
// Only on the wedge's edge can a point on one side be level with the pivot.
spec fn Candidates.retreats_in(
  self,
  direction: Line,
  before: Candidates,
  groups: Groups,
  sides: Sides,
) -> Bool {
  (from, to) = (before.median_level(direction), @median_level(direction))
  (at, is_edge) = (level(direction, groups.pivot), not groups.wedge.has_inside(direction))
  to == from
    or (sides.right and not groups.is_never_right() and to < from <= at and (from < at or is_edge))
    or (sides.left and not groups.is_never_left() and to > from >= at and (from > at or is_edge))
}

spec fn Candidates.retreats_from(self, before: Candidates, groups: Groups, sides: Sides) -> Bool {
  every direction: Line {
    if groups.wedge.has(direction) { @retreats_in(direction, before, groups, sides) }
  }
}

// Red's median is on the right at the start, so the pivot can't be to its right and to blue's left.
proof fn groups_are_in_order(red: Candidates, blue: Candidates, reds: Groups, blues: Groups) {
  require reds.divide(red), blues.divide(blue), reds.share_pivot(blues)
  require is_right_of(red, blue, reds.wedge.start)

  claim not (reds.is_never_right() and blues.is_never_left())

  groups_place_median(red, reds, reds.wedge.start)
  groups_place_median(blue, blues, reds.wedge.start)
}

proof fn dropping_only_retreats(
  before: Candidates,
  after: Candidates,
  groups: Groups,
  sides: Sides,
) {
  spec (wedge, pivot) = (groups.wedge, groups.pivot)
  spec place = before.rank - groups.right.size
  spec first = min(max(place - groups.crossing.size, 0), groups.repeats.size)
  spec repeats = groups.repeats[first..min(max(place + 1, 0), groups.repeats.size)]
  spec right = groups.right[..if sides.right { 0 } else { groups.right.size }]
  spec left = groups.left[..if sides.left { 0 } else { groups.left.size }]

  require groups.divide(before), groups.can_drop(sides)
  require after.points == groups.crossing + right + repeats + left
  require after.rank == place - first + right.size

  claim after.retreats_from(before, groups, sides)

  prove every direction: Line {
    if wedge.has(direction) { after.retreats_in(direction, before, groups, sides) }
  } by {
    at = before.median_level(direction)
    count_groups(wedge, pivot, groups.right, groups.repeats, groups.left, direction, at)
    count_groups(wedge, pivot, right, repeats, left, direction, at)
    counts_add_up(before.points, groups, direction, at)
    counts_place_median(before, direction, at)
    counts_place_median(after, direction, at)
  }
}

proof fn retreat_keeps_passings(
  all_red: Candidates,
  all_blue: Candidates,
  red: Candidates,
  blue: Candidates,
  reds: Groups,
  blues: Groups,
  sides: Sides,
) {
  spec wedge = reds.wedge

  require is_right_of(all_red, all_blue, wedge.start), is_right_of(all_red, all_blue, wedge.end)
  require reds.divide(all_red), blues.divide(all_blue), reds.share_pivot(blues)
  require sides.right == (reds.is_never_right() or blues.is_never_right())
  require sides.left == (reds.is_never_left() or blues.is_never_left())
  require red.retreats_from(all_red, reds, sides), blue.retreats_from(all_blue, blues, sides)

  claim wedge.has_same_passings(red, blue, all_red, all_blue)

  prove every direction: Line {
    if wedge.has(direction) {
      is_right_of(red, blue, direction) == is_right_of(all_red, all_blue, direction)
    }
  } by {
    groups_place_median(all_red, reds, direction)
    groups_place_median(all_blue, blues, direction)
    if not wedge.has_inside(direction) {
      edges_have_no_passing(wedge, all_red, all_blue, direction)
    }
  }
}

// A direction on the wedge's edge puts the points in the same order as that end does.
proof fn edges_have_no_passing(wedge: Wedge, red: Candidates, blue: Candidates, direction: Line) {
  require is_right_of(red, blue, wedge.start), is_right_of(red, blue, wedge.end)
  require wedge.has(direction), not wedge.has_inside(direction)

  claim is_right_of(red, blue, direction)

  end = if wedge.start.turn_to(direction) == 0 { wedge.start } else { wedge.end }
  no_line_is_parallel_to_both_ends(wedge, direction)
  prove every a: Point {
    every b: Point {
      (level(direction, a) < level(direction, b)) == (level(end, a) < level(end, b))
    }
  } by {
    direction_is_mix(wedge, direction, a, b)
  }

  same_order_keeps_medians(red, blue, end, direction)
}

proof fn same_order_keeps_medians(red: Candidates, blue: Candidates, one: Line, other: Line) {
  require every a: Point {
    every b: Point {
      (level(other, a) < level(other, b)) == (level(one, a) < level(one, b))
    }
  }

  claim is_right_of(red, blue, other) == is_right_of(red, blue, one)

  median_exists(red, one)
  if red.points.first_where(point => level(one, point) == red.median_level(one)) is some(median) {
    prove count_below(red.points, other, level(other, median))
      == count_below(red.points, one, level(one, median))
    prove count_above(red.points, other, level(other, median))
      == count_above(red.points, one, level(one, median))
    counts_place_median(red, other, level(other, median))
    counts_place_median(blue, one, level(one, median))
    counts_place_median(blue, other, level(other, median))
  }
}

proof fn no_line_is_parallel_to_both_ends(wedge: Wedge, direction: Line) {
  spec (s, e) = (wedge.start, wedge.end)

  claim s.turn_to(direction) != 0 or e.turn_to(direction) != 0

  // It would have no length in x, and likewise none in y.
  prove s.turn_to(e) * (direction.to.x - direction.from.x)
    == s.turn_to(direction) * (e.to.x - e.from.x) - e.turn_to(direction) * (s.to.x - s.from.x)
}

proof fn apart_never_pass(red: Candidates, blue: Candidates, reds: Groups, blues: Groups) {
  spec wedge = reds.wedge

  require is_right_of(red, blue, wedge.start), is_right_of(red, blue, wedge.end)
  require reds.divide(red), blues.divide(blue), reds.share_pivot(blues)
  require keeps_apart(reds, blues)

  claim wedge.has_no_passing(red, blue)

  prove every direction: Line {
    if wedge.has(direction) { is_right_of(red, blue, direction) }
  } by {
    if wedge.has_inside(direction) {
      groups_place_median(red, reds, direction)
      groups_place_median(blue, blues, direction)
    } else {
      edges_have_no_passing(wedge, red, blue, direction)
    }
  }
}

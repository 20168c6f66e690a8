// Why dropping candidates of both kinds at once neither hides a passing nor makes one up. A median
// may move, but only further from the other, on its own side of the pivot.

part of search

spec fn Wedge.has_same_passings(
  self,
  needed: Candidates,
  spare: Candidates,
  all_needed: Candidates,
  all_spare: Candidates,
) -> Bool {
  every direction: Line {
    if @has(direction) {
      is_right_of(needed, spare, direction) == is_right_of(all_needed, all_spare, direction)
    }
  }
}

spec fn Groups.share_pivot(self, other: Groups) -> Bool {
  @wedge == other.wedge and @pivot == other.pivot
}

// A side is dropped if the median never goes there, and isn't if the median never leaves it.
spec fn Groups.can_drop(self, sides: Sides) -> Bool {
  (if sides.right { @rank >= @right.size } else { not @is_never_right() })
    and if sides.left {
      @rank < @right.size + @repeats.size + @crossing.size
    } else {
      not @is_never_left()
    }
}

// The median is where it was, or was on a side that's been dropped, and has moved further that way.
// Only on the wedge's edge can a point on one side be level with the pivot.
spec fn Candidates.retreats_in(
  self,
  direction: Line,
  before: Candidates,
  groups: Groups,
  sides: Sides,
) -> Bool {
  (from, to) = (before.median_level(direction), @median_level(direction))
  (at, is_edge) = (level(direction, groups.pivot), not groups.wedge.has_inside(direction))
  to == from
    or (sides.right and not groups.is_never_right() and to < from <= at and (from < at or is_edge))
    or (sides.left and not groups.is_never_left() and to > from >= at and (from > at or is_edge))
}

spec fn Candidates.retreats_from(self, before: Candidates, groups: Groups, sides: Sides) -> Bool {
  every direction: Line {
    if groups.wedge.has(direction) { @retreats_in(direction, before, groups, sides) }
  }
}

// The needed median is on the right at the start, so the pivot can't be to its right and to the
// spare one's left.
proof fn groups_are_in_order(
  needed: Candidates,
  spare: Candidates,
  needed_groups: Groups,
  spare_groups: Groups,
) {
  require needed_groups.divide(needed),
    spare_groups.divide(spare),
    needed_groups.share_pivot(spare_groups)
  require is_right_of(needed, spare, needed_groups.wedge.start)

  claim not (needed_groups.is_never_right() and spare_groups.is_never_left())

  groups_place_median(needed, needed_groups, needed_groups.wedge.start)
  groups_place_median(spare, spare_groups, needed_groups.wedge.start)
}

proof fn dropping_only_retreats(
  before: Candidates,
  after: Candidates,
  groups: Groups,
  sides: Sides,
) {
  spec (wedge, pivot) = (groups.wedge, groups.pivot)
  spec place = before.rank - groups.right.size
  spec first = min(max(place - groups.crossing.size, 0), groups.repeats.size)
  spec repeats = groups.repeats[first..min(max(place + 1, 0), groups.repeats.size)]
  spec right = groups.right[..if sides.right { 0 } else { groups.right.size }]
  spec left = groups.left[..if sides.left { 0 } else { groups.left.size }]

  require groups.divide(before), groups.can_drop(sides)
  require after.points == groups.crossing + right + repeats + left
  require after.rank == place - first + right.size

  claim after.retreats_from(before, groups, sides)

  prove every direction: Line {
    if wedge.has(direction) { after.retreats_in(direction, before, groups, sides) }
  } by {
    at = before.median_level(direction)
    count_groups(wedge, pivot, groups.right, groups.repeats, groups.left, direction, at)
    count_groups(wedge, pivot, right, repeats, left, direction, at)
    counts_add_up(before.points, groups, direction, at)
    counts_place_median(before, direction, at)
    counts_place_median(after, direction, at)
  }
}

proof fn retreat_keeps_passings(
  all_needed: Candidates,
  all_spare: Candidates,
  needed: Candidates,
  spare: Candidates,
  needed_groups: Groups,
  spare_groups: Groups,
  sides: Sides,
) {
  spec wedge = needed_groups.wedge

  require is_right_of(all_needed, all_spare, wedge.start),
    is_right_of(all_needed, all_spare, wedge.end)
  require needed_groups.divide(all_needed),
    spare_groups.divide(all_spare),
    needed_groups.share_pivot(spare_groups)
  require sides.right == (needed_groups.is_never_right() or spare_groups.is_never_right())
  require sides.left == (needed_groups.is_never_left() or spare_groups.is_never_left())
  require needed.retreats_from(all_needed, needed_groups, sides),
    spare.retreats_from(all_spare, spare_groups, sides)

  claim wedge.has_same_passings(needed, spare, all_needed, all_spare)

  prove every direction: Line {
    if wedge.has(direction) {
      is_right_of(needed, spare, direction) == is_right_of(all_needed, all_spare, direction)
    }
  } by {
    groups_place_median(all_needed, needed_groups, direction)
    groups_place_median(all_spare, spare_groups, direction)
    if not wedge.has_inside(direction) {
      edges_have_no_passing(wedge, all_needed, all_spare, direction)
    }
  }
}

// A direction on the wedge's edge puts the points in the same order as that end does.
proof fn edges_have_no_passing(
  wedge: Wedge,
  needed: Candidates,
  spare: Candidates,
  direction: Line,
) {
  require is_right_of(needed, spare, wedge.start), is_right_of(needed, spare, wedge.end)
  require wedge.has(direction), not wedge.has_inside(direction)

  claim is_right_of(needed, spare, direction)

  end = if wedge.start.turn_to(direction) == 0 { wedge.start } else { wedge.end }
  no_line_is_parallel_to_both_ends(wedge, direction)
  prove every a: Point {
    every b: Point {
      (level(direction, a) < level(direction, b)) == (level(end, a) < level(end, b))
    }
  } by {
    direction_is_mix(wedge, direction, a, b)
  }

  same_order_keeps_medians(needed, spare, end, direction)
}

proof fn same_order_keeps_medians(
  needed: Candidates,
  spare: Candidates,
  known: Line,
  direction: Line,
) {
  require every a: Point {
    every b: Point {
      (level(direction, a) < level(direction, b)) == (level(known, a) < level(known, b))
    }
  }

  claim is_right_of(needed, spare, direction) == is_right_of(needed, spare, known)

  median_exists(needed, known)
  if needed.points.first_where(point => level(known, point) == needed.median_level(known))
      is some(median) {
    prove count_below(needed.points, direction, level(direction, median))
      == count_below(needed.points, known, level(known, median))
    prove count_above(needed.points, direction, level(direction, median))
      == count_above(needed.points, known, level(known, median))
    counts_place_median(needed, direction, level(direction, median))
    counts_place_median(spare, known, level(known, median))
    counts_place_median(spare, direction, level(direction, median))
  }
}

proof fn no_line_is_parallel_to_both_ends(wedge: Wedge, direction: Line) {
  spec (s, e) = (wedge.start, wedge.end)

  claim s.turn_to(direction) != 0 or e.turn_to(direction) != 0

  // It would have no length in x, and likewise none in y.
  prove s.turn_to(e) * (direction.to.x - direction.from.x)
    == s.turn_to(direction) * (e.to.x - e.from.x) - e.turn_to(direction) * (s.to.x - s.from.x)
}

proof fn apart_never_pass(
  needed: Candidates,
  spare: Candidates,
  needed_groups: Groups,
  spare_groups: Groups,
) {
  spec wedge = needed_groups.wedge

  require is_right_of(needed, spare, wedge.start), is_right_of(needed, spare, wedge.end)
  require needed_groups.divide(needed),
    spare_groups.divide(spare),
    needed_groups.share_pivot(spare_groups)
  require keeps_apart(needed_groups, spare_groups)

  claim wedge.has_no_passing(needed, spare)

  prove every direction: Line {
    if wedge.has(direction) { is_right_of(needed, spare, direction) }
  } by {
    if wedge.has_inside(direction) {
      groups_place_median(needed, needed_groups, direction)
      groups_place_median(spare, spare_groups, direction)
    } else {
      edges_have_no_passing(wedge, needed, spare, direction)
    }
  }
}

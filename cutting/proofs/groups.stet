// Why the groups around a pivot say where the median is, and which of them can be dropped.

part of search

spec fn Groups.divide(self, set: Candidates) -> Bool {
  is_permutation(@right + @repeats + @left + @crossing, set.points) and @rank == set.rank
}

// What's on one side of the pivot at both ends of the wedge stays there throughout it.
spec fn Wedge.sorts_out(
  self,
  pivot: Point,
  right: [Point],
  repeats: [Point],
  left: [Point],
  crossing: [Point],
) -> Bool {
  (every each in right { @keeps_order(each, pivot) and not @keeps_order(pivot, each) })
    and (every each in repeats { @keeps_order(each, pivot) and @keeps_order(pivot, each) })
    and (every each in left { @keeps_order(pivot, each) and not @keeps_order(each, pivot) })
    and (every each in crossing { @swaps(each, pivot) or @swaps(pivot, each) })
}

proof fn count_groups(
  wedge: Wedge,
  pivot: Point,
  right: [Point],
  repeats: [Point],
  left: [Point],
  direction: Line,
  at: Int,
) {
  spec middle = level(direction, pivot)

  require wedge.sorts_out(pivot, right, repeats, left, []), wedge.has(direction)

  claim count_below(repeats, direction, at) == if at > middle { repeats.size } else { 0 }
  claim count_above(repeats, direction, at) == if at < middle { repeats.size } else { 0 }
  claim if at <= middle { count_below(left, direction, at) == 0 }
  claim if at >= middle { count_above(right, direction, at) == 0 }
  claim if at > middle or (at == middle and wedge.has_inside(direction)) {
    count_below(right, direction, at) == right.size
  }

  claim if at < middle or (at == middle and wedge.has_inside(direction)) {
    count_above(left, direction, at) == left.size
  }

  prove every each in right + repeats { level(direction, each) <= middle } by {
    order_holds_inside(wedge, direction, each, pivot)
  }

  prove every each in left + repeats { middle <= level(direction, each) } by {
    order_holds_inside(wedge, direction, pivot, each)
  }

  if wedge.has_inside(direction) {
    prove every each in right { level(direction, each) < middle } by {
      gap_opens_inside(wedge, direction, each, pivot)
    }

    prove every each in left { middle < level(direction, each) } by {
      gap_opens_inside(wedge, direction, pivot, each)
    }
  }
}

proof fn counts_add_up(points: [Point], groups: Groups, direction: Line, at: Int) {
  spec (right, repeats, left, crossing) =
    (groups.right, groups.repeats, groups.left, groups.crossing)

  require is_permutation(right + repeats + left + crossing, points)

  claim points.size == right.size + repeats.size + left.size + crossing.size
  claim count_below(points, direction, at)
    == count_below(right, direction, at)
      + count_below(repeats, direction, at)
      + count_below(left, direction, at)
      + count_below(crossing, direction, at)
  claim count_above(points, direction, at)
    == count_above(right, direction, at)
      + count_above(repeats, direction, at)
      + count_above(left, direction, at)
      + count_above(crossing, direction, at)

  all = right + repeats + left + crossing
  prove count_below(points, direction, at) == count_below(all, direction, at)
  prove count_above(points, direction, at) == count_above(all, direction, at)
}

proof fn groups_place_median(set: Candidates, groups: Groups, direction: Line) {
  spec (median, at) = (set.median_level(direction), level(direction, groups.pivot))

  require groups.divide(set), groups.wedge.has(direction)

  claim if groups.is_never_right() { median >= at }
  claim if groups.is_never_left() { median <= at }
  claim if groups.wedge.has_inside(direction) and groups.is_always_right() { median < at }
  claim if groups.wedge.has_inside(direction) and groups.is_always_left() { median > at }

  count_groups(groups.wedge, groups.pivot, groups.right, groups.repeats, groups.left, direction, at)
  counts_add_up(set.points, groups, direction, at)
  counts_place_median(set, direction, at)
}

proof fn dropping_keeps_median(before: Candidates, after: Candidates, groups: Groups) {
  spec (wedge, pivot) = (groups.wedge, groups.pivot)
  spec (right, repeats, left, crossing) =
    (groups.right, groups.repeats, groups.left, groups.crossing)

  require groups.divide(before)
  require after == before
    or (groups.is_always_right() and after.points == right + crossing and after.rank == before.rank)
    or (groups.is_always_left()
      and after.points == left + crossing
      and after.rank == before.rank - right.size - repeats.size)
    or (groups.is_always_level() and (after.points == [pivot] or after.points == [repeats[0]]))

  claim after.stands_for(before, wedge)

  prove every direction: Line {
    if wedge.has(direction) {
      after.median_level(direction) == before.median_level(direction)
    }
  } by {
    median = after.median_level(direction)
    median_exists(after, direction)
    count_groups(wedge, pivot, right, repeats, left, direction, median)
    counts_add_up(before.points, groups, direction, median)
    counts_place_median(before, direction, median)
  }
}

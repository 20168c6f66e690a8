// Why dropping candidates and narrowing the wedge never lose the line that halves both sets.

part of search

// Throughout the wedge, the median of these candidates is the median of the whole set.
spec fn Candidates.stands_for(self, whole: Candidates, wedge: Wedge) -> Bool {
  every direction: Line {
    if wedge.has(direction) { @median_level(direction) == whole.median_level(direction) }
  }
}

spec fn Wedge.has(self, direction: Line) -> Bool {
  @start.turn_to(direction) >= 0 and @end.turn_to(direction) <= 0
}

spec fn Wedge.has_passing(self, red: Candidates, blue: Candidates) -> Bool {
  is_right_of(red, blue, @start) and not is_right_of(red, blue, @end)
}

// At both ends of the wedge, a is level with b or to its right.
spec fn Wedge.keeps_order(self, a: Point, b: Point) -> Bool {
  level(@start, a) <= level(@start, b) and level(@end, a) <= level(@end, b)
}

// a is to the right of b at the start, and to its left at the end.
spec fn Wedge.swaps(self, a: Point, b: Point) -> Bool {
  level(@start, a) < level(@start, b) and level(@end, a) > level(@end, b)
}

// Any direction in a wedge is a mix of its two ends, so what both ends agree on holds there too.
proof fn order_holds_inside(wedge: Wedge, direction: Line, a: Point, b: Point) {
  require wedge.has(direction), wedge.keeps_order(a, b)

  claim level(direction, a) <= level(direction, b)

  drift_is_change_of_level(wedge.start, a, b)
  drift_is_change_of_level(wedge.end, a, b)
  prove wedge.start.turn_to(wedge.end) * direction.drift(a, b)
    == -wedge.end.turn_to(direction) * wedge.start.drift(a, b)
      + wedge.start.turn_to(direction) * wedge.end.drift(a, b)
}

spec fn Groups.divide(self, set: Candidates) -> Bool {
  is_permutation(@right + @repeats + @left + @crossing, set.points) and @rank == set.rank
}

// What's on one side of the pivot at both ends of the wedge stays there throughout it.
spec fn Wedge.sorts_out(
  self,
  pivot: Point,
  right: [Point],
  repeats: [Point],
  left: [Point],
  crossing: [Point],
) -> Bool {
  (every each in right { @keeps_order(each, pivot) and not @keeps_order(pivot, each) })
    and (every each in repeats { @keeps_order(each, pivot) and @keeps_order(pivot, each) })
    and (every each in left { @keeps_order(pivot, each) and not @keeps_order(each, pivot) })
    and (every each in crossing { @swaps(each, pivot) or @swaps(pivot, each) })
}

proof fn dropping_keeps_median(before: Candidates, after: Candidates, groups: Groups) {
  spec (wedge, pivot) = (groups.wedge, groups.pivot)
  spec (right, repeats, left, crossing) =
    (groups.right, groups.repeats, groups.left, groups.crossing)

  require groups.divide(before)
  require after == before
    or (before.rank < right.size and after.points == right + crossing and after.rank == before.rank)
    or (after.rank >= crossing.size
      and after.points == left + crossing
      and after.rank == before.rank - right.size - repeats.size)
    or (right.size + crossing.size <= before.rank < right.size + repeats.size
      and (after.points == [pivot] or after.points == [repeats[0]]))

  claim after.stands_for(before, wedge)

  prove every direction: Line {
    if wedge.has(direction) {
      after.median_level(direction) == before.median_level(direction)
    }
  } by {
    median = after.median_level(direction)
    median_exists(after, direction)
    prove every each in right + repeats { level(direction, each) <= level(direction, pivot) } by {
      order_holds_inside(wedge, direction, each, pivot)
    }

    prove every each in left + repeats { level(direction, pivot) <= level(direction, each) } by {
      order_holds_inside(wedge, direction, pivot, each)
    }

    counts_add_up(before.points, groups, direction, median)
    if median <= level(direction, pivot) {
      prove count_below(left, direction, median) == 0
        and count_below(repeats, direction, median) == 0
    } else {
      prove count_below(right, direction, median) == right.size
    }

    if median >= level(direction, pivot) {
      prove count_above(right, direction, median) == 0
        and count_above(repeats, direction, median) == 0
    } else {
      prove count_above(left, direction, median) == left.size
    }

    counts_place_median(before, direction, median)
  }
}

proof fn counts_add_up(points: [Point], groups: Groups, direction: Line, at: Int) {
  spec (right, repeats, left, crossing) =
    (groups.right, groups.repeats, groups.left, groups.crossing)

  require is_permutation(right + repeats + left + crossing, points)

  claim points.size == right.size + repeats.size + left.size + crossing.size
  claim count_below(points, direction, at)
    == count_below(right, direction, at)
      + count_below(repeats, direction, at)
      + count_below(left, direction, at)
      + count_below(crossing, direction, at)
  claim count_above(points, direction, at)
    == count_above(right, direction, at)
      + count_above(repeats, direction, at)
      + count_above(left, direction, at)
      + count_above(crossing, direction, at)

  all = right + repeats + left + crossing
  prove count_below(points, direction, at) == count_below(all, direction, at)
  prove count_above(points, direction, at) == count_above(all, direction, at)
}

// The direction in which two points swap places splits the wedge into two smaller ones.
proof fn narrowing(wedge: Wedge, middle: Line) {
  require wedge.swaps(middle.from, middle.to)

  claim wedge.start.turn_to(middle) > 0 and middle.turn_to(wedge.end) > 0 and wedge.has(middle)
  claim every direction: Line {
    if middle.turn_to(direction) >= 0 and wedge.end.turn_to(direction) <= 0 { wedge.has(direction) }
  }

  claim every direction: Line {
    if wedge.start.turn_to(direction) >= 0 and middle.turn_to(direction) <= 0 {
      wedge.has(direction)
    }
  }

  prove every direction: Line {
    if middle.turn_to(direction) >= 0 and wedge.end.turn_to(direction) <= 0 { wedge.has(direction) }
  } by {
    part_is_inside(wedge, Wedge { ..wedge, start: middle }, direction)
  }

  prove every direction: Line {
    if wedge.start.turn_to(direction) >= 0 and middle.turn_to(direction) <= 0 {
      wedge.has(direction)
    }
  } by {
    part_is_inside(wedge, Wedge { ..wedge, end: middle }, direction)
  }
}

proof fn part_is_inside(wedge: Wedge, part: Wedge, direction: Line) {
  require wedge.has(part.start), wedge.has(part.end), part.has(direction)

  claim wedge.has(direction)

  (s, e) = (wedge.start, wedge.end)
  prove part.start.turn_to(part.end) * s.turn_to(direction)
    == -part.end.turn_to(direction) * s.turn_to(part.start)
      + part.start.turn_to(direction) * s.turn_to(part.end)
  prove part.start.turn_to(part.end) * -e.turn_to(direction)
    == -part.end.turn_to(direction) * -e.turn_to(part.start)
      + part.start.turn_to(direction) * -e.turn_to(part.end)
}

// The last two candidates pass each other in the wedge, and there each is its whole set's median.
proof fn last_two_are_medians(
  red: Candidates,
  blue: Candidates,
  all_red: Candidates,
  all_blue: Candidates,
  wedge: Wedge,
) {
  require red.points.size == 1, blue.points.size == 1
  require red.stands_for(all_red, wedge), blue.stands_for(all_blue, wedge)
  require wedge.has_passing(all_red, all_blue)

  claim red.points[0] != blue.points[0]
  claim all_red.has_median_on(Line { from: red.points[0], to: blue.points[0] })
  claim all_blue.has_median_on(Line { from: red.points[0], to: blue.points[0] })

  (from, to) = (red.points[0], blue.points[0])
  prove every direction: Line {
    red.median_level(direction) == level(direction, from)
      and blue.median_level(direction) == level(direction, to)
  }

  prove wedge.has(wedge.start) and wedge.has(wedge.end)
  line = Line { from, to }

  // The line's direction is in the wedge, so it goes through both sets' medians.
  prove wedge.has(line)
}

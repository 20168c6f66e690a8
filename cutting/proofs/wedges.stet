// What holds in every direction of a wedge, and why narrowing one never loses the medians' passing.

part of search

// Throughout the wedge, the median of these candidates is the median of the whole set.
spec fn Candidates.stands_for(self, whole: Candidates, wedge: Wedge) -> Bool {
  every direction: Line {
    if wedge.has(direction) { @median_level(direction) == whole.median_level(direction) }
  }
}

spec fn Wedge.has(self, direction: Line) -> Bool {
  @start.turn_to(direction) >= 0 and @end.turn_to(direction) <= 0
}

spec fn Wedge.has_inside(self, direction: Line) -> Bool {
  @start.turn_to(direction) > 0 and @end.turn_to(direction) < 0
}

// One set's median is to the right of the other's at the start, and isn't at the end.
spec fn Wedge.has_passing(self, one: Candidates, other: Candidates) -> Bool {
  is_right_of(one, other, @start) and not is_right_of(one, other, @end)
}

// At both ends of the wedge, a is level with b or to its right.
spec fn Wedge.keeps_order(self, a: Point, b: Point) -> Bool {
  level(@start, a) <= level(@start, b) and level(@end, a) <= level(@end, b)
}

// a is to the right of b at the start, and to its left at the end.
spec fn Wedge.swaps(self, a: Point, b: Point) -> Bool {
  level(@start, a) < level(@start, b) and level(@end, a) > level(@end, b)
}

// Any direction in a wedge is a mix of its two ends.
proof fn direction_is_mix(wedge: Wedge, direction: Line, a: Point, b: Point) {
  claim wedge.start.turn_to(wedge.end) * (level(direction, b) - level(direction, a))
    == -wedge.end.turn_to(direction) * (level(wedge.start, b) - level(wedge.start, a))
      + wedge.start.turn_to(direction) * (level(wedge.end, b) - level(wedge.end, a))
}

// So what both ends agree on holds there too.
proof fn order_holds_inside(wedge: Wedge, direction: Line, a: Point, b: Point) {
  require wedge.has(direction), wedge.keeps_order(a, b)

  claim level(direction, a) <= level(direction, b)

  direction_is_mix(wedge, direction, a, b)
}

proof fn gap_opens_inside(wedge: Wedge, direction: Line, a: Point, b: Point) {
  require wedge.has_inside(direction), wedge.keeps_order(a, b), not wedge.keeps_order(b, a)

  claim level(direction, a) < level(direction, b)

  direction_is_mix(wedge, direction, a, b)
}

// The direction in which two points swap places splits the wedge into two smaller ones.
proof fn narrowing(wedge: Wedge, middle: Line) {
  require wedge.swaps(middle.from, middle.to)

  claim wedge.start.turn_to(middle) > 0 and middle.turn_to(wedge.end) > 0 and wedge.has(middle)
  claim every direction: Line {
    if middle.turn_to(direction) >= 0 and wedge.end.turn_to(direction) <= 0 { wedge.has(direction) }
  }

  claim every direction: Line {
    if wedge.start.turn_to(direction) >= 0 and middle.turn_to(direction) <= 0 {
      wedge.has(direction)
    }
  }

  prove every direction: Line {
    if middle.turn_to(direction) >= 0 and wedge.end.turn_to(direction) <= 0 { wedge.has(direction) }
  } by {
    part_is_inside(wedge, Wedge { ..wedge, start: middle }, direction)
  }

  prove every direction: Line {
    if wedge.start.turn_to(direction) >= 0 and middle.turn_to(direction) <= 0 {
      wedge.has(direction)
    }
  } by {
    part_is_inside(wedge, Wedge { ..wedge, end: middle }, direction)
  }
}

proof fn part_is_inside(wedge: Wedge, part: Wedge, direction: Line) {
  require wedge.has(part.start), wedge.has(part.end), part.has(direction)

  claim wedge.has(direction)

  (s, e) = (wedge.start, wedge.end)
  prove part.start.turn_to(part.end) * s.turn_to(direction)
    == -part.end.turn_to(direction) * s.turn_to(part.start)
      + part.start.turn_to(direction) * s.turn_to(part.end)
  prove part.start.turn_to(part.end) * -e.turn_to(direction)
    == -part.end.turn_to(direction) * -e.turn_to(part.start)
      + part.start.turn_to(direction) * -e.turn_to(part.end)
}

// The last two candidates pass each other in the wedge, and there each is its whole set's median.
proof fn last_two_are_medians(
  one: Candidates,
  other: Candidates,
  all_one: Candidates,
  all_other: Candidates,
  wedge: Wedge,
) {
  require one.points.size == 1, other.points.size == 1
  require one.stands_for(all_one, wedge), other.stands_for(all_other, wedge)
  require wedge.has_passing(all_one, all_other)

  claim one.points[0] != other.points[0]
  claim all_one.has_median_on(Line { from: one.points[0], to: other.points[0] })
  claim all_other.has_median_on(Line { from: one.points[0], to: other.points[0] })

  (from, to) = (one.points[0], other.points[0])
  prove every direction: Line {
    one.median_level(direction) == level(direction, from)
      and other.median_level(direction) == level(direction, to)
  }

  prove wedge.has(wedge.start) and wedge.has(wedge.end)
  line = Line { from, to }

  // The line's direction is in the wedge, so it goes through both sets' medians.
  prove wedge.has(line)
}

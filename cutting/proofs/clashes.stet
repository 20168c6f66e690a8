// Why the search for a fair line finds one whenever there is one.

part of search

// One median is the last point that the left crew needs of its kind, and the other is the first
// that it can't take.
spec fn are_limits(crews: Crews, needed: Candidates, spare: Candidates) -> Bool {
  needed.rank == needed.points.size - crews.least(needed.points.size)
    and spare.rank == spare.points.size - crews.most(spare.points.size) - 1
}

// No vertical line has a needed point to its right and a spare one to its left, even if one of the
// two is allowed to be on it.
spec fn has_no_clash(crews: Crews, one: [Point], other: [Point]) -> Bool {
  (least, most) = (crews.least(one.size), crews.most(other.size))
  every x: Int {
    line = Line.vertical(x)
    (line.count_left(other) <= most or line.count_left(one) >= least)
      and (line.count_right(one) <= one.size - least
        or line.count_right(other) >= other.size - most)
  }
}

spec fn Wedge.has_no_passing(self, red: Candidates, blue: Candidates) -> Bool {
  every direction: Line {
    if @has(direction) { is_right_of(red, blue, direction) }
  }
}

spec fn is_all_right_of(red: [Point], blue: [Point], direction: Line) -> Bool {
  every a in red {
    every b in blue { level(direction, a) < level(direction, b) }
  }
}

// The counts on the two sides of a line say where the median is, for a line in this direction.
proof fn sides_place_median(set: Candidates, direction: Line, line: Line) {
  spec (median, at) = (set.median_level(direction), level(direction, line.from))

  require every point in set.points { line.offset(point) == level(direction, point) - at }

  claim (median < at) == (line.count_right(set.points) > set.rank)
  claim (median > at) == (line.count_left(set.points) >= set.points.size - set.rank)
  claim if median == at {
    any point in set.points { line.offset(point) == 0 }
  }

  counts_place_median(set, direction, at)
}

// A line through both limits is fair, and no line is while they're in the wrong order.
proof fn limits_decide(crews: Crews, needed: Candidates, spare: Candidates, line: Line) {
  spec (one, other) = (needed.points, spare.points)

  require are_limits(crews, needed, spare)

  claim if needed.has_median_on(line) and spare.has_median_on(line) {
    crews.accept(line, one, other)
      and crews.accept(line, other, one)
      and any point in one { line.offset(point) == 0 }
  }

  claim if is_right_of(needed, spare, line) {
    not (crews.can_share(line, one) and crews.can_share(line, other))
  }

  sides_place_median(needed, line, line)
  sides_place_median(spare, line, line)
  shares_add_up(crews, one.size, other.size)
  sides_add_up(line, one, other)
}

proof fn passing_settles_clash(crews: Crews, needed: Candidates, spare: Candidates, found: Line?) {
  spec (one, other) = (needed.points, spare.points)

  require are_limits(crews, needed, spare)
  require match found {
    some(line) => needed.has_median_on(line) and spare.has_median_on(line)
    none => every direction: Line { is_right_of(needed, spare, direction) }
  }

  claim match found {
    some(line) => crews.accept(line, one, other)
      and crews.accept(line, other, one)
      and any point in one { line.offset(point) == 0 }
    none => every line: Line {
      not (crews.can_share(line, one) and crews.can_share(line, other))
    }
  }

  match found {
    some(line) => limits_decide(crews, needed, spare, line)
    none => {
      prove every line: Line {
        not (crews.can_share(line, one) and crews.can_share(line, other))
      } by {
        limits_decide(crews, needed, spare, line)
      }
    }
  }
}

proof fn limits_are_in_order(crews: Crews, needed: Candidates, spare: Candidates) {
  spec (one, other) = (needed.points, spare.points)
  spec (least, most) = (crews.least(one.size), crews.most(other.size))

  require are_limits(crews, needed, spare), not is_right_of(needed, spare, Line.vertical(0))

  claim has_no_clash(crews, one, other)

  prove every x: Int {
    (Line.vertical(x).count_left(other) <= most or Line.vertical(x).count_left(one) >= least)
      and (Line.vertical(x).count_right(one) <= one.size - least
        or Line.vertical(x).count_right(other) >= other.size - most)
  } by {
    sides_place_median(needed, Line.vertical(0), Line.vertical(x))
    sides_place_median(spare, Line.vertical(0), Line.vertical(x))
  }
}

// Where the sweep has the left crew's share of both kinds together, too many of one kind would mean
// too few of the other, and that's a clash.
proof fn no_clash_is_fair(
  crews: Crews,
  red: [Point],
  blue: [Point],
  both: Candidates,
  last: Point,
) {
  spec (north, line) = (Line.vertical(0), Line.vertical(last.x))

  require has_no_clash(crews, red, blue), has_no_clash(crews, blue, red)
  require both.points == red + blue, both.rank == both.points.size - crews.most(both.points.size)
  require level(north, last) == both.median_level(north)

  claim crews.accept(line, red, blue) and any point in red + blue { line.offset(point) == 0 }

  sides_place_median(both, north, line)
  shares_add_up(crews, red.size, blue.size)
}

proof fn apart_never_pass(wedge: Wedge, red: Candidates, blue: Candidates) {
  require is_all_right_of(red.points, blue.points, wedge.start)
  require is_all_right_of(red.points, blue.points, wedge.end)

  claim wedge.has_no_passing(red, blue)

  prove every direction: Line {
    if wedge.has(direction) { is_right_of(red, blue, direction) }
  } by {
    prove every a in red.points {
      every b in blue.points { level(direction, a) < level(direction, b) }
    } by {
      gap_holds_inside(wedge, direction, a, b)
    }

    median_exists(red, direction)
    median_exists(blue, direction)
  }
}

proof fn last_two_never_pass(wedge: Wedge, red: Candidates, blue: Candidates) {
  require red.points.size == 1, blue.points.size == 1
  require is_right_of(red, blue, wedge.start), is_right_of(red, blue, wedge.end)

  claim wedge.has_no_passing(red, blue)

  median_exists(red, wedge.start)
  median_exists(blue, wedge.start)
  median_exists(red, wedge.end)
  median_exists(blue, wedge.end)
  apart_never_pass(wedge, red, blue)
}

proof fn gap_holds_inside(wedge: Wedge, direction: Line, a: Point, b: Point) {
  require wedge.has(direction)
  require level(wedge.start, a) < level(wedge.start, b), level(wedge.end, a) < level(wedge.end, b)

  claim level(direction, a) < level(direction, b)

  drift_is_change_of_level(wedge.start, a, b)
  drift_is_change_of_level(wedge.end, a, b)
  drift_is_change_of_level(direction, a, b)
  no_line_is_parallel_to_both_ends(wedge, direction)
  prove wedge.start.turn_to(wedge.end) * direction.drift(a, b)
    == -wedge.end.turn_to(direction) * wedge.start.drift(a, b)
      + wedge.start.turn_to(direction) * wedge.end.drift(a, b)
}

proof fn no_line_is_parallel_to_both_ends(wedge: Wedge, direction: Line) {
  spec (s, e) = (wedge.start, wedge.end)

  claim s.turn_to(direction) != 0 or e.turn_to(direction) != 0

  // It would have no length in x, and likewise none in y.
  prove s.turn_to(e) * (direction.to.x - direction.from.x)
    == s.turn_to(direction) * (e.to.x - e.from.x) - e.turn_to(direction) * (s.to.x - s.from.x)
}

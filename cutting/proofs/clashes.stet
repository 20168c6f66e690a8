// Why the search for a fair line finds one whenever there is one.

part of search

// One median is the last point that the smallest left crew needs of its kind, and the other is the
// first that the largest can't take.
spec fn are_limits(smallest: Crews, largest: Crews, needed: Candidates, spare: Candidates) -> Bool {
  needed.rank == needed.points.size - smallest.least(needed.points.size)
    and spare.rank == spare.points.size - largest.most(spare.points.size) - 1
}

// No vertical line has a needed point to its right and a spare one to its left, even if one of the
// two is allowed to be on it.
spec fn has_no_clash(
  smallest: Crews,
  largest: Crews,
  needed_points: [Point],
  spare_points: [Point],
) -> Bool {
  (least, most) = (smallest.least(needed_points.size), largest.most(spare_points.size))
  every x: Int {
    line = Line.vertical(x)
    (line.count_left(spare_points) <= most or line.count_left(needed_points) >= least)
      and (line.count_right(needed_points) <= needed_points.size - least
        or line.count_right(spare_points) >= spare_points.size - most)
  }
}

spec fn Wedge.has_no_passing(self, needed: Candidates, spare: Candidates) -> Bool {
  every direction: Line {
    if @has(direction) { is_right_of(needed, spare, direction) }
  }
}

// The counts on the two sides of a line say where the median is, for a line in this direction.
proof fn sides_place_median(set: Candidates, direction: Line, line: Line) {
  spec (median, at) = (set.median_level(direction), level(direction, line.from))

  require every point in set.points { line.offset(point) == level(direction, point) - at }

  claim (median < at) == (line.count_right(set.points) > set.rank)
  claim (median > at) == (line.count_left(set.points) >= set.points.size - set.rank)
  claim if median == at {
    any point in set.points { line.offset(point) == 0 }
  }

  counts_place_median(set, direction, at)
}

// A line through both limits is fair, and no line is while they're in the wrong order.
proof fn limits_decide(crews: Crews, needed: Candidates, spare: Candidates, line: Line) {
  spec (needed_points, spare_points) = (needed.points, spare.points)

  require are_limits(crews, crews, needed, spare)

  claim if needed.has_median_on(line) and spare.has_median_on(line) {
    crews.is_fair_line(line, needed_points, spare_points)
      and crews.is_fair_line(line, spare_points, needed_points)
      and any point in needed_points { line.offset(point) == 0 }
  }

  claim if is_right_of(needed, spare, line) {
    not (crews.can_share(line, needed_points) and crews.can_share(line, spare_points))
  }

  sides_place_median(needed, line, line)
  sides_place_median(spare, line, line)
  shares_add_up(crews, needed_points.size, spare_points.size)
  sides_add_up(line, needed_points, spare_points)
}

proof fn passing_settles_clash(crews: Crews, needed: Candidates, spare: Candidates, found: Line?) {
  spec (needed_points, spare_points) = (needed.points, spare.points)

  require are_limits(crews, crews, needed, spare)
  require match found {
    some(line) => needed.has_median_on(line) and spare.has_median_on(line)
    none => every direction: Line { is_right_of(needed, spare, direction) }
  }

  claim match found {
    some(line) => crews.is_fair_line(line, needed_points, spare_points)
      and crews.is_fair_line(line, spare_points, needed_points)
      and any point in needed_points { line.offset(point) == 0 }
    none => every line: Line {
      not (crews.can_share(line, needed_points) and crews.can_share(line, spare_points))
    }
  }

  match found {
    some(line) => limits_decide(crews, needed, spare, line)
    none => {
      prove every line: Line {
        not (crews.can_share(line, needed_points) and crews.can_share(line, spare_points))
      } by {
        limits_decide(crews, needed, spare, line)
      }
    }
  }
}

proof fn limits_are_in_order(
  smallest: Crews,
  largest: Crews,
  needed: Candidates,
  spare: Candidates,
) {
  spec (needed_points, spare_points) = (needed.points, spare.points)
  spec (least, most) = (smallest.least(needed_points.size), largest.most(spare_points.size))

  require are_limits(smallest, largest, needed, spare),
    not is_right_of(needed, spare, Line.vertical(0))

  claim has_no_clash(smallest, largest, needed_points, spare_points)

  prove every x: Int {
    (Line.vertical(x).count_left(spare_points) <= most
        or Line.vertical(x).count_left(needed_points) >= least)
      and (Line.vertical(x).count_right(needed_points) <= needed_points.size - least
        or Line.vertical(x).count_right(spare_points) >= spare_points.size - most)
  } by {
    sides_place_median(needed, Line.vertical(0), Line.vertical(x))
    sides_place_median(spare, Line.vertical(0), Line.vertical(x))
  }
}

// Where the sweep has the left crew's share of both kinds together, too many of one kind would mean
// too few of the other, and that's a clash.
proof fn no_clash_is_fair(
  crews: Crews,
  red: [Point],
  blue: [Point],
  both: Candidates,
  last: Point,
) {
  spec (north, line) = (Line.vertical(0), Line.vertical(last.x))

  require has_no_clash(crews, crews, red, blue), has_no_clash(crews, crews, blue, red)
  require both.points == red + blue, both.rank == both.points.size - crews.most(both.points.size)
  require level(north, last) == both.median_level(north)

  claim crews.is_fair_line(line, red, blue) and any point in red + blue { line.offset(point) == 0 }

  sides_place_median(both, north, line)
  shares_add_up(crews, red.size, blue.size)
}

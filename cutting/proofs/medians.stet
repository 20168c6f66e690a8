// What a set's median is in each direction, and why a line through it halves the set.

part of search

// Facing in a direction, points with a higher level are further to the left.
spec fn level(direction: Line, point: Point) -> Int {
  opaque

  (direction.to.x - direction.from.x) * point.y - (direction.to.y - direction.from.y) * point.x
}

proof fn drift_is_change_of_level(direction: Line, start: Point, end: Point) {
  claim direction.drift(start, end) == level(direction, end) - level(direction, start)
}

spec fn count_below(points: [Point], direction: Line, limit: Int) -> Int {
  points.count(point => level(direction, point) < limit)
}

spec fn count_above(points: [Point], direction: Line, limit: Int) -> Int {
  points.count(point => level(direction, point) > limit)
}

spec fn Candidates.has_median_at(self, direction: Line, at: Int) -> Bool {
  count_below(@points, direction, at) <= @rank
    and count_above(@points, direction, at) < @points.size - @rank
}

// The level of the candidate that has the median's rank.
spec fn Candidates.median_level(self, direction: Line) -> Int {
  opaque

  nth_least(@points.map(point => level(direction, point)), @rank)
}

// What a sort would put at this position. The library's sorts only take numbers that fit in an Int.
spec fn nth_least(values: [Int], n: Int) -> Int {
  decreases values.size

  pivot = values.first() else return 0
  (less, more) = (values.filter(value => value < pivot), values.filter(value => value > pivot))
  if n < less.size { return nth_least(less, n) }
  if n < values.size - more.size { pivot } else { nth_least(more, n - (values.size - more.size)) }
}

proof fn nth_least_has_its_rank(values: [Int], n: Int) {
  spec found = nth_least(values, n)

  require 0 <= n < values.size
  decreases values.size

  claim values.has(found)
  claim values.count(value => value < found) <= n
  claim values.count(value => value > found) < values.size - n

  pivot = values[0]
  (less, more) = (values.filter(value => value < pivot), values.filter(value => value > pivot))
  if n < less.size {
    nth_least_has_its_rank(less, n)
    prove found < pivot
    prove values.count(value => value < found) == less.count(value => value < found)
    prove values.count(value => value > found)
      == less.count(value => value > found) + values.size - less.size
  } else {
    if n >= values.size - more.size {
      nth_least_has_its_rank(more, n - (values.size - more.size))
      prove found > pivot
      prove values.count(value => value > found) == more.count(value => value > found)
      prove values.count(value => value < found)
        == more.count(value => value < found) + values.size - more.size
    }
  }
}

proof fn median_exists(set: Candidates, direction: Line) {
  claim set.has_median_at(direction, set.median_level(direction))
  claim any point in set.points { level(direction, point) == set.median_level(direction) }

  nth_least_has_its_rank(set.points.map(point => level(direction, point)), set.rank)
}

proof fn counts_place_median(set: Candidates, direction: Line, at: Int) {
  spec median = set.median_level(direction)

  claim (median < at) == (count_below(set.points, direction, at) > set.rank)
  claim (median > at) == (count_above(set.points, direction, at) >= set.points.size - set.rank)

  median_exists(set, direction)
}

// One set's median is strictly to the right of the other's.
spec fn is_right_of(one: Candidates, other: Candidates, direction: Line) -> Bool {
  one.median_level(direction) < other.median_level(direction)
}

spec fn Candidates.has_median_on(self, line: Line) -> Bool {
  @median_level(line) == level(line, line.from)
}

spec fn Candidates.is_centered(self) -> Bool { (@points.size - 1) / 2 <= @rank <= @points.size / 2 }

proof fn median_halves(set: Candidates, line: Line) {
  require set.is_centered(), set.has_median_on(line)

  claim line.halves(set.points)

  median_exists(set, line)
  prove every point in set.points {
    line.offset(point) == level(line, point) - level(line, line.from)
  }
}

// Facing north and facing south, a set's median is at the two ends of the span that halves it.
proof fn half_turn_swaps_medians(red: Candidates, blue: Candidates) {
  spec north = Line.vertical(0)
  spec south = north.reversed()

  require red.rank == red.points.size / 2, blue.rank == (blue.points.size - 1) / 2
  require every x: Int {
    not (Axis.x.halves_at(red.points, x) and Axis.x.halves_at(blue.points, x))
  }

  claim is_right_of(red, blue, north) != is_right_of(red, blue, south)

  (red_low, red_high) = (-red.median_level(north), red.median_level(south))
  (blue_high, blue_low) = (-blue.median_level(north), blue.median_level(south))
  medians_by_x(red)
  medians_by_x(blue)
  prove red_low <= red_high
  counts_overlap(blue.points, point => point.x >= blue_low, point => point.x <= blue_high)
  prove blue.points.count(point => point.x >= blue_low)
      + blue.points.count(point => point.x < blue_low)
    == blue.points.size
  prove blue.points.count(point => point.x <= blue_high)
      + blue.points.count(point => point.x > blue_high)
    == blue.points.size
  prove blue_low <= blue_high
  if red_low <= blue_high and blue_low <= red_high {
    x = max(red_low, blue_low)
    prove Axis.x.halves_at(red.points, x)
    prove Axis.x.halves_at(blue.points, x)
  }
}

proof fn medians_by_x(set: Candidates) {
  spec north = Line.vertical(0)
  spec south = north.reversed()
  spec from_east = -set.median_level(north)
  spec from_west = set.median_level(south)

  claim Int.min_value() <= from_east <= Int.max_value()
    and Int.min_value() <= from_west <= Int.max_value()
  claim set.points.count(point => point.x > from_east) <= set.rank
  claim set.points.count(point => point.x < from_east) < set.points.size - set.rank
  claim set.points.count(point => point.x < from_west) <= set.rank
  claim set.points.count(point => point.x > from_west) < set.points.size - set.rank

  median_exists(set, north)
  median_exists(set, south)
  prove every point in set.points {
    level(north, point) == -point.x and level(south, point) == point.x
  }
}

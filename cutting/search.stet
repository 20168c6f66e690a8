// Finds a ham-sandwich cut: a line with at most half of each set strictly on either side.
//
// Face in some direction, and put each set in order from right to left. A line in that direction
// through a set's median halves the set, so we want a direction in which the two medians line up.
// If red's median is to the right of blue's, then after a half turn it's to the left, and at some
// direction on the way they have to pass each other.
//
// The search keeps a wedge of directions that they pass in, and for each set, the points that could
// be its median somewhere in that wedge. Each round drops some of those points or narrows the
// wedge, until one red point and one blue are left. The cut goes through those two. As in
// quickselect, the pivots are drawn at random, and the expected time is close to linear.
//
// The terms that the claims use, and the reasons that they hold, are in proofs/.

part groups, fair_search
part proofs/medians, proofs/wedges, proofs/groups, proofs/progress, proofs/order
part proofs/clashes, proofs/passings

import random { Rng }
import sha256 { Sha256 }
import sorted

import ../geometry/line { Line, Point, Side, is_side_for }
import ./axis { Axis, Span }
import ./crews { Crews, shares_add_up, shares_grow_with_crews, sides_add_up }

// The directions that a counterclockwise turn from start to end goes through, which is at most a
// quarter turn.
type Wedge { start: Line, end: Line }
  claim @start.turn_to(@end) > 0

// The points of one set that could be its median, and the median's place among them, counted from
// the right.
type Candidates { points: List<Point>, rank: Size } where rank < points.size

// Returns a line that leaves at most half of each set strictly on either side.
pub fn halving_line(red: [Point], blue: [Point]) -> Line {
  claim result.halves(red) and result.halves(blue)
  claim terminates
  claim never panics

  if Axis.x.halving_span(red, blue) is some(span) { return Line.vertical(span.middle()) }

  line_through_medians(in_order(red), in_order(blue))
}

// Pivots are drawn by position, so the line would otherwise depend on the order of the points.
fn in_order(points: [Point]) -> List<Point> {
  claim is_permutation(result, points)

  points.sorted_by(point => (point.x, point.y))
}

// This is only for sets that no vertical line halves, so neither is empty.
fn line_through_medians(take red_points: List<Point>, take blue_points: List<Point>) -> Line {
  proved require red_points.size > 0 and blue_points.size > 0
  proved require every x: Int {
    not (Axis.x.halves_at(red_points, x) and Axis.x.halves_at(blue_points, x))
  }

  claim result.halves(old red_points) and result.halves(old blue_points)

  // A set of even size has two medians. With red's left one and blue's right one, the cut's own two
  // points are assigned to opposite sides. If one side had both, its next cut might have to follow
  // the same line, and would leave a region with no area.
  red = Candidates { points: red_points, rank: red_points.size / 2 }
  blue = Candidates { points: blue_points, rank: (blue_points.size - 1) / 2 }
  spec all_red = red
  spec all_blue = blue

  proof half_turn_swaps_medians(red, blue)
  line = passing_line(first_wedge(red, blue), red, blue)
  proof median_halves(all_red, line)
  proof median_halves(all_blue, line)  // Both kinds are halved for the same reason.
  line
}

// Returns a line through both medians, in a direction in which they pass each other. Both searches
// end here, so either set may be either kind.
fn passing_line(whole: Wedge, take one: Candidates, take other: Candidates) -> Line {
  proved require whole.has_passing(one, other)

  claim (old one).has_median_on(result) and (old other).has_median_on(result)

  spec all_one = one
  spec all_other = other
  spec all_points = one.points + other.points

  var wedge = whole
  var rng = pivot_source(one.points, other.points)
  while one.points.size > 1 or other.points.size > 1 {
    // The medians pass each other inside the wedge, and there the candidates still have them.
    invariant wedge.has_passing(all_one, all_other)
    invariant one.stands_for(all_one, wedge) and other.stands_for(all_other, wedge)
    invariant every point in one.points + other.points { all_points.has(point) }
    decreases (wedge.swap_count(all_points), one.points.size + other.points.size)

    edit larger = if one.points.size >= other.points.size { one } else { other }
    direction = larger.thin_out(wedge, edit rng) else continue
    proof narrowing(wedge, direction)
    proof parts_have_fewer_swaps(wedge, direction, all_points)
    if one.lies_right_of(other, direction) {
      wedge.start = direction
    } else {
      wedge.end = direction
    }
  }

  proof last_two_are_medians(one, other, all_one, all_other, wedge)
  Line { from: one.points[0], to: other.points[0] }
}

// The seed is a digest of the points, so the same ones always get the same cut. With a fixed seed,
// or a hash that can be worked backward, someone could arrange them to make every pivot a bad one,
// and the search would take quadratic time.
fn pivot_source(one: [Point], other: [Point]) -> Rng {
  var hash = Sha256.new()
  add_points(edit hash, one)
  add_points(edit hash, other)
  random.new(hash.digest().load_le64(0))
}

fn add_points(edit hash: Sha256, points: [Point]) {
  hash.add(u64(points.size).le_bytes())
  for point in points {
    hash.add(u64.wrap(point.x).le_bytes())
    hash.add(u64.wrap(point.y).le_bytes())
  }
}

// Since no vertical line halves both sets, red is on the right when facing north or when facing
// south, and not both. So the medians pass in one of the two quarter turns that follow.
fn first_wedge(red: Candidates, blue: Candidates) -> Wedge {
  proved require is_right_of(red, blue, Line.vertical(0))
    != is_right_of(red, blue, Line.vertical(0).reversed())

  claim result.has_passing(red, blue)

  (north, east) = (Line.vertical(0), Line.horizontal(0))
  (start, quarter_turn) = if red.lies_right_of(blue, north) {
    (north, east.reversed())
  } else {
    (north.reversed(), east)
  }

  if red.lies_right_of(blue, quarter_turn) {
    Wedge { start: quarter_turn, end: start.reversed() }
  } else {
    Wedge { start, end: quarter_turn }
  }
}

// Returns true if this median is strictly to the right of the other.
fn Candidates.lies_right_of(self, other: Candidates, direction: Line) -> Bool {
  claim result == is_right_of(self, other, direction)

  // Finding a median takes several passes and placing one takes one, so only the cheaper is found.
  if @points.size <= other.points.size {
    other.side_of_median(direction, @median(direction)) == :left
  } else {
    @side_of_median(direction, other.median(direction)) == :right
  }
}

// Nothing is proved about the library's selection, so it only proposes the median, and a count
// decides. The slow search after that is never needed unless the library is wrong.
fn Candidates.median(self, direction: Line) -> Point {
  claim level(direction, result) == @median_level(direction)

  var points = copy @points
  sorted.select_nth(edit points, @rank, (a, b) => direction.side_of_step(a, b) == :left)
  if @side_of_median(direction, points[@rank]) == :on { return points[@rank] }

  proof median_exists(self, direction)
  @points.first_where(point => @side_of_median(direction, point) == :on)
    else panic("a point has each rank")
}

// Says which side of a point the median is on.
fn Candidates.side_of_median(self, direction: Line, point: Point) -> Side {
  claim is_side_for(result, @median_level(direction) - level(direction, point))

  var right = 0, left = 0
  for at, other in @points {
    invariant right == count_below(@points[..at], direction, level(direction, point))
    invariant left == count_above(@points[..at], direction, level(direction, point))

    proof drift_is_change_of_level(direction, point, other)
    side = direction.side_of_step(point, other)
    right += Int(side == :right)
    left += Int(side == :left)
  }

  proof counts_place_median(self, direction, level(direction, point))
  if right > @rank { :right } else if left >= @points.size - @rank { :left } else { :on }
}

// Compares every candidate with a random pivot, and drops those that this rules out. Returns a
// direction strictly inside the wedge in which a random candidate passes the pivot. If none does,
// at least one candidate has been dropped, so the search always gets somewhere.
fn Candidates.thin_out(edit self, wedge: Wedge, edit rng: Rng) -> Line? {
  claim @stands_for(old self, wedge) and @points.size <= old @points.size
  claim every point in @points { (old @points).has(point) }
  claim match result {
    some(direction) => wedge.swaps(direction.from, direction.to)
      and (old @points).has(direction.from)
      and (old @points).has(direction.to)
    none => @points.size < old @points.size or old @points.size == 1
  }

  spec before = self
  pivot = @draw(edit rng)
  groups = @grouped(wedge, pivot)
  Groups { right, repeats, left, crossing, rank, .. } = groups
  if groups.is_always_right() {
    self = Candidates { points: right + crossing, rank }
  } else if groups.is_always_left() {
    self = Candidates { points: left + crossing, rank: rank - right.size - repeats.size }
  } else if groups.is_always_level() {
    self = Candidates { points: [pivot], rank: 0 }
  }

  proof dropping_keeps_median(before, self, groups)
  groups.draw_crossing(edit rng)
}

fn Candidates.draw(self, edit rng: Rng) -> Point { @points[rng.below(@points.size)] }

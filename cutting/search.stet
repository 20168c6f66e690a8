// Finds a ham-sandwich cut: a line with at most half of each set strictly on either side.
//
// Face in some direction, and put each set in order from right to left. A line in that direction
// through a set's median halves the set, so we want a direction in which the two medians line up.
// If red's median is to the right of blue's, then after a half turn it's to the left, and at some
// direction on the way they have to pass each other.
//
// The search keeps a wedge of directions that they pass in, and for each set, the points that could
// be its median somewhere in that wedge. Each round drops some of those points or narrows the
// wedge, until one red point and one blue are left. The cut goes through those two. As in
// quickselect, the pivots are drawn at random, and the expected time is close to linear.

import random { Rng }
import sorted

import ../geometry/line { Line, Point }
import ./axis { Axis }

// The directions that a counterclockwise turn from start to end goes through, which is at most a
// quarter turn. Red's median is to the right of blue's at the start, and isn't at the end.
type Wedge { start: Line, end: Line }

// The points of one set that could be its median, and the median's place among them, counted from
// the right.
type Candidates { points: List<Point>, rank: Size } where rank < points.size

// Where a point is, as seen from a pivot. The first three hold in every direction inside a wedge.
// A point that changes sides comes with the direction in which it does so.
type Placing = right | same | left | crosses(Line)

// Returns a line that leaves at most half of each set strictly on either side.
pub fn halving_line(red: [Point], blue: [Point]) -> Line {
  claim result.halves(red) and result.halves(blue)

  line = match Axis.x.halving_span(red, blue) {
    some(span) => Line.vertical(span.middle())
    none => line_through_medians(red, blue)
  }

  confirmed(line, red, blue)
}

// Nothing is proved about how a line is found, so each one is counted before it's used.
pub fn confirmed(line: Line, red: [Point], blue: [Point]) -> Line {
  claim result.halves(red) and result.halves(blue)

  if not halves(line, red) or not halves(line, blue) { panic("the search missed the halving line") }
  line
}

fn halves(line: Line, points: [Point]) -> Bool {
  claim result == line.halves(points)

  2 * points.count(point => line.side_of(point) == :left) <= points.size
    and 2 * points.count(point => line.side_of(point) == :right) <= points.size
}

// This is only for sets that no vertical line halves, so neither is empty.
fn line_through_medians(red_points: [Point], blue_points: [Point]) -> Line {
  // A set of even size has two medians. With red's left one and blue's right one, the cut's own two
  // points are assigned to opposite sides. If one side had both, its next cut might have to follow
  // the same line, and would leave a region with no area.
  var red = Candidates { points: red_points, rank: red_points.size / 2 }
  var blue = Candidates { points: blue_points, rank: (blue_points.size - 1) / 2 }

  var wedge = first_wedge(edit red, edit blue)
  var rng = random.new(0)  // The seed is fixed, so that the same input always gets the same cut.
  while red.points.size > 1 or blue.points.size > 1 {
    edit larger = if red.points.size >= blue.points.size { red } else { blue }
    direction = larger.thin_out(wedge, edit rng) else continue
    if is_red_on_right(edit red, edit blue, direction) {
      wedge.start = direction
    } else {
      wedge.end = direction
    }
  }

  Line { from: red.points[0], to: blue.points[0] }
}

// Since no vertical line halves both sets, red is on the right when facing north or when facing
// south, and not both. So the medians pass in one of the two quarter turns that follow.
fn first_wedge(edit red: Candidates, edit blue: Candidates) -> Wedge {
  (north, east) = (Line.vertical(0), Line.horizontal(0))
  (start, quarter_turn) = if is_red_on_right(edit red, edit blue, north) {
    (north, east.reversed())
  } else {
    (north.reversed(), east)
  }

  if is_red_on_right(edit red, edit blue, quarter_turn) {
    Wedge { start: quarter_turn, end: start.reversed() }
  } else {
    Wedge { start, end: quarter_turn }
  }
}

fn is_red_on_right(edit red: Candidates, edit blue: Candidates, direction: Line) -> Bool {
  direction.side_of_step(red.median(direction), blue.median(direction)) == :left
}

fn Candidates.median(edit self, direction: Line) -> Point {
  sorted.select_nth(edit @points, @rank, (a, b) => direction.side_of_step(a, b) == :left)
  @points[@rank]
}

// Compares every candidate with a random pivot, and drops those that this rules out. Returns a
// direction strictly inside the wedge in which a random candidate passes the pivot. If none does,
// at least one candidate has been dropped, so the search always gets somewhere.
fn Candidates.thin_out(edit self, wedge: Wedge, edit rng: Rng) -> Line? {
  pivot = @points[rng.below(@points.size)]
  var right = List<Point>(), left = List<Point>(), crossing = List<Point>(), same = 0
  for point in @points {
    match wedge.placing(point, pivot) {
      :right => right.push(point)
      :same => same += 1
      :left => left.push(point)
      :crosses(_) => crossing.push(point)
    }
  }

  // Throughout the wedge, the pivot and its repeats have ranks in this range, and each crossing
  // point that's on their right moves them up by one.
  (first_rank, last_rank) = (right.size, right.size + same - 1)
  if @rank < first_rank {
    self = Candidates { points: right + crossing, rank: @rank }
  } else if @rank > last_rank + crossing.size {
    self = Candidates { points: left + crossing, rank: @rank - right.size - same }
  } else if first_rank + crossing.size <= @rank <= last_rank {
    self = Candidates { points: [pivot], rank: 0 }
  }

  if wedge.placing(try rng.choice(crossing), pivot) is :crosses(direction) {
    direction
  } else {
    none
  }
}

inline fn Wedge.placing(self, point: Point, pivot: Point) -> Placing {
  match (@start.side_of_step(pivot, point), @end.side_of_step(pivot, point)) {
    (:left, :right) => :crosses(Line { from: pivot, to: point })
    (:right, :left) => :crosses(Line { from: point, to: pivot })
    (:on, :on) => :same
    (:left, _) | (_, :left) => :left
    (:right, _) | (_, :right) => :right
  }
}

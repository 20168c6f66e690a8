// Points and directed lines. Every answer here is exact, for any Int coordinates.

pub data Point { x: Int, y: Int }

Point is Shown {
  fn text(self) -> Text { "({@x}, {@y})" }
}

// The endless line through two points, which faces from the first to the second.
pub data Line { from: Point, to: Point } where from != to

// Left and right are as seen along a line, when x grows eastward and y grows northward.
pub type Side = left | on | right

// Returns the line at this x, facing north.
pub fn Line.vertical(x: Int) -> Line { Line { from: Point { x, y: 0 }, to: Point { x, y: 1 } } }

// Returns the line at this y, facing east.
pub fn Line.horizontal(y: Int) -> Line { Line { from: Point { x: 0, y }, to: Point { x: 1, y } } }

// Returns the same line facing the other way, so that its left and right change places.
pub fn Line.reversed(self) -> Line {
  claim every point: Point { result.offset(point) == -@offset(point) }

  Line { from: @to, to: @from }
}

pub fn Line.side_of(self, point: Point) -> Side {
  claim is_side_for(result, @offset(point))
  claim never panics

  @side_of_step(@from, point)
}

// Says whether a step from start to end moves toward this line's left or its right. A step that's
// parallel to the line, or goes nowhere, gives :on.
pub inline fn Line.side_of_step(self, start: Point, end: Point) -> Side {
  claim is_side_for(result, @drift(start, end))
  claim never panics

  if @to.x.checked_sub(@from.x) is some(line_x)
      and @to.y.checked_sub(@from.y) is some(line_y)
      and end.x.checked_sub(start.x) is some(step_x)
      and end.y.checked_sub(start.y) is some(step_y) {
    return side_by_sign(cross(Point { x: line_x, y: line_y }, Point { x: step_x, y: step_y }))
  }

  @side_of_long_step(start, end)
}

// The same, where a difference of two coordinates doesn't fit in an Int. Multiplied out, the cross
// product has four terms. Each fits in an i128 but their sum may not, so it's added up in quarters.
fn Line.side_of_long_step(self, start: Point, end: Point) -> Side {
  claim is_side_for(result, @drift(start, end))

  (a, b, c, d) = (cross(@to, end), cross(start, @to), cross(end, @from), cross(@from, start))
  quarters = a / 4 + b / 4 + c / 4 + d / 4
  remainders = a % 4 + b % 4 + c % 4 + d % 4

  // The remainders come to at most 12 either way, so they can't outweigh four quarters.
  side_by_sign(if -4 < quarters < 4 { 4 * quarters + remainders } else { quarters })
}

pub fn cross(a: Point, b: Point) -> i128 {
  claim result == a.x * b.y - a.y * b.x and result > i128.min_value()
  claim never panics

  product(a.x, b.y) - product(a.y, b.x)
}

fn product(a: Int, b: Int) -> i128 {
  claim result == a * b and -(1 << 126) < result <= 1 << 126
  claim never panics

  i128(a) * b
}

fn side_by_sign(cross_product: i128) -> Side {
  if cross_product > 0 { :left } else if cross_product < 0 { :right } else { :on }
}

// The claims of the whole package are written in these terms, whose arithmetic has no limit.

// How far a step moves toward the line's left, times the distance between the line's two points.
pub spec fn Line.drift(self, start: Point, end: Point) -> Int {
  (@to.x - @from.x) * (end.y - start.y) - (@to.y - @from.y) * (end.x - start.x)
}

// This is positive for a point to the left of the line, and negative for one to the right.
pub spec fn Line.offset(self, point: Point) -> Int { @drift(@from, point) }

// This is positive if the other line turns left from this one, and zero if they're parallel.
pub spec fn Line.turn_to(self, other: Line) -> Int { @drift(other.from, other.to) }

pub spec fn is_side_for(side: Side, offset: Int) -> Bool {
  (side == :left) == (offset > 0) and (side == :right) == (offset < 0)
}

// At most half of the points are strictly on either side.
pub spec fn Line.halves(self, points: [Point]) -> Bool {
  2 * points.count(point => @offset(point) > 0) <= points.size
    and 2 * points.count(point => @offset(point) < 0) <= points.size
}

pub spec fn Line.count_left(self, points: [Point]) -> Int {
  points.count(point => @offset(point) > 0)
}

pub spec fn Line.count_right(self, points: [Point]) -> Int {
  points.count(point => @offset(point) < 0)
}

// This many of the points can go left, and the rest right, with none strictly on the wrong side.
pub spec fn Line.can_leave(self, points: [Point], count: Int) -> Bool {
  @count_left(points) <= count <= points.size - @count_right(points)
}

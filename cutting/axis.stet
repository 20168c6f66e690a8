// Finds the vertical or horizontal lines that halve both sets, or are fair to two crews. There
// often aren't any, but where there are, they make the tidiest cuts.

import ../geometry/line { Line, Point }
import ./crews { Crews }
import ./selection

pub type Axis = x | y

// The whole numbers from low to high, including both.
pub data Span { low: Int, high: Int } where low <= high

pub fn Axis.coordinate(self, point: Point) -> Int {
  match self {
    :x => point.x
    :y => point.y
  }
}

// Returns the line that crosses this axis squarely at a coordinate.
pub fn Axis.line_at(self, coordinate: Int) -> Line {
  claim every point: Point {
    result.offset(point) == if self == :x { coordinate - point.x } else { point.y - coordinate }
  }

  match self {
    :x => Line.vertical(coordinate)
    :y => Line.horizontal(coordinate)
  }
}

// Returns the coordinates at which a line across this axis halves both sets.
pub fn Axis.halving_span(self, red: [Point], blue: [Point]) -> Span? {
  claim every at: Int {
    (result is some(span) and span.has(at)) == (@halves_at(red, at) and @halves_at(blue, at))
  }

  claim if red.is_empty() or blue.is_empty() { result is not none }

  @median_span(red).overlap(@median_span(blue))
}

// Returns the coordinates that have at most half of the points strictly on either side.
fn Axis.median_span(self, points: [Point]) -> Span {
  claim every at: Int { result.has(at) == @halves_at(points, at) }

  @span_leaving(points, points.size / 2, points.size / 2)
}

// Returns the coordinates at which `line_at` is fair to two crews.
pub fn Axis.fair_span(self, crews: Crews, red: [Point], blue: [Point]) -> Span? {
  claim every at: Int {
    (result is some(span) and span.has(at)) == crews.is_fair_line(@line_at(at), red, blue)
  }

  each_kind = try @share_span(crews, red).overlap(@share_span(crews, blue))
  each_kind.overlap(@share_span(crews, red + blue))
}

fn Axis.share_span(self, crews: Crews, points: [Point]) -> Span {
  claim every at: Int { result.has(at) == crews.can_share(@line_at(at), points) }

  share = crews.share(points.size)
  match self {
    :x => @span_leaving(points, share.most, points.size - share.least)
    :y => @span_leaving(points, points.size - share.least, share.most)
  }
}

// Returns the coordinates that have at most these numbers of points strictly below and above them.
fn Axis.span_leaving(self, points: [Point], below: Size, above: Size) -> Span {
  require below + above >= points.size - 1

  claim every at: Int {
    result.has(at)
      == (points.count(point => @coordinate(point) < at) <= below
        and points.count(point => @coordinate(point) > at) <= above)
  }

  var coordinates = points.map(point => @coordinate(point))
  var low = Int.min_value(), high = Int.max_value()
  if above < points.size { low = nth_least(edit coordinates, points.size - 1 - above) }
  if below < points.size { high = nth_least(edit coordinates, below) }
  Span { low, high }
}

fn nth_least(edit numbers: [Int], n: Size) -> Int {
  require n < numbers.size

  claim is_permutation(numbers, old numbers)
  claim every at: Int {
    (at > result) == ((old numbers).count(number => number < at) > n)
  }

  claim every at: Int {
    (at < result) == ((old numbers).count(number => number > at) >= numbers.size - n)
  }

  selection.nth(edit numbers, n, (a, b) => a < b)
}

pub fn Span.overlap(self, other: Span) -> Span? {
  (low, high) = (max(@low, other.low), min(@high, other.high))
  if low <= high { Span { low, high } } else { none }
}

pub fn Span.middle(self) -> Int {
  claim @has(result)

  Int((i128(@low) + @high).floor_div(2))
}

pub spec fn Span.has(self, at: Int) -> Bool { @low <= at <= @high }

// At most half of the points are strictly on either side of this coordinate.
pub spec fn Axis.halves_at(self, points: [Point], at: Int) -> Bool {
  2 * points.count(point => @coordinate(point) < at) <= points.size
    and 2 * points.count(point => @coordinate(point) > at) <= points.size
}

pub proof fn line_at_halves(axis: Axis, points: [Point], at: Int) {
  claim if axis.halves_at(points, at) { axis.line_at(at).halves(points) }
}

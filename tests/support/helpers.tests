// Inputs and plain checks that several test files share. The checks are written from the spec, in
// big integers, and call none of the package's geometry.

import big { Integer }
import math { tau }
import random { Rng }

import ../../geometry/line { Line, Point }

// A grid this small is full of repeated and collinear points.
pub type Step = Int where 0 <= it <= 4
pub type Cell = (Step, Step)

pub type Layout = scattered | crowded | collinear | parabola | mostly_repeated | anywhere

pub fn at(x: Int, y: Int) -> Point { Point { x, y } }

pub fn box(low: Int, high: Int) -> List<Point> {
  [at(low, low), at(high, low), at(high, high), at(low, high)]
}

pub fn on_grid(cells: [Cell]) -> List<Point> { cells.map(((x, y)) => at(x, y)) }

// Returns every Cell's point, and a ring of others around them.
pub fn wider_grid() -> List<Point> { List.filled_by(49, cell => at(cell % 7 - 1, cell / 7 - 1)) }

// Returns the corners of the smallest convex shape that holds the points, counterclockwise.
fn hull(points: [Point]) -> List<Point> {
  var eastward = points.sorted_by(point => (point.x, point.y))
  eastward.dedup()
  left_turns(eastward) + left_turns(eastward.reversed())
}

// Walks through the points, dropping each at which it doesn't turn left, and then the last.
fn left_turns(points: [Point]) -> List<Point> {
  var walk = List<Point>()
  for point in points {
    while walk.last_items(2) is [from, to] and plain_side(Line { from, to }, point) <= 0 {
      _ = walk.pop()
    }

    walk.push(point)
  }

  _ = walk.pop()
  walk
}

// Returns a slanted boundary that has some of the points on its corners and edges. It may start at
// any corner and go either way around. It's none if everything is on one line.
pub fn boundary_around(points: [Point], start: Step, is_clockwise: Bool) -> List<Point>? {
  corners = hull(points)
  if corners.size < 3 { return none }
  turned = corners[start % corners.size..] + corners[..start % corners.size]
  if is_clockwise { turned.reversed() } else { turned }
}

// Adds a corner in the middle of each edge. The coordinates have to be even.
pub fn with_midpoints(boundary: [Point]) -> List<Point> {
  var corners = List<Point>()
  for index, from in boundary {
    to = boundary[(index + 1) % boundary.size]
    corners.extend([from, at((from.x + to.x) / 2, (from.y + to.y) / 2)])
  }

  corners
}

pub fn Layout.points(self, count: Size, edit rng: Rng) -> List<Point> {
  List.filled_by(count, _ => {
    (a, b) = (rng.below(1_000_000), rng.below(1_000_000))
    match self {
      :scattered => at(a, b)
      :crowded => at(a % 7, b % 7)
      :collinear => at(3 * a, -2 * a)
      :parabola => at(a, a * a)
      :mostly_repeated => if a % 3 == 0 { at(a, b) } else { at(400_000, 300_000) }
      :anywhere => at(Int.wrap(rng.next()), Int.wrap(rng.next()))
    }
  })
}

// Returns 1 if the point is to the left of the line, -1 if it's to the right, and 0 if it's on it.
pub fn plain_side(line: Line, point: Point) -> Int {
  leftward = difference(line.to.x, line.from.x).mul(difference(point.y, line.from.y))
  rightward = difference(line.to.y, line.from.y).mul(difference(point.x, line.from.x))
  leftward.compare(rightward)
}

fn difference(a: Int, b: Int) -> Integer { Integer.from_int(a).sub_int(b) }

pub fn is_halved(points: [Point], line: Line) -> Bool {
  sides = points.map(point => plain_side(line, point))
  [1, -1].all(side => 2 * sides.count(each => each == side) <= points.size)
}

// Returns the points, and their reflections in both axes.
pub fn mirrored(points: [(Int, Int)]) -> List<Point> {
  var all = List<Point>()
  for (x, y) in points {
    for point in [at(x, y), at(-x, y), at(x, -y), at(-x, -y)] { all.push_unique(point) }
  }

  all
}

// Twelve points, each 5 from the origin, as in README.md's town that can't be divided among 3.
pub fn ring() -> List<Point> { mirrored([(5, 0), (0, 5), (3, 4), (4, 3)]) }

// The same, with just one line through the origin that leaves only four on each side.
pub fn dented_ring() -> List<Point> {
  ring().map(point => if point.y == 0 { at(point.x / 5 * 6, point.x / 5 * 8) } else { point })
}

pub fn wide_ring() -> List<Point> {
  mirrored([(25, 0), (0, 25), (7, 24), (24, 7), (15, 20), (20, 15)])
}

pub fn moved(points: [Point], east: Int) -> List<Point> {
  points.map(point => at(point.x + east, point.y))
}

// Returns every integer point that's within this reach of the origin in both x and y.
pub fn grid(reach: Size) -> List<Point> {
  side = 2 * reach + 1
  List.filled_by(side * side, cell => at(cell % side - reach, cell / side - reach))
}

// Returns points that are spread evenly around the origin, to the nearest whole numbers.
pub fn circle(count: Size, radius: Int) -> List<Point> {
  List.filled_by(count, index => {
    angle = tau * F64(index) / F64(count)
    at(rounded(F64(radius) * angle.cos()), rounded(F64(radius) * angle.sin()))
  })
}

fn rounded(number: F64) -> Int { number.round().to_int() else panic("the circles are small") }

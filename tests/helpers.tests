// Inputs and plain checks that several test files share. The checks are written from the spec, in
// big integers, and call none of the package's geometry.

import big { Integer }
import random { Rng }

import ../geometry/line { Line, Point }

// A grid this small is full of repeated and collinear points.
pub type Step = Int where 0 <= it <= 4
pub type Cell = (Step, Step)

pub type Layout = scattered | crowded | collinear | parabola | mostly_repeated | anywhere

pub fn at(x: Int, y: Int) -> Point { Point { x, y } }

pub fn box(low: Int, high: Int) -> List<Point> {
  [at(low, low), at(high, low), at(high, high), at(low, high)]
}

pub fn on_grid(cells: [Cell]) -> List<Point> { cells.map(((x, y)) => at(x, y)) }

pub fn Layout.points(self, count: Size, edit rng: Rng) -> List<Point> {
  List.filled_by(count, _ => {
    (a, b) = (rng.below(1_000_000), rng.below(1_000_000))
    match self {
      :scattered => at(a, b)
      :crowded => at(a % 7, b % 7)
      :collinear => at(3 * a, -2 * a)
      :parabola => at(a, a * a)
      :mostly_repeated => if a % 3 == 0 { at(a, b) } else { at(400_000, 300_000) }
      :anywhere => at(Int.wrap(rng.next()), Int.wrap(rng.next()))
    }
  })
}

// Returns 1 if the point is to the left of the line, -1 if it's to the right, and 0 if it's on it.
pub fn plain_side(line: Line, point: Point) -> Int {
  leftward = difference(line.to.x, line.from.x).mul(difference(point.y, line.from.y))
  rightward = difference(line.to.y, line.from.y).mul(difference(point.x, line.from.x))
  leftward.compare(rightward)
}

fn difference(a: Int, b: Int) -> Integer { Integer.from_int(a).sub_int(b) }

pub fn is_halved(points: [Point], line: Line) -> Bool {
  sides = points.map(point => plain_side(line, point))
  [1, -1].all(side => 2 * sides.count(each => each == side) <= points.size)
}

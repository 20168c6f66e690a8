// The boundaries and the points that the scripts in test/ and slow/ make their towns from.

import halves { Point }
import random { Rng }

pub fn at(x: Int, y: Int) -> Point { Point { x, y } }

pub fn rectangle(southwest: Point, northeast: Point) -> List<Point> {
  [southwest, at(northeast.x, southwest.y), northeast, at(southwest.x, northeast.y)]
}

pub fn box(low: Int, high: Int) -> List<Point> { rectangle(at(low, low), at(high, high)) }

// Returns random points, whose x and y are from 0 to `high`.
pub fn in_square(count: Size, high: Size, edit rng: Rng) -> List<Point> {
  List.filled_by(count, _ => at(rng.below(high + 1), rng.below(high + 1)))
}

// Returns every integer point that's within this reach of the center in both x and y.
pub fn grid(center: Point, reach: Size) -> List<Point> {
  side = 2 * reach + 1
  List.filled_by(
    side * side,
    cell => at(center.x + cell % side - reach, center.y + cell / side - reach),
  )
}

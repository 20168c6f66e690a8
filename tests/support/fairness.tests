// A slow, plain model of a fair cut. It's written from README.md, and calls none of the package.

import math { tau }
import random { Rng }

import ../../geometry/line { Line, Point }
import ./helpers { at, plain_side }

pub type Crew = Int where 1 <= it <= 7
pub type Team = Int where 1 <= it <= 13

// The count is less than one away from the left crew's exact share.
fn is_share(count: Int, total: Int, left_crew: Int, right_crew: Int) -> Bool {
  (count * (left_crew + right_crew) - total * left_crew).abs() < left_crew + right_crew
}

// Lists the counts that the left side could have, with no point strictly on the wrong side.
fn possible_counts(line: Line, points: [Point]) -> List<Int> {
  sides = points.map(point => plain_side(line, point))
  List.filled_by(sides.count(side => side == 0) + 1, ties => sides.count(side => side > 0) + ties)
}

// Lists each fair count of red and of blue that the line allows its left side.
pub fn fair_counts(
  line: Line,
  red: [Point],
  blue: [Point],
  left: Int,
  right: Int,
) -> List<(Int, Int)> {
  reds = possible_counts(line, red).filter(count => is_share(count, red.size, left, right))
  blues = possible_counts(line, blue).filter(count => is_share(count, blue.size, left, right))
  reds
    .flat_map(r => blues.map(b => (r, b)))
    .filter(((r, b)) => is_share(r + b, red.size + blue.size, left, right))
}

// The README's rule picks the most red, and then the fewest blue. It's none if the line isn't fair.
pub fn chosen_counts(
  line: Line,
  red: [Point],
  blue: [Point],
  left: Int,
  right: Int,
) -> (Int, Int)? {
  fair_counts(line, red, blue, left, right).min_by(((r, b)) => (-r, b))
}

// A fair line can be slid until it meets a point, and turned until it meets another, and it's still
// fair. So it's enough to try the lines through two points, or any line if they're all the same.
pub fn has_fair_line(red: [Point], blue: [Point], left: Int, right: Int) -> Bool {
  points = red + blue
  points.all(point => point == points[0])
    or points.any(
      from => points.any(to => from != to and is_fair(Line { from, to }, red, blue, left, right))
    )
}

pub fn is_fair(line: Line, red: [Point], blue: [Point], left: Int, right: Int) -> Bool {
  not fair_counts(line, red, blue, left, right).is_empty()
}

// Returns a few shops near the middle of a rough ring of homes, where a fair line is often lacking,
// and often only just there. A small radius makes for many ties.
pub fn ringed_town(radius: Int, edit rng: Rng) -> (List<Point>, List<Point>) {
  reach = radius * rng.below(6) / 10
  shops = List.filled_by(
    rng.between(3, 10),
    _ => at(rng.between(-reach, reach), rng.between(-reach, reach)),
  )
  count = rng.between(10, 24)
  homes = List.filled_by(count, index => {
    angle = tau * (F64(index) + rng.float()) / F64(count)
    at(
      (F64(radius) * angle.cos()).to_int() else panic("it's small"),
      (F64(radius) * angle.sin()).to_int() else panic("it's small"),
    )
  })

  (shops, homes)
}

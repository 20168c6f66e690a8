// A slow, plain model of a fair cut. It's written from the ticket, and calls none of the package.

import ../geometry/line { Line, Point }
import ./helpers { plain_side }

pub type Crew = Int where 1 <= it <= 7

// The count is less than one away from the left crew's exact share.
fn is_share(count: Int, total: Int, left_crew: Int, right_crew: Int) -> Bool {
  (count * (left_crew + right_crew) - total * left_crew).abs() < left_crew + right_crew
}

// Lists the counts that the left side could have, with no point strictly on the wrong side.
fn possible_counts(line: Line, points: [Point]) -> List<Int> {
  sides = points.map(point => plain_side(line, point))
  List.filled_by(sides.count(side => side == 0) + 1, ties => sides.count(side => side > 0) + ties)
}

// Lists each fair count of red and of blue that the line allows its left side.
pub fn fair_counts(
  line: Line,
  red: [Point],
  blue: [Point],
  left: Int,
  right: Int,
) -> List<(Int, Int)> {
  reds = possible_counts(line, red).filter(count => is_share(count, red.size, left, right))
  blues = possible_counts(line, blue).filter(count => is_share(count, blue.size, left, right))
  reds
    .flat_map(r => blues.map(b => (r, b)))
    .filter(((r, b)) => is_share(r + b, red.size + blue.size, left, right))
}

// The README's rule picks the most red, and then the fewest blue. It's none if the line isn't fair.
pub fn chosen_counts(
  line: Line,
  red: [Point],
  blue: [Point],
  left: Int,
  right: Int,
) -> (Int, Int)? {
  fair_counts(line, red, blue, left, right).min_by(((r, b)) => (-r, b))
}

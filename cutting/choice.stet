// Chooses a region's cut, among the lines that halve both kinds or are fair to two crews.

import ../geometry/line { Line, Point }
import ../geometry/polygon {
  Bounds, Polygon, halving_line_meets, line_through_meets, own_edge_meets,
}
import ./axis { Axis, Span, line_at_halves }
import ./crews { Crews, reversing_swaps_crews }
import ./search

// What a line has to do with the two sets.
type Goal = halve | share_between(Crews)

// Returns a line that halves both sets and meets the shape, which has to hold them. It prefers a
// square cut.
pub fn choose_line(shape: Polygon, red: [Point], blue: [Point]) -> Line {
  proved require every point in red + blue { shape.holds(point) }

  claim result.halves(red) and result.halves(blue)
  claim shape.meets(result)

  if square_cut(shape, :halve, red, blue) is some(line) { return line }

  if red.is_empty() and blue.is_empty() {
    edge = shape.first_edge()
    proof own_edge_meets(shape, edge)
    return edge
  }

  line = search.halving_line(red, blue)
  proof halving_line_meets(shape, line, if red.is_empty() { blue } else { red })
  line
}

// Returns a line that's fair to the crews and meets the shape, with the same preference.
pub fn choose_fair_line(shape: Polygon, crews: Crews, red: [Point], blue: [Point]) -> Line? {
  proved require every point in red + blue { shape.holds(point) }

  claim match result {
    some(line) => crews.is_fair_line(line, red, blue) and shape.meets(line)
    none => every line: Line { not crews.is_fair_line(line, red, blue) }
  }

  if red.is_empty() and blue.is_empty() { return choose_line(shape, red, blue) }
  if square_cut(shape, :share_between(crews), red, blue) is some(line) { return line }

  line = try search.fair_line(crews, red, blue)
  proof line_through_meets(shape, line, red + blue)
  line
}

// Returns a vertical or horizontal line that reaches the goal. It prefers one across the shape's
// longer side, since that keeps regions from growing long and thin.
fn square_cut(shape: Polygon, goal: Goal, red: [Point], blue: [Point]) -> Line? {
  claim if result is some(line) { goal.is_reached_by(line, red, blue) and shape.meets(line) }

  bounds = shape.bounds()
  for axis in longer_first(bounds) {
    if line_across(bounds, axis, goal, red, blue) is some(line) { return line }

    // A line halves whichever way it faces, but may have to be turned around to be fair.
    if goal is :share_between(crews)
        and line_across(bounds, axis, :share_between(crews.swapped()), red, blue) is some(line) {
      proof reversing_swaps_crews(crews, line, red, blue)
      prove shape.meets(line)
      return line.reversed()
    }
  }

  none
}

fn longer_first(bounds: Bounds) -> [Axis; 2] {
  if length(bounds, :x) >= length(bounds, :y) { [:x, :y] } else { [:y, :x] }
}

fn length(bounds: Bounds, axis: Axis) -> i128 {
  i128(axis.coordinate(bounds.high)) - axis.coordinate(bounds.low)
}

// Returns a line across an axis that reaches the goal, and has some of the shape on either side.
fn line_across(bounds: Bounds, axis: Axis, goal: Goal, red: [Point], blue: [Point]) -> Line? {
  claim if result is some(line) {
    goal.is_reached_by(line, red, blue) and crosses(bounds, axis, line)
  }

  inside = try inner_span(bounds, axis)
  suitable = try match goal {
    :halve => axis.halving_span(red, blue)
    :share_between(crews) => axis.fair_span(crews, red, blue)
  }

  at = (try inside.overlap(suitable)).middle()
  proof line_at_halves(axis, red, at)
  proof line_at_halves(axis, blue, at)  // Both kinds are halved for the same reason.
  axis.line_at(at)
}

// Returns the coordinates that are strictly between the bounds.
fn inner_span(bounds: Bounds, axis: Axis) -> Span? {
  if length(bounds, axis) < 2 { return none }

  Span { low: axis.coordinate(bounds.low) + 1, high: axis.coordinate(bounds.high) - 1 }
}

spec fn Goal.is_reached_by(self, line: Line, red: [Point], blue: [Point]) -> Bool {
  match self {
    :halve => line.halves(red) and line.halves(blue)
    :share_between(crews) => crews.is_fair_line(line, red, blue)
  }
}

spec fn crosses(bounds: Bounds, axis: Axis, line: Line) -> Bool {
  any at: Int {
    axis.coordinate(bounds.low) < at < axis.coordinate(bounds.high) and line == axis.line_at(at)
  }
}

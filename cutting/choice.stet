// Chooses a region's cut, among the lines that halve both kinds.

import ../geometry/line { Line, Point }
import ../geometry/polygon { Bounds, Polygon, halving_line_meets, own_edge_meets }
import ./axis { Axis, Span, line_at_halves }
import ./search

// Returns a line that halves both sets and meets the shape, which has to hold them. It prefers a
// square cut across the shape's longer side, since that keeps regions from growing long and thin.
pub fn choose_line(shape: Polygon, red: [Point], blue: [Point]) -> Line {
  proved require every point in red + blue { shape.holds(point) }

  claim result.halves(red) and result.halves(blue)
  claim shape.meets(result)

  bounds = shape.bounds()
  axes = if length(bounds, :x) >= length(bounds, :y) { [Axis.x, :y] } else { [Axis.y, :x] }
  for axis in axes {
    if square_cut(bounds, axis, red, blue) is some(line) { return line }
  }

  if red.is_empty() and blue.is_empty() {
    edge = shape.first_edge()
    proof own_edge_meets(shape, edge)
    return edge
  }

  line = search.halving_line(red, blue)
  proof halving_line_meets(shape, line, if red.is_empty() { blue } else { red })
  line
}

fn length(bounds: Bounds, axis: Axis) -> i128 {
  i128(axis.coordinate(bounds.high)) - axis.coordinate(bounds.low)
}

// Returns a line across an axis that halves both sets, and has some of the shape on either side.
fn square_cut(bounds: Bounds, axis: Axis, red: [Point], blue: [Point]) -> Line? {
  claim if result is some(line) { line.halves(red) and line.halves(blue) }
  claim if result is some(line) {
    any at: Int {
      axis.coordinate(bounds.low) < at < axis.coordinate(bounds.high) and line == axis.line_at(at)
    }
  }

  if length(bounds, axis) < 2 { return none }

  inside = Span { low: axis.coordinate(bounds.low) + 1, high: axis.coordinate(bounds.high) - 1 }
  span = try inside.overlap(try axis.halving_span(red, blue))
  at = span.middle()
  proof line_at_halves(axis, red, at)
  proof line_at_halves(axis, blue, at)  // Both kinds are halved for the same reason.
  axis.line_at(at)
}

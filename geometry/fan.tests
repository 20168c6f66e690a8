import ../tests/support/helpers { Cell, Step, at, boundary_around, with_midpoints }
import ./polygon { Polygon }

// A fan that missed some points would only make the package slow, which no proof would notice.
test "a fan has just the points that its polygon contains" (
  cells: [Cell],
  start: Step,
  is_clockwise: Bool,
  has_extra_corners: Bool,
) {
  hull = boundary_around(cells.map(((x, y)) => at(2 * x, 2 * y)), start, is_clockwise) else return
  boundary = if has_extra_corners { with_midpoints(hull) + [hull[0]] } else { hull }
  (fan, polygon) = (Fan.new(boundary), Polygon.new(boundary))
  for x in -1..=9 {
    for y in -1..=9 { expect fan.has(at(x, y)) == polygon.contains(at(x, y)) }
  }
}

import ../tests/support/helpers { Cell, Step, at, boundary_around, on_grid, plain_side, wider_grid }
import ../tests/support/shapes { encloses, is_split }

const triangle = [at(0, 0), at(4, 0), at(0, 4)]

test "a polygon contains its inside and its border, whichever way its corners go" {
  polygon = Polygon.new(if each(true, false) { copy triangle[..] } else { triangle.reversed() })
  for x in -1..=5 {
    for y in -1..=5 {
      expect polygon.contains(at(x, y)) == (x >= 0 and y >= 0 and x + y <= 4)
    }
  }
}

test "repeated corners and corners along an edge make no edges of their own" {
  expect Polygon.new([at(0, 0), at(2, 0), at(4, 0), at(4, 0), at(0, 4), at(0, 0)]).edges.size == 3
}

test "a boundary with no area is refused" {
  expect Polygon.new([]) fails :no_area
  expect Polygon.new([at(1, 1)]) fails :no_area
  expect Polygon.new([at(0, 0), at(2, 2), at(1, 1)]) fails :no_area
}

test "a dent, a star, a spike and a second lap are refused" {
  expect Polygon.new([at(0, 0), at(4, 0), at(1, 1), at(0, 4)]) fails :not_convex
  expect Polygon.new([at(0, 3), at(4, 3), at(1, 0), at(2, 4), at(3, 0)]) fails :not_convex
  expect Polygon.new([at(0, 0), at(6, 0), at(4, 0), at(0, 4)]) fails :not_convex
  expect Polygon.new(triangle[..] + triangle) fails :not_convex
}

// A convex boundary visits no corner twice, and has them all on the same side of every edge.
fn is_plainly_convex(boundary: [Point]) -> Bool {
  var corners = copy boundary
  corners.dedup()
  if corners.first() == corners.last() { _ = corners.pop() }

  var sides = Set<Int>()
  for i, from in corners {
    edge = Line { from, to: corners[(i + 1) % corners.size] }
    sides.extend(corners.map(corner => plain_side(edge, corner)))
  }

  Set.of(corners).size == corners.size and sides.has(1) != sides.has(-1)
}

fn plain_refusal(boundary: [Point]) -> BadBoundary? {
  if is_plainly_convex(boundary) { return none }
  if boundary_around(boundary, 0, false) is none { :no_area } else { :not_convex }
}

fn refusal(boundary: [Point]) -> BadBoundary? {
  _ = Polygon.new(boundary) catch reason { return reason }
  none
}

test "of all five-step walks on a 3 by 3 grid, just the convex ones are accepted" {
  for walk in 0..9.pow(5) {
    boundary = List.filled_by(5, step => walk / 9.pow(step) % 9).map(cell => at(cell % 3, cell / 3))
    expect refusal(boundary) == plain_refusal(boundary)
  }
}

test "of longer walks, just the convex ones are accepted" (cells: [Cell]) {
  expect refusal(on_grid(cells)) == plain_refusal(on_grid(cells))
}

test "any convex boundary is refused if it goes around again" (
  points: [Point],
  start: Step,
  is_clockwise: Bool,
) {
  lap = boundary_around(points, start, is_clockwise) else return
  expect refusal(lap) is none
  expect refusal(lap + lap) == :not_convex and refusal(lap + lap + lap) == :not_convex
}

test "the corners come back counterclockwise, without those along an edge" {
  clockwise = Polygon.new([at(0, 0), at(0, 4), at(2, 2), at(4, 0)])
  expect "{clockwise.corners()}" == "[(0, 0), (4, 0), (0, 4)]"
}

test "a line across a polygon makes new corners" {
  part = Polygon.new(triangle).left_part(Line { from: at(0, 0), to: at(2, 1) })
  expect "{part.corners()}" == "[(0, 0), (8/3, 4/3), (0, 4)]"
}

test "a line along an edge leaves a segment, which can be cut down to a point" {
  segment = Polygon.new(triangle).left_part(Line.horizontal(0).reversed())
  expect "{segment.corners()}" == "[(0, 0), (4, 0)]"
  expect segment.contains(at(4, 0)) and not segment.contains(at(5, 0))
  expect "{segment.left_part(Line.vertical(0)).corners()}" == "[(0, 0)]"
}

test "any run of cuts keeps just what's to the left of them all" (cuts: [(Cell, Cell)]) {
  var polygon = Polygon.new([at(1, 0), at(4, 0), at(4, 3), at(2, 4), at(0, 2)])
  grid = wider_grid()
  var inside = grid.filter(point => polygon.contains(point))

  // Each line starts from a point that's still inside, so it meets the polygon.
  for ((pick_a, pick_b), (x, y)) in cuts {
    from = inside[(5 * pick_a + pick_b) % inside.size]
    if from == at(x, y) { continue }
    line = Line { from, to: at(x, y) }
    (left, right) = (polygon.left_part(line), polygon.left_part(line.reversed()))
    corners = left.corners()
    expect is_split(polygon.corners(), line, corners, right.corners())

    inside.retain(point => plain_side(line, point) >= 0)
    expect grid.filter(point => left.contains(point)) == inside
    expect grid.filter(point => encloses(corners, point)) == inside
    polygon = left
  }
}

test "bounds are rounded outward" {
  tip = Polygon.new(triangle).left_part(Line { from: at(0, 1), to: at(4, -1) }.reversed())
  expect tip.bounds() == Bounds { low: at(0, 0), high: at(2, 1) }

  sliver = Polygon.new([at(-9, -1), at(0, -5), at(0, -2)]).left_part(Line.vertical(-4))
  expect sliver.bounds() == Bounds { low: at(-9, -4), high: at(-4, -1) }
}

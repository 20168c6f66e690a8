// Shows that a point is inside a convex boundary without testing it against every edge, by finding
// a triangle of corners that has it.

import ./line { Line, Point, Side, is_side_for }
import ./polygon { is_within, steps_around }
import ./spot { offsets_agree, spot_at, spot_offset }

// The corners at which a boundary turns, counterclockwise. The triangles all share the first.
pub type Fan { pub readonly corners: List<Point> }

pub fn Fan.new(boundary: [Point]) -> Fan {
  claim every corner in result.corners { boundary.has(corner) }

  steps = steps_around(boundary)
  var corners = List<Point>(), is_clockwise = false
  for at, step in steps {
    turn = step.side_of(steps[(at + 1) % steps.size].to)
    if turn != :on { corners.push(step.to) }
    if turn == :right { is_clockwise = true }
  }

  if is_clockwise { corners.reverse() }
  Fan { corners }
}

// Returns true if the point is in one of the triangles, or on its border. Only a true answer is
// proved, so a caller has to confirm a false one.
pub fn Fan.has(self, point: Point) -> Bool {
  claim if result { is_within(@corners, spot_at(point)) }

  if @corners.size < 3 { return false }

  hub = @corners[0]
  spokes = @corners[2..@corners.size - 1]
  at = 2 + spokes.partition_point(corner => turn(hub, corner, point) == :left)
  (b, c) = (@corners[at - 1], @corners[at])
  proof triangle_is_within(@corners, point, hub, b, c)
  turn(hub, b, c) == :left
    and turn(hub, b, point) != :right
    and turn(b, c, point) != :right
    and turn(c, hub, point) != :right
}

fn turn(from: Point, to: Point, point: Point) -> Side {
  claim is_side_for(result, area(from, to, point))

  if from == to { :on } else { Line { from, to }.side_of(point) }
}

// Twice a triangle's area, which is negative if it goes clockwise.
spec fn area(a: Point, b: Point, c: Point) -> Int {
  opaque

  (b.x - a.x) * (c.y - a.y) - (b.y - a.y) * (c.x - a.x)
}

// A point in a triangle is a mix of its corners, each weighted by the area across from it.
proof fn triangle_is_within(corners: [Point], point: Point, a: Point, b: Point, c: Point) {
  spec (a_weight, b_weight, c_weight) = (area(b, c, point), area(c, a, point), area(a, b, point))

  require corners.has(a), corners.has(b), corners.has(c)

  claim if area(a, b, c) > 0 and a_weight >= 0 and b_weight >= 0 and c_weight >= 0 {
    is_within(corners, spot_at(point))
  } by {
    prove every line: Line {
      if line.offset(a) >= 0 and line.offset(b) >= 0 and line.offset(c) >= 0 {
        spot_offset(line, spot_at(point)) >= 0
      }
    } by {
      offsets_agree(line, point)
      prove area(a, b, c) * line.offset(point)
        == a_weight * line.offset(a) + b_weight * line.offset(b) + c_weight * line.offset(c)
    }
  }
}

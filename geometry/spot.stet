// Points with fractional coordinates, for claims alone. A region can be so thin that it has no
// integer points, so a claim about its shape has to cover the ones between them.

import ./line { Line, Point }

// The point (x / scale, y / scale).
pub spec data Spot { x: Int, y: Int, scale: Int } where scale > 0

pub spec fn spot_at(point: Point) -> Spot { Spot { x: point.x, y: point.y, scale: 1 } }

pub spec fn is_in_int_range(spot: Spot) -> Bool {
  (low, high) = (Int.min_value() * spot.scale, Int.max_value() * spot.scale)
  low <= spot.x <= high and low <= spot.y <= high
}

// For a point (x, y), a * x + b * y + c is the line's offset.
pub spec data Form { a: Int, b: Int, c: Int }

pub spec fn form_of(line: Line) -> Form {
  opaque

  Form {
    a: line.from.y - line.to.y,
    b: line.to.x - line.from.x,
    c: line.from.x * line.to.y - line.from.y * line.to.x,
  }
}

pub spec fn Form.at(self, spot: Spot) -> Int { @a * spot.x + @b * spot.y + @c * spot.scale }

pub spec fn turn(p: Form, q: Form) -> Int { p.a * q.b - q.a * p.b }

spec fn determinant(p: Form, q: Form, r: Form) -> Int {
  r.a * (p.b * q.c - q.b * p.c) + r.b * (p.c * q.a - q.c * p.a) + r.c * (p.a * q.b - q.a * p.b)
}

// This is positive for a spot to the left of the line, and negative for one to the right.
pub spec fn spot_offset(line: Line, spot: Spot) -> Int {
  opaque

  form_of(line).at(spot)
}

// The same for the corner where two lines cross, if the second turns left from the first.
pub spec fn corner_offset(line: Line, first: Line, second: Line) -> Int {
  opaque

  determinant(form_of(first), form_of(second), form_of(line))
}

pub proof fn offsets_agree(line: Line, point: Point) {
  claim spot_offset(line, spot_at(point)) == line.offset(point)
}

pub proof fn reversing_negates(line: Line, spot: Spot) {
  claim spot_offset(line.reversed(), spot) == -spot_offset(line, spot)
}

pub proof fn square_offsets(at: Int, spot: Spot) {
  require Int.min_value() <= at <= Int.max_value()

  claim spot_offset(Line.vertical(at), spot) == at * spot.scale - spot.x
  claim spot_offset(Line.horizontal(at), spot) == spot.y - at * spot.scale
}

pub proof fn turns_agree(first: Line, second: Line) {
  claim turn(form_of(first), form_of(second)) == first.turn_to(second)
}

// Any line is a mix of two that cross, shifted by its distance from their corner.
pub proof fn line_is_mix(line: Line, first: Line, second: Line, spot: Spot) {
  claim first.turn_to(second) * spot_offset(line, spot)
    == corner_offset(line, first, second) * spot.scale
      + line.turn_to(second) * spot_offset(first, spot)
      + first.turn_to(line) * spot_offset(second, spot)

  turns_agree(first, second)
  turns_agree(line, second)
}

// A corner that's at an integer point is on the same side of each line as that point.
pub proof fn corner_at_point(line: Line, first: Line, second: Line, point: Point) {
  require first.turn_to(second) > 0, first.offset(point) == 0, second.offset(point) == 0

  claim (corner_offset(line, first, second) >= 0) == (line.offset(point) >= 0)

  line_is_mix(line, first, second, spot_at(point))
  offsets_agree(first, point)
  offsets_agree(second, point)
}

// If a line's direction is between two edges', their corner is as far right of it as they let a
// spot go.
pub proof fn corner_is_furthest(line: Line, first: Line, second: Line, spot: Spot) {
  require first.turn_to(second) > 0, first.turn_to(line) >= 0, line.turn_to(second) >= 0
  require spot_offset(first, spot) >= 0, spot_offset(second, spot) >= 0

  claim if corner_offset(line, first, second) >= 0 { spot_offset(line, spot) >= 0 }
  claim if corner_offset(line, first, second) > 0 { spot_offset(line, spot) > 0 }

  line_is_mix(line, first, second, spot)
}

// The line crosses the middle one of three edges, between its start and its end. So the crossing is
// a mix of those two corners, and is left of any other line that they both are.
pub proof fn crossing_is_between(line: Line, before: Line, edge: Line, after: Line, other: Line) {
  spec (start, end) = (corner_offset(line, before, edge), corner_offset(line, edge, after))

  require before.turn_to(edge) > 0, edge.turn_to(after) > 0, corner_offset(after, before, edge) >= 0
  require corner_offset(other, before, edge) >= 0, corner_offset(other, edge, after) >= 0

  claim if start >= 0 > end {
    edge.turn_to(line) > 0 and corner_offset(other, edge, line) >= 0
  }

  claim if start < 0 <= end {
    line.turn_to(edge) > 0 and corner_offset(other, line, edge) >= 0
  }

  turns_agree(before, edge)
  forms_cross_between(form_of(line), form_of(before), form_of(edge), form_of(after), form_of(other))
}

proof fn forms_cross_between(line: Form, before: Form, edge: Form, after: Form, other: Form) {
  spec (start, end) = (determinant(before, edge, line), determinant(edge, after, line))
  spec (other_start, other_end) =
    (determinant(before, edge, other), determinant(edge, after, other))
  spec length = determinant(before, edge, after)

  require turn(before, edge) > 0,
    turn(edge, after) > 0,
    length >= 0,
    other_start >= 0,
    other_end >= 0

  claim if start >= 0 > end { turn(edge, line) > 0 and determinant(edge, line, other) >= 0 }
  claim if start < 0 <= end { turn(line, edge) > 0 and determinant(line, edge, other) >= 0 }

  prove length * turn(edge, line) == start * turn(edge, after) - end * turn(before, edge)
  prove length * determinant(edge, line, other) == start * other_end - end * other_start
  prove turn(line, edge) == -turn(edge, line)
    and determinant(line, edge, other) == -determinant(edge, line, other)
  if start >= 0 > end {
    mix_is_positive(length, turn(edge, line), start, turn(edge, after), -end, turn(before, edge))
  }
}

proof fn mix_is_positive(scale: Int, mix: Int, a: Int, x: Int, b: Int, y: Int) {
  require scale * mix == a * x + b * y, scale >= 0, a >= 0, x >= 0, b > 0, y > 0

  claim scale > 0 and mix > 0
}

// The spot is where two lines cross, if the second turns left from the first.
pub spec fn is_corner(spot: Spot, first: Line, second: Line) -> Bool {
  opaque

  (p, q) = (form_of(first), form_of(second))
  spot.x == p.b * q.c - q.b * p.c and spot.y == p.c * q.a - q.c * p.a and spot.scale == turn(p, q)
}

pub proof fn corner_offsets_agree(line: Line, first: Line, second: Line, spot: Spot) {
  require is_corner(spot, first, second)

  claim spot_offset(line, spot) == corner_offset(line, first, second)
}

pub spec fn corner_of(first: Line, second: Line) -> Spot {
  require first.turn_to(second) > 0

  claim is_corner(result, first, second)

  turns_agree(first, second)
  (p, q) = (form_of(first), form_of(second))
  Spot { x: p.b * q.c - q.b * p.c, y: p.c * q.a - q.c * p.a, scale: turn(p, q) }
}

// Points with fractional coordinates, for claims alone. A region can be so thin that it has no
// integer points, so a claim about its shape has to cover the ones between them.

import ./line { Line, Point }

// The point (x / scale, y / scale).
pub spec data Spot { x: Int, y: Int, scale: Int } where scale > 0

pub spec fn spot_at(point: Point) -> Spot { Spot { x: point.x, y: point.y, scale: 1 } }

// For a point (x, y), a * x + b * y + c is the line's offset.
pub spec data Form { a: Int, b: Int, c: Int }

pub spec fn form_of(line: Line) -> Form {
  opaque

  Form {
    a: line.from.y - line.to.y,
    b: line.to.x - line.from.x,
    c: line.from.x * line.to.y - line.from.y * line.to.x,
  }
}

spec fn Form.at(self, spot: Spot) -> Int { @a * spot.x + @b * spot.y + @c * spot.scale }

spec fn turn(p: Form, q: Form) -> Int { p.a * q.b - q.a * p.b }

spec fn determinant(p: Form, q: Form, r: Form) -> Int {
  r.a * (p.b * q.c - q.b * p.c) + r.b * (p.c * q.a - q.c * p.a) + r.c * (p.a * q.b - q.a * p.b)
}

// This is positive for a spot to the left of the line, and negative for one to the right.
pub spec fn spot_offset(line: Line, spot: Spot) -> Int {
  opaque

  form_of(line).at(spot)
}

// The same for the corner where two lines cross, if the second turns left from the first.
pub spec fn corner_offset(line: Line, first: Line, second: Line) -> Int {
  opaque

  determinant(form_of(first), form_of(second), form_of(line))
}

pub proof fn offsets_agree(line: Line, point: Point) {
  claim spot_offset(line, spot_at(point)) == line.offset(point)

  unfold spot_offset(line, spot_at(point))
  unfold form_of(line)
}

pub proof fn reversing_negates(line: Line, spot: Spot) {
  claim spot_offset(line.reversed(), spot) == -spot_offset(line, spot)

  unfold spot_offset(line, spot)
  unfold spot_offset(line.reversed(), spot)
  unfold form_of(line)
  unfold form_of(line.reversed())
}

proof fn turns_agree(first: Line, second: Line) {
  claim turn(form_of(first), form_of(second)) == first.turn_to(second)

  unfold form_of(first)
  unfold form_of(second)
}

// Any line is a mix of two that cross, shifted by its distance from their corner.
pub proof fn line_is_mix(line: Line, first: Line, second: Line, spot: Spot) {
  claim first.turn_to(second) * spot_offset(line, spot)
    == corner_offset(line, first, second) * spot.scale
      + line.turn_to(second) * spot_offset(first, spot)
      + first.turn_to(line) * spot_offset(second, spot)

  turns_agree(first, second)
  turns_agree(line, second)
  turns_agree(first, line)
  unfold spot_offset(line, spot)
  unfold spot_offset(first, spot)
  unfold spot_offset(second, spot)
  unfold corner_offset(line, first, second)
  form_is_mix(form_of(line), form_of(first), form_of(second), spot)
}

proof fn form_is_mix(r: Form, p: Form, q: Form, spot: Spot) {
  claim turn(p, q) * r.at(spot)
    == determinant(p, q, r) * spot.scale + turn(r, q) * p.at(spot) + turn(p, r) * q.at(spot)
}

// A corner that's at an integer point is on the same side of each line as that point.
pub proof fn corner_at_point(line: Line, first: Line, second: Line, point: Point) {
  require first.turn_to(second) > 0, first.offset(point) == 0, second.offset(point) == 0

  claim (corner_offset(line, first, second) >= 0) == (line.offset(point) >= 0)

  line_is_mix(line, first, second, spot_at(point))
  offsets_agree(line, point)
  offsets_agree(first, point)
  offsets_agree(second, point)
}

// If a line's direction is between two edges', their corner is as far right of it as they let a
// spot go.
pub proof fn corner_is_furthest(line: Line, first: Line, second: Line, spot: Spot) {
  require first.turn_to(second) > 0, first.turn_to(line) >= 0, line.turn_to(second) >= 0
  require spot_offset(first, spot) >= 0, spot_offset(second, spot) >= 0

  claim if corner_offset(line, first, second) >= 0 { spot_offset(line, spot) >= 0 }
  claim if corner_offset(line, first, second) > 0 { spot_offset(line, spot) > 0 }

  line_is_mix(line, first, second, spot)
}

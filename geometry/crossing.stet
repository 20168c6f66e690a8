// The exact point where two lines cross.

import big { Integer }

import ./fraction { Fraction }
import ./line { Line, Point, cross }
import ./spot { Form, Spot, form_of, is_corner, is_in_int_range, spot_offset, turns_agree }

// The point (x / scale, y / scale), with a positive scale. It isn't reduced, which would take far
// longer than anything else that's done with it.
pub type Crossing { x: Integer, y: Integer, scale: Integer }
  claim @scale.value() > 0

// A corner of a region.
pub data Corner { x: Fraction, y: Fraction }

pub Corner is Shown {
  fn text(self) -> Text { "({@x}, {@y})" }
}

// For a point (x, y), a * x + b * y + c is zero on the line and positive to its left.
type Equation { a: Integer, b: Integer, c: Integer }

fn Equation.new(line: Line) -> Equation {
  claim Form { a: result.a.value(), b: result.b.value(), c: result.c.value() } == form_of(line)

  Equation {
    a: Integer.from_i128(i128(line.from.y) - line.to.y),
    b: Integer.from_i128(i128(line.to.x) - line.from.x),
    c: Integer.from_i128(cross(line.from, line.to)),
  }
}

// The second line has to turn left from the first.
pub fn Crossing.new(first: Line, second: Line) -> Crossing {
  require first.side_of_step(second.from, second.to) == :left
  proved require first.turn_to(second) > 0

  claim is_corner(result.spot(), first, second)

  (p, q) = (Equation.new(first), Equation.new(second))
  Crossing {
    x: p.b.mul(q.c).sub(q.b.mul(p.c)),
    y: p.c.mul(q.a).sub(q.c.mul(p.a)),
    scale: p.a.mul(q.b).sub(q.a.mul(p.b)),
  }
}

pub fn Crossing.is_right_of(self, line: Line) -> Bool {
  claim result == (spot_offset(line, @spot()) < 0)

  equation = Equation.new(line)
  equation.a.mul(@x).add(equation.b.mul(@y)).add(equation.c.mul(@scale)).sign() < 0
}

// This is only for a polygon's corner, which can't be beyond the integer corners of its boundary.
pub fn Crossing.rounded(self, rounding: Round) -> Point {
  proved require is_in_int_range(@spot()) and rounding is :floor | :ceiling

  claim is_near(@spot(), result)
  claim never panics except ["deep recursion"]

  x = @x.div_rounded(@scale, rounding)?.to_int() else panic("a corner is within Int's range")
  y = @y.div_rounded(@scale, rounding)?.to_int() else panic("a corner is within Int's range")
  Point { x, y }
}

pub fn Crossing.corner(self) -> Corner {
  Corner { x: fraction.reduced(@x, @scale), y: fraction.reduced(@y, @scale) }
}

pub spec fn Crossing.spot(self) -> Spot {
  Spot { x: @x.value(), y: @y.value(), scale: @scale.value() }
}

// Each of their coordinates differs by less than one.
pub spec fn is_near(spot: Spot, point: Point) -> Bool {
  (point.x - 1) * spot.scale < spot.x < (point.x + 1) * spot.scale
    and (point.y - 1) * spot.scale < spot.y < (point.y + 1) * spot.scale
}

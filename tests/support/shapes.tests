// Plain, exact geometry on a polygon's corners, which knows nothing of the edges that it stores.

import big { Integer }

import ../../geometry/crossing { Corner }
import ../../geometry/fraction { Fraction }
import ../../geometry/line { Line, Point }

// The bottom is positive.
data Ratio { top: Integer, bottom: Integer }

fn Ratio.plus(self, other: Ratio) -> Ratio {
  Ratio {
    top: @top.mul(other.bottom).add(other.top.mul(@bottom)),
    bottom: @bottom.mul(other.bottom),
  }
}

fn Ratio.minus(self, other: Ratio) -> Ratio { @plus(Ratio { ..other, top: other.top.neg() }) }

fn Ratio.times(self, other: Ratio) -> Ratio {
  Ratio { top: @top.mul(other.top), bottom: @bottom.mul(other.bottom) }
}

fn whole(n: Int) -> Ratio {
  Ratio { top: Integer.from_int(n), bottom: Integer.from_int(1) }
}

data Spot { x: Ratio, y: Ratio }

fn spot_at(point: Point) -> Spot { Spot { x: whole(point.x), y: whole(point.y) } }

fn spots_at(corners: [Corner]) -> List<Spot> {
  corners.map(corner => Spot {
    x: Ratio { top: corner.x.numerator, bottom: corner.x.denominator },
    y: Ratio { top: corner.y.numerator, bottom: corner.y.denominator },
  })
}

// Returns twice a triangle's area, which is negative if it goes clockwise.
fn turn(a: Spot, b: Spot, c: Spot) -> Ratio {
  b.x.minus(a.x).times(c.y.minus(a.y)).minus(b.y.minus(a.y).times(c.x.minus(a.x)))
}

fn twice_area(corners: [Corner]) -> Ratio {
  spots = spots_at(corners)
  var total = whole(0)
  for i in 2..spots.size { total = total.plus(turn(spots[0], spots[i - 1], spots[i])) }
  total
}

fn surrounds(spots: [Spot], spot: Spot) -> Bool {
  for i, from in spots {
    if turn(from, spots[(i + 1) % spots.size], spot).top.sign() < 0 { return false }
  }

  // A segment or a point also needs the spot to be level with it.
  is_between(spots.map(each => each.x), spot.x) and is_between(spots.map(each => each.y), spot.y)
}

fn is_between(values: [Ratio], value: Ratio) -> Bool {
  signs = values.map(each => each.minus(value).top.sign())
  signs.any(sign => sign <= 0) and signs.any(sign => sign >= 0)
}

pub fn encloses(corners: [Corner], point: Point) -> Bool {
  surrounds(spots_at(corners), spot_at(point))
}

// It's in lowest terms, and its float is as near to it as either of the floats beside that one.
pub fn is_well_formed(fraction: Fraction) -> Bool {
  exact = Ratio { top: fraction.numerator, bottom: fraction.denominator }
  size = Ratio { ..exact, top: exact.top.abs() }
  float = fraction.to_float()
  bits = float.abs().bits()
  exact.bottom.sign() > 0
    and is_coprime(size.top, size.bottom)
    and (float < 0.0) == (exact.top.sign() < 0)
    and if bits == 0 {
      exact.top.is_zero()
    } else {
      is_between([halfway(bits - 1, bits), halfway(bits, bits + 1)], size)
    }
}

fn is_coprime(a: Integer, b: Integer) -> Bool {
  division = a.div_rem_floor(b) else return a.to_int() == 1
  is_coprime(b, division.remainder)
}

// Returns the number that's midway between the positive floats that have these bits.
fn halfway(low: u64, high: u64) -> Ratio {
  sum = float_value(low).plus(float_value(high))
  Ratio { ..sum, bottom: sum.bottom.add(sum.bottom) }
}

fn float_value(bits: u64) -> Ratio {
  (digits, exponent) = (Int(bits % (1 << 52)) + (1 << 52), Int(bits >> 52) - 1075)
  (two, top) = (Integer.from_int(2), Integer.from_int(digits))
  Ratio { top: top.mul(two.pow(max(exponent, 0))), bottom: two.pow(max(-exponent, 0)) }
}

fn is_convex(corners: [Corner]) -> Bool {
  spots = spots_at(corners)
  corners.all(corner => corners.count(other => other == corner) == 1)
    and spots.all(spot => surrounds(spots, spot))
}

// Returns true if the parts are convex, lie inside the whole on their own sides of the line, and
// have as much area between them as it does.
pub fn is_split(corners: [Corner], line: Line, left: [Corner], right: [Corner]) -> Bool {
  (outer, from, to) = (spots_at(corners), spot_at(line.from), spot_at(line.to))
  is_convex(left)
    and is_convex(right)
    and spots_at(left).all(spot => surrounds(outer, spot) and turn(from, to, spot).top.sign() >= 0)
    and spots_at(right).all(spot => surrounds(outer, spot) and turn(from, to, spot).top.sign() <= 0)
    and twice_area(left).plus(twice_area(right)).minus(twice_area(corners)).top.is_zero()
}

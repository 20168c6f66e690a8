// Divides a million points among counts that aren't powers of two, has 100,000 points refused, and
// prints how long each call takes.

import halves { NoEvenDivision, Point, Region }
import math { tau }
import random { Rng }

import ./support/towns { at, box, in_square }

fn is_share(load: Int, total: Int, count: Int) -> Bool {
  total / count <= load <= total.ceil_div(count)
}

fn divides_among_any_count(boundary: [Point], edit rng: Rng) -> Bool {
  (red, blue) = (in_square(400_000, 999_999, edit rng), in_square(600_000, 999_999, edit rng))
  whole = Region.new(red, blue, boundary)
  [768, 999, 1000].all(count => {
    start = Clock.monotonic()
    regions = whole.divide(count).regions()
    Console.print("among {count}: {Clock.monotonic() - start}")
    regions.size == count
      and regions.all(
        region => is_share(region.red.size, 400_000, count)
          and is_share(region.blue.size, 600_000, count)
          and is_share(region.red.size + region.blue.size, 1_000_000, count)
          and (region.red + region.blue).all(member => region.contains(member.point))
      )
  })
}

fn circle(radius: F64) -> List<Point> {
  count = 50_001
  List.filled_by(count, index => {
    angle = tau * F64(index) / F64(count)
    at(whole_part(radius * angle.cos()), whole_part(radius * angle.sin()))
  })
}

fn whole_part(number: F64) -> Int { number.to_int() else panic("the circles are small") }

// When the shops' circle is nearly as wide as the homes', every direction is nearly fair.
fn refuses_rings(boundary: [Point]) -> Bool {
  [0.0, 0.5e9, 0.999e9].all(radius => {
    start = Clock.monotonic()
    _ = Region.new(circle(radius), circle(1e9), boundary).divide(3) catch NoEvenDivision(_) {
      Console.print("refusing shops at radius {radius}: {Clock.monotonic() - start}")
      return true
    }

    false
  })
}

fn main() -> u8 {
  boundary = box(-1_000_000_000, 1_000_000_000)
  var rng = random.new(1)
  if not divides_among_any_count(boundary, edit rng) {
    Log.line("a count that isn't a power of two wasn't served evenly")
    return 1
  }

  if not refuses_rings(boundary) {
    Log.line("two rings weren't refused")
    return 1
  }

  0
}

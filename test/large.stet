// Divides a million points among 1,024 regions, in several layouts, and then among counts that
// aren't powers of two. It also has 100,000 points refused, and prints how long each call takes.

import halves { Member, NoEvenDivision, Point, Region }
import math { tau }
import random { Rng }

const points_of_each_kind = 500_000
const region_count = 1024

type Layout = scattered | crowded | collinear | parabola | anywhere

fn Layout.points(self, edit rng: Rng) -> List<Point> {
  List.filled_by(points_of_each_kind, _ => {
    (a, b) = (rng.below(1_000_000_000), rng.below(1_000_000_000))
    match self {
      :scattered => Point { x: a, y: b }
      :crowded => Point { x: a % 30, y: b % 30 }
      :collinear => Point { x: 3 * a, y: -2 * a }
      :parabola => Point { x: a, y: a * a }
      :anywhere => Point { x: Int.wrap(rng.next()), y: Int.wrap(rng.next()) }
    }
  })
}

fn is_even_load(members: [Member], region: Region) -> Bool {
  members.size - points_of_each_kind / region_count is 0 | 1
    and members.all(member => region.contains(member.point))
}

fn in_square(count: Size, edit rng: Rng) -> List<Point> {
  List.filled_by(count, _ => Point { x: rng.below(1_000_000), y: rng.below(1_000_000) })
}

fn is_share(load: Int, total: Int, count: Int) -> Bool {
  total / count <= load <= total.ceil_div(count)
}

fn divides_among_any_count(boundary: [Point], edit rng: Rng) -> Bool {
  whole = Region.new(in_square(400_000, edit rng), in_square(600_000, edit rng), boundary)
  [768, 999, 1000].all(count => {
    start = Clock.monotonic()
    regions = whole.divide(count).regions()
    Console.print("among {count}: {Clock.monotonic() - start}")
    regions.size == count
      and regions.all(
        region => is_share(region.red.size, 400_000, count)
          and is_share(region.blue.size, 600_000, count)
          and is_share(region.red.size + region.blue.size, 1_000_000, count)
          and (region.red + region.blue).all(member => region.contains(member.point))
      )
  })
}

fn circle(radius: F64) -> List<Point> {
  count = 50_001
  List.filled_by(count, index => {
    angle = tau * F64(index) / F64(count)
    Point { x: whole_part(radius * angle.cos()), y: whole_part(radius * angle.sin()) }
  })
}

fn whole_part(number: F64) -> Int { number.to_int() else panic("the circles are small") }

// When the shops' circle is nearly as wide as the homes', every direction is nearly fair.
fn refuses_rings(boundary: [Point]) -> Bool {
  [0.0, 0.5e9, 0.999e9].all(radius => {
    start = Clock.monotonic()
    _ = Region.new(circle(radius), circle(1e9), boundary).divide(3) catch NoEvenDivision(_) {
      Console.print("refusing shops at radius {radius}: {Clock.monotonic() - start}")
      return true
    }

    false
  })
}

fn main() -> u8 {
  (low, high) = (Int.min_value(), Int.max_value())
  boundary = [(low, low), (high, low), (high, high), (low, high)].map(((x, y)) => Point { x, y })
  var rng = random.new(1)
  for layout in Layout.all {
    (red, blue) = (layout.points(edit rng), layout.points(edit rng))
    start = Clock.monotonic()
    regions = Region.new(red, blue, boundary).divide(region_count).regions()
    Console.print("{layout.name}: {Clock.monotonic() - start}")

    is_even = regions.all(each => is_even_load(each.red, each) and is_even_load(each.blue, each))
    if regions.size != region_count or not is_even {
      Log.line("the {layout.name} points weren't divided evenly")
      return 1
    }
  }

  if not divides_among_any_count(boundary, edit rng) {
    Log.line("a count that isn't a power of two wasn't served evenly")
    return 1
  }

  if not refuses_rings(boundary) {
    Log.line("two rings weren't refused")
    return 1
  }

  0
}

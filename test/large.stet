// Divides a million points among 1,024 regions, in several layouts, and prints how long each takes.

import halves { Member, Point, Region }
import random { Rng }

import ./support/towns { at, box }

const points_of_each_kind = 500_000
const region_count = 1024

type Layout = scattered | crowded | collinear | parabola | anywhere

fn Layout.points(self, edit rng: Rng) -> List<Point> {
  List.filled_by(points_of_each_kind, _ => {
    (a, b) = (rng.below(1_000_000_000), rng.below(1_000_000_000))
    match self {
      :scattered => at(a, b)
      :crowded => at(a % 30, b % 30)
      :collinear => at(3 * a, -2 * a)
      :parabola => at(a, a * a)
      :anywhere => at(Int.wrap(rng.next()), Int.wrap(rng.next()))
    }
  })
}

fn is_even_load(members: [Member], region: Region) -> Bool {
  members.size - points_of_each_kind / region_count is 0 | 1
    and members.all(member => region.contains(member.point))
}

fn main() -> u8 {
  boundary = box(Int.min_value(), Int.max_value())
  var rng = random.new(1)
  for layout in Layout.all {
    (red, blue) = (layout.points(edit rng), layout.points(edit rng))
    start = Clock.monotonic()
    regions = Region.new(red, blue, boundary).divide(region_count).regions()
    Console.print("{layout.name}: {Clock.monotonic() - start}")

    is_even = regions.all(each => is_even_load(each.red, each) and is_even_load(each.blue, each))
    if regions.size != region_count or not is_even {
      Log.line("the {layout.name} points weren't divided evenly")
      return 1
    }
  }

  0
}

// Divides a million homes, a third of them in one tower block, among 3 workers, and has them
// refused. It does both with each kind as red, and prints how long each call takes.

import halves { NoEvenDivision, Point, Region }

import ./support/towns { at, box, grid }

fn tower_and_houses() -> List<Point> {
  houses = grid(at(0, 0), 408).filter(point => point != at(0, 0))
  houses + List.filled(houses.size / 2, at(0, 0))
}

// Each shop has another across the center from it.
fn shops_with(last: Point) -> List<Point> {
  [at(0, 5000), at(3000, 4000), at(-3000, 4000), at(4000, 3000), at(-4000, 3000), last].flat_map(
    shop => [shop, at(-shop.x, -shop.y)]
  )
}

// Returns each region's count of shops and of homes, or no counts if the town is refused.
fn loads(shops: [Point], homes: [Point], are_shops_red: Bool) -> List<(Size, Size)> {
  boundary = box(-10_000, 10_000)
  (red, blue) = if are_shops_red { (shops, homes) } else { (homes, shops) }
  start = Clock.monotonic()
  regions = Region.new(red, blue, boundary).divide(3).regions() catch NoEvenDivision(_) { [] }
  Console.print("{regions.size} regions: {Clock.monotonic() - start}")
  regions.map(region => if are_shops_red {
    (region.red.size, region.blue.size)
  } else {
    (region.blue.size, region.red.size)
  })
}

fn main() -> u8 {
  homes = tower_and_houses()
  for are_shops_red in [true, false] {
    if loads(shops_with(at(6000, 8000)), homes, are_shops_red) != [(4, 333_744); 3] {
      Log.line("the town with a fair line wasn't divided evenly")
      return 1
    }

    if not loads(shops_with(at(5000, 0)), homes, are_shops_red).is_empty() {
      Log.line("the town with no fair line wasn't refused")
      return 1
    }
  }

  0
}

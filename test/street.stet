// Divides a million points on one street among 1,000 workers, so that every member is on every cut,
// and times asking whose 100,000 of their addresses are.

import halves { Point, Region }

import ./support/towns { at, rectangle }

fn on_street(y: Int) -> Point { at(5, y) }

fn main() -> u8 {
  boundary = rectangle(at(0, 0), at(10, 1_000_000))
  shops = List.filled_by(400_000, y => on_street(y))
  homes = List.filled_by(600_000, y => on_street(400_000 + y))
  tree = Region.new(shops, homes, boundary).divide(1000)

  start = Clock.monotonic()
  for y in 0..1_000_000 by 10 {
    owner = if y < 400_000 { y / 400 } else { (y - 400_000) / 600 }
    if tree.find_region(on_street(y)) != owner {
      Log.line("{on_street(y)} didn't get region {owner}")
      return 1
    }
  }

  Console.print("100,000 addresses: {Clock.monotonic() - start}")
  0
}

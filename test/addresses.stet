// Divides a million points among 1,000 workers, and times asking whose 100,000 more addresses are.

import halves { Point, Region }
import random { Rng }

const side = 1_000_000

fn in_square(count: Size, edit rng: Rng) -> List<Point> {
  List.filled_by(count, _ => Point { x: rng.below(side + 1), y: rng.below(side + 1) })
}

fn main() -> u8 {
  boundary = [(0, 0), (side, 0), (side, side), (0, side)].map(((x, y)) => Point { x, y })
  var rng = random.new(1)
  town = Region.new(in_square(400_000, edit rng), in_square(600_000, edit rng), boundary)
  tree = town.divide(1000)
  addresses = in_square(100_000, edit rng)

  start = Clock.monotonic()
  owners = addresses.map(address => tree.find_region(address))
  Console.print("100,000 addresses: {Clock.monotonic() - start}")

  regions = tree.regions()
  for at, address in addresses {
    if not (owners[at] is some(owner) and regions[owner].contains(address)) {
      Log.line("{address} didn't get a region that contains it")
      return 1
    }
  }

  0
}

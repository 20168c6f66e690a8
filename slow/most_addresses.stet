// Divides a million points among the largest team, and times asking whose 200,000 addresses are.
// Half of them are members'.

import halves { Point, Region }
import random { Rng }

const side = 1_000_000

fn in_square(count: Size, edit rng: Rng) -> List<Point> {
  List.filled_by(count, _ => Point { x: rng.below(side + 1), y: rng.below(side + 1) })
}

fn main() -> u8 {
  boundary = [(0, 0), (side, 0), (side, side), (0, side)].map(((x, y)) => Point { x, y })
  var rng = random.new(1)
  (red, blue) = (in_square(400_000, edit rng), in_square(600_000, edit rng))
  tree = Region.new(red, blue, boundary).divide(1_048_576)
  addresses = red[..40_000] + blue[..60_000] + in_square(100_000, edit rng)

  start = Clock.monotonic()
  directory = tree.directory()
  owners = addresses.map(address => directory.find_region(address))
  Console.print("200,000 addresses: {Clock.monotonic() - start}")

  regions = tree.regions()
  var first_regions = Map<Point, Int>()
  for index, region in reverse regions {
    for member in region.red + region.blue { first_regions[member.point] = index }
  }

  for at, address in addresses {
    if not (owners[at] is some(owner) and regions[owner].contains(address)) {
      Log.line("{address} didn't get a region that contains it")
      return 1
    }

    if first_regions.get(address) is some(first) and owners[at] != first {
      Log.line("{address} didn't get the first region that lists it")
      return 1
    }
  }

  0
}

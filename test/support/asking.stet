// Times asking a team whose some addresses are, in a town of a million scattered points.

import halves { Point, Region, Tree }
import random

import ./towns { box, in_square }

const side = 1_000_000

// Divides the town among a team, and has `ask` find the owners of some of its members' addresses
// and of 100,000 others. Returns the script's exit code.
pub fn time_asking(team: Int, members_asked: Size, ask: fn(Tree, [Point]) -> List<Int?>) -> u8 {
  var rng = random.new(1)
  (red, blue) = (in_square(400_000, side, edit rng), in_square(600_000, side, edit rng))
  tree = Region.new(red, blue, box(0, side)).divide(team)
  members = red[..members_asked * 2 / 5] + blue[..members_asked * 3 / 5]
  addresses = members + in_square(100_000, side, edit rng)

  start = Clock.monotonic()
  owners = ask(tree, addresses)
  Console.print("{addresses.size.with_commas()} addresses: {Clock.monotonic() - start}")

  if are_right(tree.regions(), addresses, owners) { 0 } else { 1 }
}

fn are_right(regions: [Region], addresses: [Point], owners: [Int?]) -> Bool {
  var first_regions = Map<Point, Int>()
  for index, region in reverse regions {
    for member in region.red + region.blue { first_regions[member.point] = index }
  }

  for at, address in addresses {
    if not (owners[at] is some(owner) and regions[owner].contains(address)) {
      Log.line("{address} didn't get a region that contains it")
      return false
    }

    if first_regions.get(address) is some(first) and owners[at] != first {
      Log.line("{address} didn't get the first region that lists it")
      return false
    }
  }

  true
}

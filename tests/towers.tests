// Towns in which many points share an address. A search whose work grew with the product of the
// repeats and the other points would run out of time.

import halves { NoEvenDivision, NoFairLine, Point, Region }

import ./helpers { at, box, dented_ring, grid, ring }

// Returns the ticket's town, in which a third of the homes are at the center.
fn tower_block_town(shops: [Point], are_shops_red: Bool) -> Region {
  houses = grid(128).filter(point => point != at(0, 0))
  homes = houses + List.filled(houses.size / 2, at(0, 0))
  outskirts = shops.map(point => at(1000 * point.x, 1000 * point.y))
  (red, blue) = if are_shops_red { (outskirts, homes) } else { (homes, outskirts) }
  Region.new(red, blue, box(-10_000, 10_000))
}

test "a town with a tower block is divided among 3" {
  are_shops_red = each(true, false)
  regions = tower_block_town(dented_ring(), are_shops_red).divide(3).regions()
  load = if are_shops_red { (4, 33_024) } else { (33_024, 4) }
  expect regions.map(region => (Int(region.red.size), Int(region.blue.size)))
    == List.filled(3, load)
}

test "a town with a tower block and no fair line is refused" {
  town = tower_block_town(ring(), each(true, false))
  expect town.cut_for(1, 2) fails NoFairLine { left_crew: 1, right_crew: 2 }
  expect town.divide(3) fails NoEvenDivision { count: 3 }
}

// Teams that have a long run of splits with no fair line before one that works. A division that
// searched the town again for each of them would run out of time.

import halves { Region }

import ./helpers { at, box, circle, moved }

test "three towns with their shops at the center are divided among a large team" {
  centers = [0, 3_000_000, 6_000_000]
  shops = centers.flat_map(east => List.filled(999, at(east, 0)))
  homes = centers.flat_map(east => moved(circle(33_333, 1_000_000), east))
  regions = Region.new(shops, homes, box(-1_000_000_000, 1_000_000_000)).divide(2997).regions()
  expect regions.size == 2997
  expect regions.all(region => region.red.size == 1 and region.blue.size is 33 | 34)
}

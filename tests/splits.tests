// Teams that have a long run of splits with no fair line before one that works. A division that
// searched the town again for each of them would run out of time.

import halves { Cut, NoEvenDivision, NoFairLine, Point, Region, Tree }
import random { Rng }

import ./support/division { cut_if_fair, plain_division }
import ./support/helpers { at, box, circle, moved }
import ./support/views { describe }

test "three towns with their shops at the center are divided among a large team" {
  set_time_limit(60s)
  centers = [0, 3_000_000, 6_000_000]
  shops = centers.flat_map(east => List.filled(999, at(east, 0)))
  homes = centers.flat_map(east => moved(circle(33_333, 1_000_000), east))
  regions = Region.new(shops, homes, box(-1_000_000_000, 1_000_000_000)).divide(2997).regions()
  expect regions.size == 2997
  expect regions.all(region => region.red.size == 1 and region.blue.size is 33 | 34)
}

// Returns a few towns, each a ring of homes around a cluster of shops, and a team with a worker for
// each shop. The wider the clusters are, the more of the splits have a fair line.
fn towns(shops_each: Size, homes_each: Size, edit rng: Rng) -> (Region, Int) {
  var shops = List<Point>(), homes = List<Point>()
  for town in 0..rng.between(1, 3) {
    (east, spread) = (town * 3_000_000, [0, 1000, 300_000][rng.below(3)])
    shops += moved(circle(shops_each + rng.below(3), spread), east)
    homes += moved(circle(homes_each + rng.below(3), 1_000_000), east)
  }

  (red, blue) = if rng.chance(0.5) { (shops, homes) } else { (homes, shops) }
  (Region.new(red, blue, box(-10_000_000, 10_000_000)), shops.size)
}

test "no split that works is skipped" (seed: u32) {
  var rng = random.new(seed)
  (region, count) = towns(rng.between(3, 25), rng.between(30, 200), edit rng)

  // These towns are too large for `checked_cut`, which tries every line behind a refusal.
  match plain_division(region, count, cut_if_fair) {
    some(tree) => expect describe(region.divide(count)) == describe(tree)
    none => expect region.divide(count) fails NoEvenDivision { .. }
  }
}

test "large teams are served or refused in good time" {
  set_time_limit(60s)
  var rng = random.new(each(0..10))
  (region, count) = towns(2001, 20_000, edit rng)
  regions = region.divide(count).regions() catch NoEvenDivision(_) { return }
  expect regions.size == count
}

// Towns in which many points share an address. A search whose work grew with the product of the
// repeats and the other points would run out of time.

import halves { NoEvenDivision, NoFairLine, Point, Region }
import random { Rng }

import ./support/checks { checked_cut }
import ./support/fairness { is_fair }
import ./support/helpers { at, box, circle, dented_ring, grid, ring }
import ./support/views { points_of }

// Returns a town with a third of its homes at the center, and its shops on the outskirts.
fn tower_block_town(shops: [Point], are_shops_red: Bool) -> Region {
  houses = grid(128).filter(point => point != at(0, 0))
  homes = houses + List.filled(houses.size / 2, at(0, 0))
  outskirts = shops.map(point => at(1000 * point.x, 1000 * point.y))
  (red, blue) = if are_shops_red { (outskirts, homes) } else { (homes, outskirts) }
  Region.new(red, blue, box(-10_000, 10_000))
}

test "a town with a tower block is divided among 3" {
  are_shops_red = each(true, false)
  regions = tower_block_town(dented_ring(), are_shops_red).divide(3).regions()
  load = if are_shops_red { (4, 33_024) } else { (33_024, 4) }
  expect regions.map(region => (Int(region.red.size), Int(region.blue.size)))
    == List.filled(3, load)
}

test "a town with a tower block and no fair line is refused" {
  town = tower_block_town(ring(), each(true, false))
  expect town.cut_for(1, 2) fails NoFairLine { left_crew: 1, right_crew: 2 }
  expect town.divide(3) fails NoEvenDivision { count: 3 }
}

type Suburb = round | square | scattered

fn Suburb.points(self, count: Size, radius: Int, edit rng: Rng) -> List<Point> {
  match self {
    :round => circle(count + rng.below(2), radius)
    :square => grid(count.isqrt() / 2).map(point => at(point.x * 2, point.y * 2))
    :scattered =>
      List.filled_by(count, _ => at(rng.between(-radius, radius), rng.between(-radius, radius)))
  }
}

// Adds up to three towers at the center. They hold about what a line through them has to give the
// right crew beyond the left one's share, so that in every direction that share ends in or near
// them, and they can't simply be ruled out.
fn with_towers(houses: [Point], left: Int, right: Int, edit rng: Rng) -> List<Point> {
  count = houses.size * (right - left) / (2 * left) + rng.between(-2, 3)
  towers = [at(0, 0), at(1, 0), at(0, 1)][..rng.between(1, 3)]
  houses + List.filled_by(max(count, 0), index => towers[index % towers.size])
}

// Returns a town with towers of one kind or of both, and the crews that they're sized for.
fn town_with_towers(suburb: Suburb, size: Size, edit rng: Rng) -> (Region, Int, Int) {
  (left, right) = [(1, 2), (2, 3), (1, 3), (3, 4)][rng.below(4)]
  inner = with_towers(suburb.points(size, size, edit rng), left, right, edit rng)
  outer = match rng.below(3) {
    0 => circle(left + right + rng.below(20), 10 * size)
    1 => circle(size, 10 * size)
    else => with_towers(circle(size, 10 * size), left, right, edit rng)
  }

  (red, blue) = if rng.chance(0.5) { (inner, outer) } else { (outer, inner) }
  (Region.new(red, blue, box(-10 * size, 10 * size)), left, right)
}

test "small towns with towers are cut fairly, or can't be" (suburb: Suburb, seed: u32) {
  var rng = random.new(seed)
  (town, left, right) = town_with_towers(suburb, rng.between(3, 14), edit rng)
  _ = checked_cut(town, left, right)
}

test "large towns with towers are cut or refused in good time" {
  var rng = random.new(each(0..6))
  (town, left, right) = town_with_towers(each(Suburb.all), 30_000, edit rng)
  cut = town.cut_for(left, right) catch NoFairLine(_) { return }
  expect is_fair(cut.line, points_of(town.red), points_of(town.blue), left, right)
}

// Both kinds have a tower at the center. Only a line through it gives the left crew its shops, and
// that always gives it a few homes too many, so each direction has to be ruled out almost by
// itself.
test "towers that are nearly fair in every direction are refused in good time" {
  (houses, shortfall) = (30_000, each(6, 20))
  shops = circle(houses, 1_000_000) + List.filled(houses / 2, at(0, 0))
  homes = circle(houses + shortfall, 1_000_000_000) + List.filled(houses / 2 - shortfall, at(0, 0))
  (red, blue) = each((shops, homes), (homes, shops))
  expect Region.new(red, blue, box(-1_000_000_000, 1_000_000_000)).cut_for(1, 2) fails NoFairLine {
    ..,
  }
}

import ../tests/support/fairness { Crew, has_fair_line, is_fair, ringed_town }
import ../tests/support/helpers { Cell, Layout, at, is_halved, on_grid }

fn halves_both(red: [Point], blue: [Point]) -> Bool {
  line = halving_line(red, blue)
  is_halved(red, line) and is_halved(blue, line)
}

test "one point of each kind is cut by the line through both" {
  expect halving_line([at(0, 0)], [at(5, 3)]) == Line { from: at(0, 0), to: at(5, 3) }
}

test "sets that lie apart on one line are cut along it" {
  red = [at(0, 0), at(1, 1), at(2, 2)]
  blue = [at(7, 7), at(8, 8)]
  line = halving_line(red, blue)
  expect (red[..] + blue).all(point => line.side_of(point) == :on)
}

test "every two sets of up to three points on a 3 by 3 grid are halved" {
  var sets: List<List<Point>> = [[]]
  for a in 0..9 {
    sets.push([at(a % 3, a / 3)])
    for b in a..9 {
      sets.push([a, b].map(cell => at(cell % 3, cell / 3)))
      for c in b..9 { sets.push([a, b, c].map(cell => at(cell % 3, cell / 3))) }
    }
  }

  for red in sets { expect sets.all(blue => halves_both(red, blue)) }
}

test "repeated and collinear points are halved" (red: [Cell], blue: [Cell]) {
  expect halves_both(on_grid(red), on_grid(blue))
}

test "points with any coordinates are halved" (red: [Point], blue: [Point]) {
  expect halves_both(red, blue)
}

test "large sets are halved, in every pair of layouts" {
  var rng = random.new(each(0..4))
  red = each(Layout.all).points(rng.between(200, 500), edit rng)
  blue = each(Layout.all).points(rng.between(200, 500), edit rng)
  expect halves_both(red, blue)
}

test "three points of each kind get the same line when the red ones are listed backward" {
  red = [at(7, 4), at(0, 6), at(5, 1)]
  blue = [at(6, 6), at(1, 5), at(4, 3)]
  expect halving_line(red.reversed(), blue) == halving_line(red, blue)
}

// Returns points for which each red pivot that this generator draws is the lowest one left.
fn worst_points_for(take rng: Rng, count: Size) -> (List<Point>, List<Point>) {
  // The first round leaves one blue point, and a wedge so flat that the red ones rank by y alone.
  far = at(-10 * count * count, count)
  blue = List.filled(count, far) + [at(far.x + 2 * count, far.y - 1)]
  _ = rng.below(blue.size)
  _ = rng.below(1)

  var xs = List.filled_by(count, x => x)
  (List.filled_by(count, y => at(xs.remove(rng.below(xs.size)), y)), blue)
}

// If a round dropped just one of these points, the test would run out of time.
test "points that are arranged against a known seed don't slow the search" {
  (red, blue) = worst_points_for(random.new(0), 100_000)
  expect halves_both(red, blue)
}

fn first_draw(red: [Point], blue: [Point]) -> u64 {
  var rng = pivot_source(red, blue)
  rng.next()
}

// Anyone who could change the points and keep the draws could arrange the points against them.
test "any change to the points changes the pivots" (red: [Point], blue: [Point]) {
  all = red + blue
  var draws = List<u64>()
  for split in 0..=all.size { draws.push(first_draw(all[..split], all[split..])) }

  for index, point in all {
    for bit in [1, 1 << 31, 1 << 62, Int.min_value()] {
      for moved in [at(point.x ^ bit, point.y), at(point.x, point.y ^ bit)] {
        changed = all[..index] + [moved] + all[index + 1..]
        draws.push(first_draw(changed[..red.size], changed[red.size..]))
      }
    }
  }

  expect Set.of(draws).size == draws.size
}

// Checks the search against the model, and returns true if there's a fair line.
fn check_fair_line(red: [Point], blue: [Point], left: Crew, right: Crew) -> Bool {
  line = fair_line(Crews { left, right }, red, blue) else {
    expect not has_fair_line(red, blue, left, right)
    return false
  }

  expect is_fair(line, red, blue, left, right)
  expect (red + blue).any(point => line.side_of(point) == :on)
  true
}

test "a fair line is found among repeated and collinear points" (
  red: [Cell],
  blue: [Cell],
  left: Crew,
  right: Crew,
) {
  if red.size + blue.size > 0 {
    _ = check_fair_line(on_grid(red), on_grid(blue), left, right)
  }
}

test "a fair line is found among points with any coordinates" (
  red: [Point],
  blue: [Point],
  left: Crew,
  right: Crew,
) {
  if red.size + blue.size > 0 { _ = check_fair_line(red, blue, left, right) }
}

test "in a ring of homes, a fair line is found just when there is one" {
  radius = each(3, 10, 1000, Int.max_value() / 8)
  var rng = random.new(1), found = 0
  for round in 0..300 {
    (shops, homes) = ringed_town(radius, edit rng)
    (red, blue) = if round % 2 == 0 { (shops, homes) } else { (homes, shops) }
    (left, right) = [(1, 2), (2, 1), (2, 3), (1, 3), (5, 2)][round % 5]
    found += Int(check_fair_line(red, blue, left, right))
  }

  // Both answers have to be common, or this would test little.
  expect 30 < found < 270
}

// Returns every integer point on the border of a square that's tilted like a diamond.
fn diamond(radius: Int) -> List<Point> {
  List
    .filled_by(radius, x => x)
    .flat_map(x => [at(x, radius - x), at(radius - x, -x), at(-x, x - radius), at(x - radius, x)])
}

// If the search tried every pair of points, or dropped few in each round, this would run out of
// time.
test "one fair line is found among many points, and without it they're refused" {
  crews = Crews { left: 1, right: 2 }
  (shops, homes) = (List.filled(3, at(0, 0)), diamond(24_000))
  expect fair_line(crews, shops, homes) is none

  // With a third of the homes on one line through the shops, it leaves just a third on each side.
  road = List.filled_by(48_000, k => at(1009 * (k - 24_000), 997 * (k - 24_000)))
  line = fair_line(crews, shops, homes + road) else panic("the road is fair")
  expect line.side_of(at(0, 0)) == :on and line.side_of(at(1009, 997)) == :on
}

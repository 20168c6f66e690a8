// Dividing among counts that aren't powers of two.

import halves { Line, Member, NoEvenDivision, Point, Region, Tree }
import random

import ./support/checks { check_regions, checked_cut }
import ./support/division { plain_division }
import ./support/fairness { Team, ringed_town }
import ./support/helpers {
  Cell, Layout, Step, at, boundary_around, box, dented_ring, moved, on_grid, ring,
}
import ./support/towns { high_street, readme_town, ring_with_a_shop_off_center, two_rings }
import ./support/views { describe, indexes, outlines, points_of }

// Compares `divide` with the model, and checks each cut and each refusal on the way.
fn checked_division(red: [Point], blue: [Point], boundary: [Point], count: Int) -> Tree? {
  whole = Region.new(red, blue, boundary)
  expected = plain_division(whole, count, checked_cut) else {
    expect whole.divide(count) fails NoEvenDivision(e) and e.count == count
    return none
  }

  tree = whole.divide(count)
  expect describe(tree) == describe(expected)
  check_regions(red, blue, tree.regions(), count)
  tree
}

fn loads(tree: Tree) -> List<(Int, Int)> {
  tree.regions().map(region => (Int(region.red.size), Int(region.blue.size)))
}

// Returns how many regions are on each side of the first line.
fn first_crews(tree: Tree) -> (Int, Int) {
  :fork(_, left, right) = tree else panic("it's been cut")
  (left.regions().size, right.regions().size)
}

test "a street is divided among 3 by two vertical cuts" {
  tree = high_street().divide(3)
  expect tree.regions().map(r => "{indexes(r.red)} {indexes(r.blue)}")
    == ["[0] [0, 1]", "[1] [2, 3]", "[2] [4, 5]"]
  expect outlines(tree) == [
    "(0, 0) (0, 4) (4, 0) (4, 4)",
    "(4, 0) (4, 4) (8, 0) (8, 4)",
    "(12, 0) (12, 4) (8, 0) (8, 4)",
  ]
}

test "the README's town is divided among 3" {
  expect loads(readme_town().divide(3)).sorted() == [(1, 3), (1, 3), (2, 2)]
}

test "repeats of one point are handed out in order" {
  tree = Region.new(List.filled(7, at(2, 2)), List.filled(5, at(2, 2)), box(0, 4)).divide(6)
  expect loads(tree).sorted() == List.filled(5, (1, 1)) + [(2, 0)]

  regions = tree.regions()
  expect regions.all(region => region.contains(at(2, 2)))
  expect regions.flat_map(region => indexes(region.red)) == [0, 1, 2, 3, 4, 5, 6]
  expect regions.flat_map(region => indexes(region.blue)) == [0, 1, 2, 3, 4]
}

test "with no points, each of 3 workers gets some area" {
  tree = Region.new([], [], box(0, 4)).divide(3)
  expect loads(tree) == List.filled(3, (0, 0))
  expect tree.regions().all(region => region.corners().size >= 3)
}

test "an empty square is cut down the middle, whatever the crews" {
  square = Region.new([], [], box(0, 12))
  expect square.cut_for(1, 5).line == Line.vertical(6)
  expect outlines(square.divide(3)) == [
    "(0, 0) (0, 12) (6, 0) (6, 12)",
    "(12, 12) (12, 6) (6, 12) (6, 6)",
    "(12, 0) (12, 6) (6, 0) (6, 6)",
  ]
}

test "shops in the middle of a ring can be divided among 6, and not among 3" {
  town = Region.new(List.filled(3, at(0, 0)), ring(), box(-10, 10))
  expect town.divide(3) fails NoEvenDivision { count: 3 }
  expect "{NoEvenDivision { count: 3 }}"
    == "no even division by straight cuts was found for 3 workers"
  expect loads(town.divide(6)).sorted() == List.filled(3, (0, 2)) + List.filled(3, (1, 2))
}

test "one fair line is enough to divide among 3" {
  town = Region.new(List.filled(3, at(0, 0)), dented_ring(), box(-10, 10))
  expect loads(town.divide(3)) == List.filled(3, (1, 4))
}

test "if the most even split has no fair line, the next is tried" {
  tree = ring_with_a_shop_off_center().divide(5)
  expect first_crews(tree) == (1, 4) and loads(tree) == List.filled(5, (1, 4))
  expect outlines(tree)[0] == "(20, -30) (20, 30) (30, -30) (30, 30)"

  first = tree.regions()[0]
  expect indexes(first.red) == [4]
  expect points_of(first.blue) == [at(20, -15), at(24, -7), at(24, 7), at(25, 0)]
}

test "if a cut's sides can't be divided, the next split is tried" {
  tree = two_rings().divide(6)
  expect first_crews(tree) == (2, 4) and loads(tree) == List.filled(6, (1, 4))
}

test "any small boundary is divided among any team" (
  red: [Cell],
  blue: [Cell],
  spare: [Cell],
  start: Step,
  is_clockwise: Bool,
  count: Team,
) {
  boundary = boundary_around(on_grid(red + blue + spare), start, is_clockwise) else return
  _ = checked_division(on_grid(red), on_grid(blue), boundary, count)
}

test "points with any coordinates are divided among any team" (
  red: [Point],
  blue: [Point],
  count: Team,
) {
  _ = checked_division(red, blue, box(Int.min_value(), Int.max_value()), count)
}

test "every pair of layouts is divided among 7" {
  var rng = random.new(1)
  (red, blue) = (each(Layout.all).points(25, edit rng), each(Layout.all).points(18, edit rng))
  expect checked_division(red, blue, box(Int.min_value(), Int.max_value()), 7) is not none
}

test "rings of homes are divided by the first split that works, or refused" {
  var rng = random.new(2), refused = 0, lopsided = 0
  for round in 0..200 {
    (shops, homes) = ringed_town(100, edit rng)

    // A twin town beside it often makes the most even split a dead end.
    twins = [0, 300][..round % 2 + 1]
    (red, blue) =
      (twins.flat_map(east => moved(shops, east)), twins.flat_map(east => moved(homes, east)))
    count = [3, 6, 5, 7, 3, 6][round % 6]
    match checked_division(red, blue, box(-100, 400), count) {
      some(tree) => lopsided += Int(first_crews(tree).0 < count / 2)
      none => refused += 1
    }
  }

  expect refused > 0 and lopsided > 0
}

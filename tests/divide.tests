import halves { BadRegionCount, Member, Point, Region, Tree }
import random

import ./support/checks { check_cut, check_regions }
import ./support/helpers { Cell, Layout, Step, at, boundary_around, box, on_grid, with_midpoints }
import ./support/towns { readme_town }
import ./support/views { outlines, points_of, summary }

type Depth = Int where 0 <= it <= 4

// Checks that the tree is what repeated cuts make, and checks each of those cuts.
fn check_tree(region: Region, tree: Tree) {
  match tree {
    :leaf(leaf) => {
      expect leaf.red == region.red and leaf.blue == region.blue
      expect leaf.corners() == region.corners()
    }
    :fork(line, left, right) => {
      cut = region.cut()
      expect cut.line == line
      check_cut(region, cut)
      check_tree(cut.left, left)
      check_tree(cut.right, right)
    }
  }
}

fn check_division(red: [Point], blue: [Point], boundary: [Point], count: Int) {
  whole = Region.new(red, blue, boundary)
  tree = whole.divide(count)
  check_tree(whole, tree)
  check_regions(red, blue, tree.regions(), count)
}

test "the README's example makes the regions that it shows, and its directory keeps them" {
  tree = readme_town().divide(4)
  expect each(tree, tree.directory().tree).regions().map(summary) == [
    "[1] [1, 4] [(6, 6), (10, 10), (0, 10), (0, 6)]",
    "[0] [0, 2] [(0, 0), (6, 6), (0, 6)]",
    "[2] [6, 7] [(10, 27/5), (10, 10), (7/3, 7/3)]",
    "[3] [3, 5] [(0, 0), (10, 0), (10, 27/5), (7/3, 7/3)]",
  ]
}

test "a region can be divided again, and its members keep their indexes" {
  region = readme_town().divide(4).regions()[3]
  expect region.divide(2).regions().map(summary) == [
    "[3] [3] [(0, 0), (8, 0), (8, 23/5), (7/3, 7/3)]",
    "[] [5] [(8, 0), (10, 0), (10, 27/5), (8, 23/5)]",
  ]
}

test "repeated and collinear points are divided evenly" (red: [Cell], blue: [Cell], depth: Depth) {
  check_division(on_grid(red), on_grid(blue), box(0, 4), 1 << depth)
}

test "points with any coordinates are divided evenly" (red: [Point], blue: [Point], depth: Depth) {
  check_division(red, blue, box(Int.min_value(), Int.max_value()), 1 << depth)
}

test "every pair of layouts is divided evenly" {
  var rng = random.new(1)
  red = each(Layout.all).points(75, edit rng)
  blue = each(Layout.all).points(42, edit rng)
  check_division(red, blue, box(Int.min_value(), Int.max_value()), 16)
}

test "any small boundary is divided evenly" (
  red: [Cell],
  blue: [Cell],
  spare: [Cell],
  start: Step,
  is_clockwise: Bool,
  depth: Depth,
) {
  boundary = boundary_around(on_grid(red + blue + spare), start, is_clockwise) else return
  check_division(on_grid(red), on_grid(blue), boundary, 1 << depth)
}

test "a boundary with any coordinates is divided evenly" (
  red: [Point],
  blue: [Point],
  spare: [Point],
  start: Step,
  is_clockwise: Bool,
  depth: Depth,
) {
  boundary = boundary_around(red + blue + spare, start, is_clockwise) else return
  check_division(red, blue, boundary, 1 << depth)
}

test "every triangle on a 3 by 3 grid is divided evenly, with points on its corners or with none" {
  cells = List.filled_by(9, cell => at(cell % 3, cell / 3))
  for a in 0..9 {
    for b in a + 1..9 {
      for c in b + 1..9 {
        triangle = boundary_around([cells[a], cells[b], cells[c]], 0, c % 2 == 0) else continue
        check_division(triangle[..2], triangle[1..], triangle, 4)
        check_division([], [], triangle, 4)
      }
    }
  }
}

test "every layout is divided evenly inside the tightest boundary around it" {
  var rng = random.new(2)
  red = each(Layout.all).points(19, edit rng)
  blue = Layout.parabola.points(12, edit rng)
  check_division(red, blue, boundary_around(red + blue, 1, true) else panic("it has area"), 8)
}

test "one point repeated on a corner of the boundary is still shared evenly" {
  corner = at(0, 0)
  check_division(List.filled(21, corner), List.filled(10, corner), [corner, at(5, 1), at(1, 5)], 8)
}

test "there can be more regions than points" {
  check_division([at(1, 1)], [], box(0, 4), 64)
  check_division([], [], [at(0, 0), at(1, 0), at(0, 1)], 8)
}

test "a count below 1 or above the limit is refused" {
  count = each(Int.min_value(), -3, -2, 0, 1_048_577, 1 << 21, Int.max_value())
  expect Region.new([], [], box(0, 4)).divide(count) fails BadRegionCount(e) and e.count == count
}

fn points_by_region(tree: Tree) -> List<(List<Point>, List<Point>)> {
  tree.regions().map(region => (points_of(region.red), points_of(region.blue)))
}

test "the order of the input changes no region, however deep" {
  var rng = random.new(4)
  var red = each(Layout.all).points(60, edit rng), blue = each(Layout.all).points(41, edit rng)
  boundary = box(Int.min_value(), Int.max_value())
  count = each(8, 11)
  first = Region.new(red, blue, boundary).divide(count)
  rng.shuffle(edit red)
  rng.shuffle(edit blue)
  second = Region.new(red, blue, boundary).divide(count)
  expect outlines(first) == outlines(second) and points_by_region(first) == points_by_region(second)
}

test "a boundary's start, its direction and extra corners change no region" (
  red: [Cell],
  blue: [Cell],
  spare: [Cell],
  start: Step,
  is_clockwise: Bool,
  has_extra_corners: Bool,
  is_halving: Bool,
) {
  // Everything is doubled, so that the middle of each edge can be a corner too.
  (red_points, blue_points) = (doubled(red), doubled(blue))
  points = red_points + blue_points + doubled(spare)
  plain = boundary_around(points, 0, false) else return
  turned = boundary_around(points, start, is_clockwise) else panic("it's the same shape")
  other = if has_extra_corners { with_midpoints(turned) } else { turned }

  // With this many regions, some are empty and too small for a square cut.
  count = if is_halving { 256 } else { 211 }
  first = Region.new(red_points, blue_points, plain).divide(count)
  second = Region.new(red_points, blue_points, other).divide(count)
  expect outlines(first) == outlines(second) and points_by_region(first) == points_by_region(second)
}

fn doubled(cells: [Cell]) -> List<Point> { cells.map(((x, y)) => at(2 * x, 2 * y)) }

test "one kind or none is divided into squares, and not into strips" {
  red = if each(true, false) { [at(1, 1), at(7, 1), at(7, 7), at(1, 7)] } else { List<Point>() }
  expect outlines(Region.new(red, [], box(0, 8)).divide(4)) == [
    "(0, 4) (0, 8) (4, 4) (4, 8)",
    "(0, 0) (0, 4) (4, 0) (4, 4)",
    "(4, 4) (4, 8) (8, 4) (8, 8)",
    "(4, 0) (4, 4) (8, 0) (8, 4)",
  ]
}

test "points that alternate along the border are cut across it" {
  tree = Region.new([at(0, 1), at(0, 5)], [at(0, 3), at(0, 7)], box(0, 8)).divide(2)
  expect outlines(tree) == ["(0, 4) (0, 8) (8, 4) (8, 8)", "(0, 0) (0, 4) (8, 0) (8, 4)"]
}

test "scattered points leave every region some area, down to one of each kind" {
  var rng = random.new(each(0..20))
  red = Layout.scattered.points(each(16, 17, 23), edit rng)
  blue = Layout.scattered.points(each(16, 19), edit rng)
  regions = Region.new(red, blue, box(-1, 1_000_000)).divide(16).regions()
  expect regions.all(region => region.corners().size >= 3)
}

import halves { BadRegionCount, Member, Point, Region, Tree }
import random

import ./cut { check_cut }
import ./helpers { Cell, Layout, at, box, on_grid }

type Depth = Int where 0 <= it <= 4

// Checks that the tree is what repeated cuts make, and checks each of those cuts.
fn check_tree(region: Region, tree: Tree) {
  match tree {
    :leaf(leaf) => {
      expect leaf.red == region.red and leaf.blue == region.blue
      expect leaf.corners() == region.corners()
    }
    :fork(line, left, right) => {
      cut = region.cut()
      expect cut.line == line
      check_cut(region, cut)
      check_tree(cut.left, left)
      check_tree(cut.right, right)
    }
  }
}

// Checks that each point is in exactly one region, and that no two regions' loads differ by two.
fn check_loads(points: [Point], loads: [List<Member>]) {
  members = loads.flat_map(load => copy load).sorted_by(member => member.index)
  expect members == List.filled_by(points.size, index => Member { index, point: points[index] })
  expect is_even(loads.map(load => load.size))
}

fn is_even(sizes: [Size]) -> Bool { sizes.all(a => sizes.all(b => a <= b + 1)) }

fn check_division(red: [Point], blue: [Point], boundary: [Point], count: Int) {
  whole = Region.new(red, blue, boundary)
  tree = whole.divide(count)
  check_tree(whole, tree)

  regions = tree.regions()
  expect regions.size == count
  check_loads(red, regions.map(region => region.red))
  check_loads(blue, regions.map(region => region.blue))
  expect is_even(regions.map(region => region.red.size + region.blue.size))
}

test "repeated and collinear points are divided evenly" (red: [Cell], blue: [Cell], depth: Depth) {
  check_division(on_grid(red), on_grid(blue), box(0, 4), 1 << depth)
}

test "points with any coordinates are divided evenly" (red: [Point], blue: [Point], depth: Depth) {
  check_division(red, blue, box(Int.min_value(), Int.max_value()), 1 << depth)
}

test "every pair of layouts is divided evenly" {
  var rng = random.new(1)
  red = each(Layout.all).points(75, edit rng)
  blue = each(Layout.all).points(42, edit rng)
  check_division(red, blue, box(Int.min_value(), Int.max_value()), 16)
}

test "one point repeated on a corner of the boundary is still shared evenly" {
  corner = at(0, 0)
  check_division(List.filled(21, corner), List.filled(10, corner), [corner, at(5, 1), at(1, 5)], 8)
}

test "there can be more regions than points" {
  check_division([at(1, 1)], [], box(0, 4), 64)
  check_division([], [], [at(0, 0), at(1, 0), at(0, 1)], 8)
}

test "a count that isn't a power of two is refused" {
  count = each(Int.min_value(), -2, 0, 3, 6, Int.max_value())
  expect Region.new([], [], box(0, 4)).divide(count) fails BadRegionCount { .. }
}

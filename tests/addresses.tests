// Saying which region an address belongs to.

import halves { Line, NoEvenDivision, Point, Region, Tree }
import random

import ./support/fairness { Team }
import ./support/helpers {
  Cell, Layout, Step, at, boundary_around, box, on_grid, plain_side, wider_grid,
}
import ./support/shapes { encloses }
import ./support/towns { high_street, readme_town, ring_with_a_shop_off_center }
import ./support/views { has_member }

// Follows README.md's rule for addresses, in big integers. It tests the town's border, and never a
// region's.
fn plain_owner(town: Region, tree: Tree, address: Point) -> Int? {
  if tree.regions().find_where(region => has_member(region, address)) is some(index) {
    return index
  }

  if encloses(town.corners(), address) { plain_walk(tree, address) } else { none }
}

fn plain_walk(tree: Tree, address: Point) -> Int {
  :fork(line, left, right) = tree else return 0
  if plain_side(line, address) >= 0 { return plain_walk(left, address) }
  left.regions().size + plain_walk(right, address)
}

fn check_addresses(town: Region, count: Int, addresses: [Point]) {
  tree = town.divide(count) catch NoEvenDivision(_) { return }
  (regions, directory) = (tree.regions(), tree.directory())
  for address in addresses {
    owner = tree.find_region(address)
    expect directory.find_region(address) == owner
    expect owner == plain_owner(town, tree, address)
    if not has_member(town, address) {
      expect owner == regions.find_where(region => region.contains(address))
    }

    if owner is some(index) { expect encloses(regions[index].corners(), address) }
  }
}

fn are_in(tree: Tree, region: Int?, addresses: [Point]) -> Bool {
  directory = tree.directory()
  addresses.all(
    address => tree.find_region(address) == region and directory.find_region(address) == region
  )
}

fn cuts(tree: Tree) -> List<Line> {
  :fork(line, left, right) = tree else return []
  [line] + cuts(left) + cuts(right)
}

test "an address on a street's cut belongs to the west, and one on its border is inside" {
  tree = high_street().divide(3)
  expect cuts(tree) == [Line.vertical(4), Line.vertical(8)]
  expect are_in(tree, 0, [at(1, 2), at(4, 2), at(0, 0)])
  expect are_in(tree, 1, [at(5, 1), at(6, 2), at(8, 0)])
  expect are_in(tree, 2, [at(11, 3), at(12, 4)])
  expect are_in(tree, none, [at(13, 2), at(6, -1), at(4, 5)])
}

test "addresses with no member in the README's town go left at each cut that they're on" {
  tree = readme_town().divide(4)
  expect are_in(tree, 0, [at(2, 9), at(3, 6), at(6, 6)])
  expect are_in(tree, 1, [at(1, 3), at(4, 4)])
  expect are_in(tree, 2, [at(8, 6), at(10, 6)])
  expect are_in(tree, 3, [at(5, 1), at(10, 5)])
  expect cuts(tree)[0].side_of(at(11, 11)) == :on and tree.find_region(at(11, 11)) is none
}

test "one worker gets every address in a triangle, and none beyond it" {
  tree = Region.new([], [], [at(0, 0), at(10, 0), at(0, 10)]).divide(1)
  expect are_in(tree, 0, [at(1, 1), at(5, 5)])
  expect tree.find_region(at(6, 5)) is none
}

test "an address on a cut that faces south belongs to the east" {
  tree = ring_with_a_shop_off_center().divide(5)
  expect cuts(tree)[0] == Line.vertical(20).reversed()
  expect are_in(tree, 0, [at(21, 0), at(20, 1)])
  expect tree.find_region(at(19, 1)) == 2
}

test "addresses at the ends of Int's range aren't rounded" {
  (least, greatest) = (Int.min_value(), Int.max_value())
  tree = Region.new([], [], box(least, greatest)).divide(2)
  expect cuts(tree) == [Line.vertical(-1)]
  expect tree.find_region(at(-1, greatest)) == 0
  expect tree.find_region(at(0, least)) == 1
}

test "repeats of a point are members of several regions, and their address has just one" {
  tree = Region.new(List.filled(4, at(2, 2)), [], box(0, 4)).divide(4)
  expect tree.regions().all(region => region.red.size == 1)
  expect tree.find_region(at(2, 2)) == 0
}

test "a part of a tree answers for its own area, and counts from 0" {
  :fork(_, _, right) = readme_town().divide(4) else panic("it's been cut")
  expect are_in(right, 0, [at(8, 6), at(6, 6)])
  expect right.find_region(at(5, 1)) == 1
  expect right.find_region(at(2, 9)) is none
}

test "a tree that's built by hand may have the larger crew on its left" {
  town = readme_town()
  cut = town.cut_for(3, 1)
  tree = Tree.fork(cut.line, cut.left.divide(3), :leaf(cut.right))
  addresses = wider_grid().map(point => at(2 * point.x + 1, 2 * point.y + 1))
  owners = addresses.map(address => tree.find_region(address))
  expect owners == addresses.map(address => plain_owner(town, tree, address))
  expect owners.has(3)
}

test "with a fork's regions on the wrong sides, only a directory finds their members" {
  cut = readme_town().cut()
  expect cut.line == Line { from: at(1, 1), to: at(9, 9) }

  tree = Tree.fork(cut.line, :leaf(cut.right), :leaf(cut.left))
  directory = tree.directory()
  expect tree.find_region(at(2, 7)) is none and directory.find_region(at(2, 7)) == 1
  expect tree.find_region(at(8, 2)) is none and directory.find_region(at(8, 2)) == 0
  expect are_in(tree, 0, [at(5, 5)]) and are_in(tree, none, [at(2, 9)])
}

test "every address in and around a small boundary gets the region that the rule gives it" (
  red: [Cell],
  blue: [Cell],
  spare: [Cell],
  start: Step,
  is_clockwise: Bool,
  count: Team,
) {
  boundary = boundary_around(on_grid(red + blue + spare), start, is_clockwise) else return
  check_addresses(Region.new(on_grid(red), on_grid(blue), boundary), count, wider_grid())
}

test "addresses with any coordinates get the regions that the rule gives them" (
  red: [Point],
  blue: [Point],
  spare: [Point],
  addresses: [Point],
  count: Team,
) {
  boundary = boundary_around(red + blue + spare, 0, false) else return
  check_addresses(Region.new(red, blue, boundary), count, addresses + red + blue + spare)
}

test "every layout's members and neighbors get the regions that the rule gives them" {
  var rng = random.new(1)
  layout = each(Layout.all)
  (red, blue) = (layout.points(40, edit rng), layout.points(25, edit rng))
  town = Region.new(red, blue, box(Int.min_value(), Int.max_value()))
  check_addresses(town, each(32, 37), red + blue + layout.points(40, edit rng))
}

test "a member on a cut in the README's town gets the region that lists it" {
  tree = readme_town().divide(4)
  expect are_in(tree, 1, [at(5, 6), at(1, 1)])
  expect are_in(tree, 2, [at(9, 9), at(4, 3)])
  expect are_in(tree, 3, [at(9, 5)])
  expect are_in(tree, 0, [at(3, 6), at(6, 6), at(8, 8)])
  expect are_in(tree, 1, [at(4, 4)])
  expect are_in(tree, none, [at(11, 11)])
}

fn one_street(shops: [Int], homes: [Int]) -> Region {
  Region.new(shops.map(y => at(5, y)), homes.map(y => at(5, y)), box(0, 10))
}

test "members on one street get their own workers, and a part of the tree goes by its own" {
  tree = one_street([1, 2, 3, 4], [6, 7, 8, 9]).divide(4)
  for index in 0..4 {
    expect are_in(tree, index, [at(5, 1 + index), at(5, 6 + index)])
  }

  expect are_in(tree, 0, [at(5, 5)]) and are_in(tree, 3, [at(6, 5)])

  :fork(_, _, right) = tree else panic("it's been cut")
  expect are_in(right, 1, [at(5, 4)]) and are_in(right, 0, [at(5, 3), at(5, 2)])
}

test "an address that's listed in several regions gets the first, whichever kind is there" {
  tree = one_street([1, 3, 3, 3], [6, 7, 8, 9]).divide(4)
  expect tree.regions().map(region => region.red[0].point.y) == [1, 3, 3, 3]
  expect are_in(tree, 1, [at(5, 3)]) and are_in(tree, 0, [at(5, 2)])

  pair = one_street([1, 2], [2, 3]).divide(2)
  expect pair.regions()[0].blue[0].point == at(5, 2)
  expect are_in(pair, 0, [at(5, 2)]) and are_in(pair, 1, [at(5, 3)])
}

// Turns around the cuts that the bits pick, so that later points on a cut may be listed first.
fn with_cuts_turned(tree: Tree, bits: u16) -> Tree {
  :fork(line, left, right) = tree else return tree
  (first, second) = (with_cuts_turned(left, bits / 2), with_cuts_turned(right, bits / 8))
  if bits % 2 == 0 { return :fork(line, first, second) }
  :fork(Line { from: line.to, to: line.from }, second, first)
}

fn parts(tree: Tree) -> List<Tree> {
  :fork(_, left, right) = tree else return [tree]
  [tree] + parts(left) + parts(right)
}

test "each part of a tree that's rebuilt by hand sends its own members to their first region" (
  red: [Cell],
  blue: [Cell],
  count: Team,
  bits: u16,
) {
  town = Region.new(on_grid(red), on_grid(blue), box(0, 4))
  tree = town.divide(count) catch NoEvenDivision(_) { return }
  for part in parts(with_cuts_turned(tree, bits)) {
    (regions, directory) = (part.regions(), part.directory())
    for address in wider_grid() {
      first = regions.find_where(region => has_member(region, address))
        else regions.find_where(region => region.contains(address))
      expect part.find_region(address) == first and directory.find_region(address) == first
    }
  }
}

import halves { BadRegionCount, Cut, Line, Member, NoFairLine, Point, Region }
import random

import ./support/checks { checked_cut }
import ./support/fairness { Crew, chosen_counts, has_fair_line, is_fair, ringed_town }
import ./support/helpers {
  Cell, Layout, Step, at, boundary_around, box, dented_ring, moved, on_grid, ring, wide_ring,
}
import ./support/towns { readme_town, ring_with_a_shop_off_center, two_rings }
import ./support/views { indexes }

test "crews of 3 and 1 share the README's town, and equal crews halve it" {
  town = readme_town()
  cut = town.cut_for(3, 1)
  expect cut.left.red.size == 3 and cut.left.blue.size == 6

  (equal, halved) = (town.cut_for(5, 5), town.cut())
  expect equal.line == halved.line
  expect equal.left.red == halved.left.red and equal.left.blue == halved.left.blue
}

test "crews of 1 and 3 get a different line in the README's town from crews of 3 and 1" {
  (small, large) = (readme_town().cut_for(1, 3), readme_town().cut_for(3, 1))
  expect small.line == Line { from: at(9, 5), to: at(1, 1) }
  expect indexes(small.left.red) == [3] and indexes(small.left.blue) == [3, 5]
  expect large.line == Line { from: at(9, 9), to: at(2, 7) }
  expect indexes(large.left.red) == [0, 2, 3] and indexes(large.left.blue) == [0, 2, 3, 4, 5, 6]
}

test "crews in the same proportion get the same cut" {
  left_crew = each(1, 2, 100)
  cut = readme_town().cut_for(left_crew, 2 * left_crew)
  expect cut.line == Line.vertical(3)
  expect indexes(cut.left.red) == [0, 1] and indexes(cut.left.blue) == [0, 1]
}

test "of two bad crews, the first is named" {
  expect readme_town().cut_for(1_048_577, 0) fails BadRegionCount { count: 1_048_577 }
  expect readme_town().cut_for(-1, 1_048_577) fails BadRegionCount { count: -1 }
}

test "a crew below 1, or crews that pass the limit together, are a bad count" {
  town = readme_town()
  expect town.cut_for(0, 2) fails BadRegionCount { count: 0 }
  expect town.cut_for(2, -3) fails BadRegionCount { count: -3 }
  expect town.cut_for(0, 0) fails BadRegionCount { count: 0 }
  expect town.cut_for(1_048_576, 1) fails BadRegionCount { count: 1_048_577 }
  expect town.cut_for(524_289, 524_289) fails BadRegionCount { count: 1_048_578 }
  expect town.cut_for(Int.max_value(), Int.max_value()) fails BadRegionCount { .. }
  expect checked_cut(town, 1_048_575, 1) is not none
}

test "no line is fair when the shops are in the middle of a ring of homes" {
  town = Region.new(List.filled(3, at(0, 0)), ring(), box(-10, 10))
  expect town.cut_for(1, 2) fails NoFairLine { left_crew: 1, right_crew: 2 }
  expect town.cut_for(2, 1) fails NoFairLine { left_crew: 2, right_crew: 1 }
  expect ring_with_a_shop_off_center().cut_for(2, 3) fails NoFairLine { .. }
  expect "{NoFairLine { left_crew: 2, right_crew: 3 }}"
    == "no straight line is fair to crews of 2 and 3"
}

test "the only fair line is found" {
  cut = Region.new(List.filled(3, at(0, 0)), dented_ring(), box(-10, 10)).cut_for(1, 2)
  expect cut.line.side_of(at(0, 0)) == :on and cut.line.side_of(at(3, 4)) == :on
  expect indexes(cut.left.red) == [0]
  expect cut.left.blue.map(member => cut.line.side_of(member.point)) == List.filled(4, :left)
}

test "a vertical line faces south if the left crew has to have the east" {
  expect ring_with_a_shop_off_center().cut_for(1, 4).line == Line.vertical(20).reversed()
}

test "two rings are halved between them" {
  expect two_rings().cut_for(3, 3).line == Line.vertical(0)
}

test "any small boundary is cut fairly" (
  red: [Cell],
  blue: [Cell],
  spare: [Cell],
  start: Step,
  is_clockwise: Bool,
  left: Crew,
  right: Crew,
) {
  boundary = boundary_around(on_grid(red + blue + spare), start, is_clockwise) else return
  _ = checked_cut(Region.new(on_grid(red), on_grid(blue), boundary), left, right)
}

test "points with any coordinates are cut fairly" (
  red: [Point],
  blue: [Point],
  left: Crew,
  right: Crew,
) {
  _ = checked_cut(Region.new(red, blue, box(Int.min_value(), Int.max_value())), left, right)
}

test "every pair of layouts is cut fairly" {
  var rng = random.new(1)
  (red, blue) = (each(Layout.all).points(31, edit rng), each(Layout.all).points(23, edit rng))
  region = Region.new(red, blue, box(Int.min_value(), Int.max_value()))
  for (left, right) in [(1, 2), (3, 2), (1, 40), (499, 500)] {
    _ = checked_cut(region, left, right)
  }
}

test "a ring of homes is cut fairly, or can't be" {
  var rng = random.new(2)
  for _ in 0..100 {
    (shops, homes) = ringed_town(8, edit rng)
    _ = checked_cut(Region.new(shops, homes, box(-8, 8)), rng.between(1, 4), rng.between(1, 4))
  }
}

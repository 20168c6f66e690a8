import halves { Cut, Line, Member, Outside, Point, Region, halving_line }
import random

import ./support/checks { check_cut }
import ./support/helpers {
  Cell, Layout, at, boundary_around, box, is_halved, on_grid, plain_side, wider_grid,
}
import ./support/shapes { encloses, is_split, is_well_formed }
import ./support/views { indexes, points_of }

test "two clusters are cut by one slanted line" {
  red = [at(1, 1), at(2, 3), at(3, 1)]
  blue = [at(7, 5), at(8, 8), at(9, 5)]
  cut = Region.new(red, blue, box(0, 10)).cut()
  expect cut.line == Line { from: at(1, 1), to: at(7, 5) }
  expect indexes(cut.left.red) == [0, 1]
  expect indexes(cut.left.blue) == [1]
  expect "{cut.left.corners()}" == "[(10, 7), (10, 10), (0, 10), (0, 1/3)]"
}

test "with one kind or none, the halving line is vertical and faces north" {
  expect halving_line([at(1, 1), at(5, 9)], []) == Line.vertical(3)
  expect halving_line([], [at(2, 0), at(7, 3), at(9, 9)]) == Line.vertical(7)
  expect halving_line([], []) == Line.vertical(-1)
}

test "a point outside the boundary is refused, and one on it isn't" {
  expect Region.new([at(0, 0), at(5, 2)], [], box(0, 4)) fails Outside { kind: :red, index: 1 }
  expect Region.new([at(4, 2)], [at(2, -1)], box(0, 4)) fails Outside { kind: :blue, index: 0 }
  expect Region.new([], [], [at(0, 0), at(1, 1)]) fails :no_area
}

test "of several points outside, the first is named, and red before blue" {
  (inside, outside) = (at(2, 2), at(5, 2))
  expect Region.new([inside, outside, inside, outside], [outside], box(0, 4)) fails Outside {
    kind: :red,
    index: 1,
  }

  expect Region.new([inside], [inside, outside, outside], box(0, 4)) fails Outside {
    kind: :blue,
    index: 1,
  }
}

test "a bad boundary is named before a point that's outside it" {
  expect Region.new([at(9, 9)], [], [at(0, 0), at(4, 0), at(1, 1), at(0, 4)]) fails :not_convex
}

fn complaint(blue: [Point], boundary: [Point], count: Int) -> Text {
  _ = Region.new([], blue, boundary).divide(count) catch e { return "{e}" }
  panic("it should have failed")
}

test "each failure says what's wrong" {
  expect complaint([at(1, 1), at(5, 2)], box(0, 4), 2) == "blue point 1 is outside the boundary"
  expect complaint([], box(0, 4), -3)
    == "can't divide among -3 workers, since a count has to be from 1 to 1048576"
  expect complaint([], box(0, 0), 2) == "the boundary needs three corners that aren't on one line"
  expect complaint([], box(0, 4) + box(0, 4), 2)
    == "the boundary isn't convex, or its corners aren't in order"
}

test "a region contains its inside and its border, and nothing else" {
  region = Region.new([at(1, 1)], [], [at(0, 0), at(0, 4), at(4, 0)])
  for point in wider_grid() {
    expect region.contains(point) == (point.x >= 0 and point.y >= 0 and point.x + point.y <= 4)
  }
}

test "two points on one edge leave a side with no area" {
  cut = Region.new([at(1, 0)], [at(3, 0)], box(0, 4)).cut()
  expect "{cut.right.corners()}" == "[(0, 0), (4, 0)]"
  expect cut.left.red.size == 1 and cut.right.blue.size == 1
}

test "repeated and collinear points are cut evenly" (red: [Cell], blue: [Cell]) {
  region = Region.new(on_grid(red), on_grid(blue), box(0, 4))
  check_cut(region, region.cut())
}

test "points with any coordinates are cut evenly" (red: [Point], blue: [Point]) {
  region = Region.new(red, blue, box(Int.min_value(), Int.max_value()))
  check_cut(region, region.cut())
}

test "an empty region that no square line passes through is cut along an edge" {
  cut = Region.new([], [], [at(0, 0), at(1, 0), at(0, 1)]).cut()
  expect cut.left.corners().size == 3 and cut.right.corners().size == 2
}

test "the order of the input changes only the indexes" {
  var rng = random.new(each(0..3))
  var red = each(Layout.all).points(60, edit rng), blue = each(Layout.all).points(41, edit rng)
  boundary = box(Int.min_value(), Int.max_value())
  first = Region.new(red, blue, boundary).cut()
  rng.shuffle(edit red)
  rng.shuffle(edit blue)
  second = Region.new(red, blue, boundary).cut()
  expect first.line == second.line
  expect points_of(first.left.red) == points_of(second.left.red)
  expect points_of(first.left.blue) == points_of(second.left.blue)
}

test "an empty triangle is cut the same way, whichever corner is listed first" {
  (a, b, c) = (at(0, 0), at(1, 0), at(0, 1))
  expect Region.new([], [], [b, c, a]).cut().line == Region.new([], [], [a, b, c]).cut().line
}

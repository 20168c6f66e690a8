// Where several lines would do, a vertical or horizontal one comes first.

import halves { Line, Point, Region }
import random { Rng }

import ./support/division { cut_if_fair }
import ./support/fairness { is_fair }
import ./support/helpers { Layout, boundary_around, is_halved }

// Returns the vertical or the horizontal lines at whole numbers that pass through a boundary.
fn square_lines(boundary: [Point], is_vertical: Bool) -> List<Line> {
  places = boundary.map(corner => if is_vertical { corner.x } else { corner.y }).sorted()
  var lines = List<Line>()
  for place in places[0] + 1..places[places.size - 1] {
    lines.push(if is_vertical { Line.vertical(place) } else { Line.horizontal(place) })
  }

  lines
}

// If any square line would do, the chosen one has to be among the best of them. Those across the
// longer side come first, and of each axis's lines, those that face north or east.
fn check_choice(chosen: Line?, boundary: [Point], would_do: fn(Line) -> Bool) {
  (vertical, horizontal) = (square_lines(boundary, true), square_lines(boundary, false))
  axes = if vertical.size >= horizontal.size {
    [vertical, horizontal]
  } else {
    [horizontal, vertical]
  }

  choices = axes.flat_map(lines => [lines, lines.map(line => line.reversed())])
  suitable = choices.map(lines => lines.filter(line => would_do(line)))
  best = suitable.first_where(lines => not lines.is_empty()) else return
  expect chosen is some(line) and best.has(line)
}

fn a_few_points(most: Size, edit rng: Rng) -> List<Point> {
  Layout.crowded.points(rng.below(most + 1), edit rng)
}

// Two spare points let the boundary reach beyond the members.
fn loose_boundary(members: [Point], edit rng: Rng) -> List<Point>? {
  boundary_around(members + Layout.crowded.points(2, edit rng), 0, false)
}

test "a square cut is made whenever one would do, and across the longer side if it can be" {
  var rng = random.new(3)
  for _ in 0..1000 {
    (red, blue) = (a_few_points(4, edit rng), a_few_points(4, edit rng))
    boundary = loose_boundary(red + blue, edit rng) else continue
    chosen = Region.new(red, blue, boundary).cut().line
    check_choice(chosen, boundary, line => is_halved(red, line) and is_halved(blue, line))
  }
}

test "a square cut is made whenever one is fair, across the longer side and facing north or east if it can be" {
  var rng = random.new(3)
  for _ in 0..2000 {
    (red, blue) = (a_few_points(6, edit rng), a_few_points(6, edit rng))
    (left, right) = [(1, 2), (2, 1), (2, 3), (5, 1)][rng.below(4)]
    boundary = loose_boundary(red + blue, edit rng) else continue
    cut = cut_if_fair(Region.new(red, blue, boundary), left, right)
    check_choice(cut?.line, boundary, line => is_fair(line, red, blue, left, right))
  }
}

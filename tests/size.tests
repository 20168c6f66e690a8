// Inputs with many corners and many points at once. Any call whose work grew with the product of
// the two would run out of time.

import halves { Outside, Point, Region }

import ./support/helpers { at, with_midpoints }

const corner_count = 50_000

type Place = on_corners | on_edges | on_long_edge | inside

// The corners are even, so that the middle of each edge is an integer point.
fn curve() -> List<Point> { List.filled_by(corner_count, x => at(2 * x, 2 * x * x)) }

fn Place.points(self) -> List<Point> {
  last = corner_count - 1
  List.filled_by(last, x => match self {
    :on_corners => at(2 * x, 2 * x * x)
    :on_edges => at(2 * x + 1, x * x + (x + 1) * (x + 1))
    :on_long_edge => at(2 * x, 2 * x * last)
    :inside => at(2 * x, x * x + x * last)
  })
}

test "points on a curve can be their own boundary" {
  curve = List.filled_by(100_000, x => at(x, x * x))
  expect Region.new(curve, [], curve).red.size == curve.size
}

test "a boundary with many corners takes points anywhere, however it's written" {
  (place, is_plain) = (each(Place.all), each(true, false))
  points = place.points()
  boundary = if is_plain { curve() } else { with_midpoints(curve()).reversed() }
  region = Region.new(points, points, boundary)
  expect region.red.size == points.size and region.blue.size == points.size
  expect Region.new([], points + [at(-1, 0)], boundary) fails Outside { kind: :blue, .. }
}

test "a boundary with many corners is divided and outlined" {
  regions =
    Region.new(Place.on_corners.points(), Place.inside.points(), curve()).divide(2).regions()
  expect regions.sum(region => region.corners().size) >= corner_count
}

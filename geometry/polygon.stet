// Convex polygons, kept exactly as the lines that bound them.

part proofs/corners, proofs/boundary, proofs/acceptance, proofs/clipping, proofs/reach

import ./crossing { Corner, Crossing, is_near }
import ./line { Line, Point }
import ./spot {
  Spot, corner_at_point, corner_is_furthest, corner_of, corner_offset, corner_offsets_agree,
  crossing_is_between, is_corner, is_in_int_range, offsets_agree, reversing_negates, spot_at,
  spot_offset, square_offsets,
}

// The edges go counterclockwise, so the inside is on their left. Each turns left from the one
// before it, by more than nothing and less than a half turn. An edge may have no length, which lets
// a polygon that has been cut down to a segment or a point be treated like any other.
pub type Polygon { pub readonly edges: List<Line> }
  claim is_convex_ring(@edges)
  claim every spot: Spot { not ring_covers(@edges, spot) or is_in_int_range(spot) }

// An upright rectangle, given by its southwest and northeast corners.
pub data Bounds { low: Point, high: Point }

pub type BadBoundary = no_area | not_convex

BadBoundary is Shown {
  fn text(self) -> Text {
    match self {
      :no_area => "the boundary needs three corners that aren't on one line"
      :not_convex => "the boundary isn't convex, or its corners aren't in order"
    }
  }
}

// The corners may go either way around. One may be repeated straight away, the last may repeat the
// first, and some may lie along an edge.
pub fn Polygon.new(boundary: [Point]) -> Polygon fails BadBoundary {
  claim if succeeds {
    every spot: Spot { result.covers(spot) == is_within(boundary, spot) }
  }

  claim if succeeds { is_convex_walk(boundary, 1) or is_convex_walk(boundary, -1) }
  claim if is_convex_boundary(boundary) { succeeds }

  steps = steps_around(boundary)
  proof if is_convex_boundary(boundary) { convex_walk_passes(boundary, steps) }
  var edges = List<Line>(), turns_left = false, turns_right = false, reversals = 0
  for at, step in steps {
    // Each edge that's kept ends on the line of the next, so that's where their corner is.
    invariant has_kept_turns(edges, steps, at)
    invariant every k in 0..at { turns_left or steps[k].turn_to(following(steps, k)) <= 0 }
    invariant every k in 0..at { turns_right or steps[k].turn_to(following(steps, k)) >= 0 }
    invariant reversals == range_list(0, at).count(k => reverses_after(steps, k))
    invariant edges.is_empty() != (turns_left or turns_right)
    invariant not turns_left or any k in 0..at { steps[k].turn_to(following(steps, k)) > 0 }
    invariant not turns_right or any k in 0..at { steps[k].turn_to(following(steps, k)) < 0 }

    next = steps[(at + 1) % steps.size]
    prove next == following(steps, at)
    proof keeping_turns(edges, steps, at)
    turn = step.side_of(next.to)
    if turn != :on { edges.push(step) }
    if turn == :left { turns_left = true }
    if turn == :right { turns_right = true }
    if is_rising(step) != is_rising(next) { reversals += 1 }
  }

  if edges.is_empty() { fail :no_area }

  // A five-pointed star turns just one way too, but it goes back and forth more than once.
  if (turns_left and turns_right) or reversals != 2 { fail :not_convex }

  spec way = if turns_left { 1 } else { -1 }
  spec turns = edges
  if not turns_left { edges = edges.reversed().map(edge => edge.reversed()) }
  proof walk_is_convex(boundary, steps, way)
  proof turns_make_hull(boundary, steps, turns, way, edges)
  proof hull_is_in_range(boundary)
  Polygon { edges }
}

// Returns a line from each corner to the next, skipping any that repeat.
pub fn steps_around(boundary: [Point]) -> List<Line> {
  claim is_walk_around(boundary, result)
  claim every step in result { is_step_of(boundary, step) }
  claim if result.is_empty() {
    every corner in boundary { corner == boundary[0] }
  }

  claim if leaves_each_corner_once(boundary) { have_distinct_starts(result) }

  var steps = List<Line>()
  for at, from in boundary {
    spec here = if at < boundary.size { boundary.get(at) } else { boundary.first() }

    invariant is_chain(steps)
    invariant every step in steps {
      any k in 0..at {
        step.from == boundary[k] and step.to == following(boundary, k)
      }
    }

    invariant if leaves_each_corner_once(boundary) { have_distinct_starts(steps) }
    invariant boundary.is_empty()
      or if steps.is_empty() {
        here == boundary[0]
      } else {
        steps[0].from == boundary[0] and here == steps[steps.size - 1].to
      }

    invariant every k in 0..at {
      boundary[k] == following(boundary, k)
        or steps.has(Line { from: boundary[k], to: following(boundary, k) })
    }

    to = boundary[(at + 1) % boundary.size]
    if from != to { steps.push(Line { from, to }) }
  }

  steps
}

fn is_rising(step: Line) -> Bool { (step.from.x, step.from.y) < (step.to.x, step.to.y) }

// Returns true if the point is inside or on the border.
pub fn Polygon.contains(self, point: Point) -> Bool {
  claim result == @holds(point) and result == @covers(spot_at(point))

  proof holding_is_covering(@edges, point)
  @edges.all(edge => edge.side_of(point) != :right)
}

// Returns the corners counterclockwise, with no repeats. A segment has two, and a point has one.
pub fn Polygon.corners(self) -> List<Corner> {
  var corners = @crossings().map(crossing => crossing.corner())
  corners.dedup()
  if corners.size > 1 and corners.first() == corners.last() { _ = corners.pop() }
  corners
}

// Returns the first edge that a counterclockwise turn from south comes to. Unlike the first in the
// list, that doesn't depend on where the boundary started.
pub fn Polygon.first_edge(self) -> Line {
  claim @edges.has(result)

  var first = @edges[0]
  for edge in @edges {
    if not is_rising(edge) { continue }
    if not is_rising(first) or first.side_of_step(edge.from, edge.to) == :right { first = edge }
  }

  first
}

// Returns the smallest rectangle with integer corners that holds the polygon.
pub fn Polygon.bounds(self) -> Bounds {
  claim @reaches_bounds(result)

  crossings = @crossings()
  var low = crossings[0].rounded(:floor), high = crossings[0].rounded(:ceiling)
  proof corner_reaches_point(self, crossings[0].spot(), low)
  proof corner_reaches_point(self, crossings[0].spot(), high)
  for crossing in crossings[1..] {
    (down, up) = (crossing.rounded(:floor), crossing.rounded(:ceiling))
    proof corner_reaches_point(self, crossing.spot(), down)
    proof corner_reaches_point(self, crossing.spot(), up)
    low = Point { x: min(low.x, down.x), y: min(low.y, down.y) }
    high = Point { x: max(high.x, up.x), y: max(high.y, up.y) }
  }

  Bounds { low, high }
}

// Returns the part that's on a line or to its left. The line has to meet the polygon.
pub fn Polygon.left_part(self, line: Line) -> Polygon {
  proved require @reaches_left_of(line)

  claim every spot: Spot {
    result.covers(spot) == (@covers(spot) and spot_offset(line, spot) >= 0)
  }

  claim every point: Point {
    result.holds(point) == (@holds(point) and line.offset(point) >= 0)
  }

  is_cut_off = @corners_right_of(line)
  proof some_corner_is_kept(self, line)

  var edges = List<Line>()
  for at, edge in @edges {
    invariant is_clipped_so_far(edges, @edges, line, at)
    invariant every k in 0..at { is_cut_off[k] or edges.size > 0 }

    (loses_start, loses_end) = (is_cut_off[at], is_cut_off[(at + 1) % @edges.size])
    proof clipping_an_edge(edges, @edges, line, at)
    if not (loses_start and loses_end) { edges.push(edge) }
    if loses_end and not loses_start { edges.push(line) }
  }

  proof clipping_is_exact(edges, @edges, line)
  Polygon { edges }
}

// Says, for each edge, whether its start is strictly to the right of a line.
fn Polygon.corners_right_of(self, line: Line) -> List<Bool> {
  claim result.size == @edges.size
  claim every at, is_right in result { is_right == starts_right_of(@edges, at, line) }

  crossings = @crossings()
  prove every at, crossing in crossings {
    spot_offset(line, crossing.spot()) == corner_offset(line, previous(@edges, at), @edges[at])
  } by {
    corner_offsets_agree(line, previous(@edges, at), @edges[at], crossing.spot())
  }

  crossings.map(crossing => crossing.is_right_of(line))
}

// Returns the point at which each edge starts.
fn Polygon.crossings(self) -> List<Crossing> {
  claim result.size == @edges.size
  claim every at, crossing in result {
    is_corner(crossing.spot(), previous(@edges, at), @edges[at])
  }

  claim every crossing in result { @covers(crossing.spot()) }

  proof corners_are_covered(self)
  count = @edges.size
  prove every at in 0..count { @edges[(at + count - 1) % count] == previous(@edges, at) }
  List.filled_by(count, at => Crossing.new(@edges[(at + count - 1) % count], @edges[at]))
}

pub spec fn Polygon.holds(self, point: Point) -> Bool { ring_holds(@edges, point) }

spec fn ring_holds(edges: [Line], point: Point) -> Bool {
  every edge in edges { edge.offset(point) >= 0 }
}

pub spec fn Polygon.covers(self, spot: Spot) -> Bool { ring_covers(@edges, spot) }

// Some of it is on the line or to its left.
pub spec fn Polygon.reaches_left_of(self, line: Line) -> Bool {
  opaque

  any spot: Spot { @covers(spot) and spot_offset(line, spot) >= 0 }
}

pub spec fn Polygon.meets(self, line: Line) -> Bool {
  @reaches_left_of(line) and @reaches_left_of(flipped(line))
}

// It comes to within less than one of each side of the rectangle, or goes past it.
pub spec fn Polygon.reaches_bounds(self, bounds: Bounds) -> Bool {
  every at: Int {
    (at <= bounds.low.x or @reaches_left_of(Line.vertical(at)))
      and (at >= bounds.high.x or @reaches_left_of(flipped(Line.vertical(at))))
      and (at <= bounds.low.y or @reaches_left_of(flipped(Line.horizontal(at))))
      and (at >= bounds.high.y or @reaches_left_of(Line.horizontal(at)))
  }
}

spec fn ring_covers(edges: [Line], spot: Spot) -> Bool {
  every edge in edges { spot_offset(edge, spot) >= 0 }
}

// The spot is in the smallest convex shape that holds these points, so no line separates it from
// them.
pub spec fn is_within(points: [Point], spot: Spot) -> Bool {
  every line: Line {
    if every point in points { line.offset(point) >= 0 } { spot_offset(line, spot) >= 0 }
  }
}

// It goes once around a convex shape that has some area.
pub spec fn is_convex_boundary(boundary: [Point]) -> Bool {
  opaque

  (is_convex_walk(boundary, 1) or is_convex_walk(boundary, -1))
    and leaves_each_corner_once(boundary)
    and every line: Line {
      any corner in boundary { line.offset(corner) != 0 }
    }
}

spec fn leaves_each_corner_once(boundary: [Point]) -> Bool {
  every j in 0..boundary.size {
    every i in 0..j {
      boundary[i] != boundary[j]
        or boundary[i] == following(boundary, i)
        or boundary[j] == following(boundary, j)
    }
  }
}

// No step of the walk has a corner to its right, if the way is 1, or to its left, if it's -1.
pub spec fn is_convex_walk(boundary: [Point], way: Int) -> Bool {
  every at, from in boundary {
    to = following(boundary, at)
    from == to or every corner in boundary { way * Line { from, to }.offset(corner) >= 0 }
  }
}

// The items on either side of one in a ring.
spec fn following<T: Exact>(ring: [T], at: Int) -> T {
  require 0 <= at < ring.size

  if at + 1 < ring.size { ring[at + 1] } else { ring[0] }
}

spec fn previous<T: Exact>(ring: [T], at: Int) -> T {
  require 0 <= at < ring.size

  if at > 0 { ring[at - 1] } else { ring[ring.size - 1] }
}

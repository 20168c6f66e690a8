// Why cutting a polygon keeps all that's on the line's left, and nothing else. Each new corner is
// in the old polygon and not to the line's right, and a polygon goes no further than its corners.

part of polygon

spec fn starts_right_of(edges: [Line], at: Int, line: Line) -> Bool {
  require 0 <= at < edges.size

  corner_offset(line, previous(edges, at), edges[at]) < 0
}

// The two turn left at a corner that's in the whole polygon, and not to the right of the line.
spec fn meet_inside(whole: [Line], line: Line, first: Line, second: Line) -> Bool {
  opaque

  first.turn_to(second) > 0
    and corner_offset(line, first, second) >= 0
    and every edge in whole { corner_offset(edge, first, second) >= 0 }
}

// The last edge of the part that comes before this edge of the whole.
spec fn leading_to(whole: [Line], line: Line, at: Int) -> Line {
  require 0 <= at < whole.size

  if starts_right_of(whole, at, line) { line } else { previous(whole, at) }
}

spec fn is_clipped_so_far(part: [Line], whole: [Line], line: Line, at: Int) -> Bool {
  require 0 <= at <= whole.size, whole.size > 0

  (every edge in part { edge == line or whole.has(edge) })
    and (every k in 1..part.size { meet_inside(whole, line, part[k - 1], part[k]) })
    and (part.is_empty() or meet_inside(whole, line, leading_to(whole, line, 0), part[0]))
    and (part.last() else leading_to(whole, line, 0))
      == leading_to(whole, line, if at < whole.size { at } else { 0 })
}

proof fn clipping_an_edge(part: [Line], whole: [Line], line: Line, at: Int) {
  require is_convex_ring(whole), 0 <= at < whole.size, is_clipped_so_far(part, whole, line, at)

  spec next = if at + 1 < whole.size { at + 1 } else { 0 }
  spec (loses_start, loses_end) =
    (starts_right_of(whole, at, line), starts_right_of(whole, next, line))

  claim if loses_start and loses_end { is_clipped_so_far(part, whole, line, at + 1) }
  claim if not loses_end { is_clipped_so_far(part + [whole[at]], whole, line, at + 1) }
  claim if loses_end and not loses_start {
    is_clipped_so_far(part + [whole[at]] + [line], whole, line, at + 1)
  }

  new_corners_are_inside(whole, line, at, next)
}

proof fn new_corners_are_inside(whole: [Line], line: Line, at: Int, next: Int) {
  require is_convex_ring(whole), 0 <= at < whole.size, 0 <= next < whole.size
  require previous(whole, next) == whole[at]

  spec (loses_start, loses_end) =
    (starts_right_of(whole, at, line), starts_right_of(whole, next, line))

  claim if not loses_start { meet_inside(whole, line, previous(whole, at), whole[at]) }
  claim if loses_start and not loses_end { meet_inside(whole, line, line, whole[at]) }
  claim if loses_end and not loses_start { meet_inside(whole, line, whole[at], line) }

  (before, edge, after) = (previous(whole, at), whole[at], whole[next])

  crossing_is_between(line, before, edge, after, edge)
  if loses_start and not loses_end {
    prove every other in whole { corner_offset(other, line, edge) >= 0 } by {
      crossing_is_between(line, before, edge, after, other)
    }
  }

  if loses_end and not loses_start {
    prove every other in whole { corner_offset(other, edge, line) >= 0 } by {
      crossing_is_between(line, before, edge, after, other)
    }
  }
}

proof fn clipping_is_exact(part: [Line], whole: [Line], line: Line) {
  require whole.size > 0, part.size > 0, is_clipped_so_far(part, whole, line, whole.size)

  claim is_convex_ring(part)
  claim every spot: Spot {
    ring_covers(part, spot) == (ring_covers(whole, spot) and spot_offset(line, spot) >= 0)
  }

  claim every point: Point {
    ring_holds(part, point) == (ring_holds(whole, point) and line.offset(point) >= 0)
  }

  prove every at, edge in part { meet_inside(whole, line, previous(part, at), edge) }
  prove every at, edge in part {
    previous(part, at).turn_to(edge) > 0
      and corner_offset(line, previous(part, at), edge) >= 0
      and every other in whole { corner_offset(other, previous(part, at), edge) >= 0 }
  }

  prove every edge in whole { has_corners_left_of(part, edge) }
  prove every spot: Spot {
    ring_covers(part, spot) == (ring_covers(whole, spot) and spot_offset(line, spot) >= 0)
  } by {
    if ring_covers(part, spot) {
      corners_bound_ring(part, line, spot)

      // This is why the edges that were dropped aren't missed.
      prove every edge in whole { spot_offset(edge, spot) >= 0 } by {
        corners_bound_ring(part, edge, spot)  // The part's corners are all inside that edge.
      }
    }
  }

  prove every point: Point {
    ring_holds(part, point) == (ring_holds(whole, point) and line.offset(point) >= 0)
  } by {
    holding_is_covering(part, point)
  }
}

proof fn holding_is_covering(edges: [Line], point: Point) {
  claim ring_holds(edges, point) == ring_covers(edges, spot_at(point))
}

// Why a polygon goes no further than its corners.

part of polygon

// Each edge turns left from the one before it.
spec fn is_ring(edges: [Line]) -> Bool {
  edges.size > 0 and every at, edge in edges { previous(edges, at).turn_to(edge) > 0 }
}

spec fn has_corners_left_of(edges: [Line], line: Line) -> Bool {
  every at, edge in edges { corner_offset(line, previous(edges, at), edge) >= 0 }
}

spec fn is_convex_ring(edges: [Line]) -> Bool {
  is_ring(edges) and every edge in edges { has_corners_left_of(edges, edge) }
}

proof fn corners_bound_ring(edges: [Line], line: Line, spot: Spot) {
  require is_ring(edges), has_corners_left_of(edges, line), ring_covers(edges, spot)

  claim spot_offset(line, spot) >= 0

  ring_faces_every_way(edges, line)
  prove every at, edge in edges {
    if passes(edges, at, line) { spot_offset(line, spot) >= 0 }
  } by {
    corner_is_furthest(line, previous(edges, at), edge, spot)
  }
}

// At this corner, the edges turn through the line's direction.
spec fn passes(edges: [Line], at: Int, line: Line) -> Bool {
  require 0 <= at < edges.size

  previous(edges, at).turn_to(line) >= 0 and edges[at].turn_to(line) <= 0
}

// Otherwise the edges would all stay within a half turn, and could never get back to the first.
proof fn ring_faces_every_way(edges: [Line], line: Line) {
  require is_ring(edges)

  claim any at in 0..edges.size { passes(edges, at, line) }

  if every at in 0..edges.size { not passes(edges, at, line) } {
    last = edges.size - 1
    if edges[last].turn_to(line) < 0 {
      prove every at in 0..edges.size { edges[at].turn_to(line) < 0 } by {
        if edges[at].turn_to(line) >= 0 { stays_behind(edges, line, at, last) }
      }
    }

    keeps_turning(edges, line, last)
  }
}

proof fn stays_behind(edges: [Line], line: Line, from: Int, to: Int) {
  require 0 <= from <= to < edges.size, edges[from].turn_to(line) >= 0
  require every at in 0..edges.size { not passes(edges, at, line) }
  decreases to

  claim to == from or edges[to].turn_to(line) > 0

  if to > from { stays_behind(edges, line, from, to - 1) }
}

proof fn keeps_turning(edges: [Line], line: Line, to: Int) {
  require is_ring(edges), 0 <= to < edges.size
  require (every edge in edges { edge.turn_to(line) > 0 })
    or (every edge in edges { edge.turn_to(line) < 0 })
  decreases to

  claim edges[0].turn_to(edges[to]) >= 0

  if to > 0 {
    keeps_turning(edges, line, to - 1)
    turns_add_up(edges[0], edges[to - 1], edges[to], line)
  }
}

// Left turns add up to a left turn, so long as they stay on one side of some direction.
proof fn turns_add_up(a: Line, b: Line, c: Line, line: Line) {
  spec (x, y, z) = (a.turn_to(line), b.turn_to(line), c.turn_to(line))

  require a.turn_to(b) >= 0, b.turn_to(c) >= 0
  require (x > 0 and y > 0 and z > 0) or (x < 0 and y < 0 and z < 0)

  claim a.turn_to(c) >= 0

  prove y * a.turn_to(c) == a.turn_to(b) * z + b.turn_to(c) * x
}

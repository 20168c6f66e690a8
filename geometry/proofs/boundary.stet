// Why a boundary that turns just one way, and goes back and forth just once, is convex.

part of polygon

spec fn is_chain(steps: [Line]) -> Bool {
  every at in 1..steps.size { steps[at - 1].to == steps[at].from }
}

spec fn is_loop(steps: [Line]) -> Bool {
  every at, step in steps { step.to == following(steps, at).from }
}

spec fn is_walk_around(boundary: [Point], steps: [Line]) -> Bool {
  is_loop(steps)
    and (every step in steps { boundary.has(step.from) and boundary.has(step.to) })
    and (every corner in boundary {
      steps.is_empty() or any step in steps { step.from == corner }
    })
    and every at, from in boundary {
      to = following(boundary, at)
      from == to or steps.has(Line { from, to })
    }
}

spec fn reverses_after(steps: [Line], at: Int) -> Bool {
  0 <= at < steps.size and is_rising(steps[at]) != is_rising(following(steps, at))
}

proof fn walk_is_convex(boundary: [Point], steps: [Line], way: Int) {
  require is_walk_around(boundary, steps), way == 1 or way == -1
  require every at, step in steps { way * step.turn_to(following(steps, at)) >= 0 }
  require range_list(0, steps.size).count(at => reverses_after(steps, at)) == 2

  claim every step in steps {
    every corner in boundary { way * step.offset(corner) >= 0 }
  }

  claim is_convex_walk(boundary, way)

  reversals = range_list(0, steps.size).filter(at => reverses_after(steps, at))
  prove reversals.size == 2
  (p, q) = (reversals[0], reversals[1])
  prove 0 <= p < q < steps.size
  prove every at in 0..steps.size { reverses_after(steps, at) == (at == p or at == q) } by {
    prove reverses_after(steps, at) == reversals.has(at)
  }

  prove every start, step in steps {
    every other in steps { way * step.offset(other.from) >= 0 }
  } by {
    lap_stays_on_one_side(steps, way, p, q, start)
  }

  prove every step in steps {
    every corner in boundary { way * step.offset(corner) >= 0 }
  }

  prove every at, from in boundary {
    to = following(boundary, at)
    from == to or every corner in boundary { way * Line { from, to }.offset(corner) >= 0 }
  } by {
    if from != following(boundary, at) {
      prove steps.has(Line { from, to: following(boundary, at) })
    }
  }
}

// A lap that begins and ends with the same step, and reverses after its steps p and q.
spec fn is_lap(lap: [Line], way: Int, p: Int, q: Int) -> Bool {
  0 <= p < q < lap.size - 1
    and (way == 1 or way == -1)
    and lap[0] == lap[lap.size - 1]
    and every at in 0..lap.size - 1 {
      lap[at].to == lap[at + 1].from
        and way * lap[at].turn_to(lap[at + 1]) >= 0
        and (is_rising(lap[at]) != is_rising(lap[at + 1])) == (at == p or at == q)
    }
}

proof fn lap_stays_on_one_side(steps: [Line], way: Int, p: Int, q: Int, start: Int) {
  require is_loop(steps), way == 1 or way == -1, 0 <= p < q < steps.size, 0 <= start < steps.size
  require every at, step in steps { way * step.turn_to(following(steps, at)) >= 0 }
  require every at in 0..steps.size { reverses_after(steps, at) == (at == p or at == q) }

  claim every other in steps { way * steps[start].offset(other.from) >= 0 }

  n = steps.size
  lap = steps[start..] + steps[..start + 1]
  (a, b) = (
    if p >= start { p - start } else { p - start + n },
    if q >= start { q - start } else { q - start + n },
  )

  prove every k, other in steps { way * steps[start].offset(other.from) >= 0 } by {
    at = if k >= start { k - start } else { k - start + n }
    lap_never_crosses_back(lap, way, min(a, b), max(a, b), at)
  }
}

// The lap moves away from its first step's line and then back to it, so it never gets beyond it.
proof fn lap_never_crosses_back(lap: [Line], way: Int, p: Int, q: Int, at: Int) {
  require is_lap(lap, way, p, q), 0 <= at < lap.size

  claim way * lap[0].offset(lap[at].from) >= 0

  heights = lap.map(step => way * lap[0].offset(step.from))
  prove every k in 0..lap.size - 1 { heights[k + 1] - heights[k] == way * lap[0].turn_to(lap[k]) }

  prove every k in 0..lap.size - 1 {
    every j in 0..k { heights[j + 1] >= heights[j] or heights[k + 1] <= heights[k] }
  } by {
    return_is_final(lap, way, p, q, j, k)
  }

  hill_is_above_its_ends(heights, at)
}

proof fn hill_is_above_its_ends(heights: [Int], at: Int) {
  require 0 <= at < heights.size, heights[0] == 0, heights[heights.size - 1] == 0
  require every k in 0..heights.size - 1 {
    every j in 0..k { heights[j + 1] >= heights[j] or heights[k + 1] <= heights[k] }
  }

  claim heights[at] >= 0

  if any j in 0..at { heights[j + 1] < heights[j] } {
    prove every k in at..heights.size - 1 { heights[k + 1] <= heights[k] }
  }
}

// Once a step has moved back toward the first one's line, no later step moves away from it.
proof fn return_is_final(lap: [Line], way: Int, p: Int, q: Int, j: Int, k: Int) {
  require is_lap(lap, way, p, q), 0 <= j < k < lap.size

  claim way * lap[0].turn_to(lap[j]) >= 0 or way * lap[0].turn_to(lap[k]) <= 0

  if j <= p {
    run_turns_one_way(lap, way, p, q, 0, j)
  } else {
    if k > q {
      run_turns_one_way(lap, way, p, q, k, lap.size - 1)
    } else {
      run_turns_one_way(lap, way, p, q, 0, p)
      run_turns_one_way(lap, way, p, q, p + 1, j)
      run_turns_one_way(lap, way, p, q, j, k)
      back = flipped(lap[0])
      if way * back.turn_to(lap[j]) >= 0 { turns_add_up_in_run(back, lap[j], lap[k], way) }
    }
  }
}

proof fn run_turns_one_way(lap: [Line], way: Int, p: Int, q: Int, from: Int, to: Int) {
  require is_lap(lap, way, p, q), 0 <= from <= to < lap.size
  require not (from <= p < to), not (from <= q < to)
  decreases to

  claim is_rising(lap[from]) == is_rising(lap[to]) and way * lap[from].turn_to(lap[to]) >= 0

  if to > from {
    run_turns_one_way(lap, way, p, q, from, to - 1)
    turns_add_up_in_run(lap[from], lap[to - 1], lap[to], way)
  }
}

proof fn turns_add_up_in_run(a: Line, b: Line, c: Line, way: Int) {
  require is_rising(a) == is_rising(b), is_rising(b) == is_rising(c), way == 1 or way == -1
  require way * a.turn_to(b) >= 0, way * b.turn_to(c) >= 0

  claim way * a.turn_to(c) >= 0

  (a_x, a_y, b_x, b_y) =
    (a.to.x - a.from.x, a.to.y - a.from.y, b.to.x - b.from.x, b.to.y - b.from.y)
  (c_x, c_y) = (c.to.x - c.from.x, c.to.y - c.from.y)
  if is_rising(a) {
    if way == 1 {
      slopes_are_ordered(a_x, a_y, b_x, b_y, c_x, c_y)
    } else {
      slopes_are_ordered(c_x, c_y, b_x, b_y, a_x, a_y)
    }
  } else {
    if way == 1 {
      slopes_are_ordered(-a_x, -a_y, -b_x, -b_y, -c_x, -c_y)
    } else {
      slopes_are_ordered(-c_x, -c_y, -b_x, -b_y, -a_x, -a_y)
    }
  }
}

proof fn slopes_are_ordered(a_x: Int, a_y: Int, b_x: Int, b_y: Int, c_x: Int, c_y: Int) {
  require (a_x, a_y) > (0, 0), (b_x, b_y) > (0, 0), (c_x, c_y) > (0, 0)
  require a_x * b_y >= a_y * b_x, b_x * c_y >= b_y * c_x

  claim a_x * c_y >= a_y * c_x
}

// The two lie along the same endless line.
spec fn is_along(a: Line, b: Line) -> Bool {
  opaque

  every point: Point { (a.offset(point) == 0) == (b.offset(point) == 0) }
}

// The first ends on the second's line, and doesn't start there.
spec fn runs_into(first: Line, second: Line) -> Bool {
  second.offset(first.to) == 0 and second.offset(first.from) != 0
}

// The edges are the steps before this one that end in a turn.
spec fn has_kept_turns(edges: [Line], steps: [Line], at: Int) -> Bool {
  require 0 <= at <= steps.size

  step = (if at < steps.size { steps.get(at) } else { steps.first() }) else return edges.is_empty()
  (every edge in edges { steps.has(edge) })
    and (every k in 1..edges.size { runs_into(edges[k - 1], edges[k]) })
    and is_along(steps[0], edges.first() else step)
    and (edges.is_empty() or runs_into(edges[edges.size - 1], step))
}

proof fn keeping_turns(edges: [Line], steps: [Line], at: Int) {
  require is_loop(steps), 0 <= at < steps.size, has_kept_turns(edges, steps, at)

  claim steps[at].offset(following(steps, at).to) == steps[at].turn_to(following(steps, at))
  claim has_kept_turns(
    if steps[at].offset(following(steps, at).to) == 0 { edges } else { edges + [steps[at]] },
    steps,
    at + 1,
  )

  (step, next) = (steps[at], following(steps, at))
  if step.offset(next.to) == 0 { straight_on(step, next) }
}

proof fn straight_on(step: Line, next: Line) {
  require step.to == next.from, step.offset(next.to) == 0

  claim is_along(step, next)

  prove every point: Point { (step.offset(point) == 0) == (next.offset(point) == 0) } by {
    parallel_steps_agree(
      step.to.x - step.from.x,
      step.to.y - step.from.y,
      next.to.x - next.from.x,
      next.to.y - next.from.y,
      point.x - step.to.x,
      point.y - step.to.y,
    )
  }
}

proof fn parallel_steps_agree(a_x: Int, a_y: Int, b_x: Int, b_y: Int, x: Int, y: Int) {
  require a_x != 0 or a_y != 0, b_x != 0 or b_y != 0, a_x * b_y == a_y * b_x

  claim (a_x * y == a_y * x) == (b_x * y == b_y * x)
}

spec fn is_hull(ring: [Line], points: [Point]) -> Bool {
  every spot: Spot { ring_covers(ring, spot) == is_within(points, spot) }
}

// The two turn left at one of the boundary's points.
spec fn meet_on(boundary: [Point], first: Line, second: Line) -> Bool {
  opaque

  first.turn_to(second) > 0
    and any point in boundary { first.offset(point) == 0 and second.offset(point) == 0 }
}

// It has the same edges, in the order and the direction that make them turn left.
spec fn is_made_counterclockwise(ring: [Line], edges: [Line], way: Int) -> Bool {
  ring.size == edges.size and every at, edge in ring {
    edge == if way == 1 { edges[at] } else { flipped(edges[edges.size - 1 - at]) }
  }
}

spec fn flipped(line: Line) -> Line { Line { from: line.to, to: line.from } }

proof fn turns_make_hull(boundary: [Point], steps: [Line], edges: [Line], way: Int, ring: [Line]) {
  require is_walk_around(boundary, steps), has_kept_turns(edges, steps, steps.size)
  require edges.size > 0, way == 1 or way == -1, is_made_counterclockwise(ring, edges, way)
  require every step in steps {
    every corner in boundary { way * step.offset(corner) >= 0 }
  }

  claim is_convex_ring(ring) and is_hull(ring, boundary)

  edges_meet_on(boundary, edges, way, ring)
  edges_face_inward(boundary, edges, way, ring)
  ring_through_points_is_hull(ring, boundary)
}

proof fn edges_meet_on(boundary: [Point], edges: [Line], way: Int, ring: [Line]) {
  require way == 1 or way == -1, is_made_counterclockwise(ring, edges, way)
  require every at, edge in edges { runs_into(previous(edges, at), edge) }
  require every edge in edges { boundary.has(edge.from) and boundary.has(edge.to) }
  require every edge in edges {
    every corner in boundary { way * edge.offset(corner) >= 0 }
  }

  claim every at, edge in ring { meet_on(boundary, previous(ring, at), edge) } by {
    k = if way == 1 or at == 0 { at } else { edges.size - at }
    (first, second) = (previous(edges, k), edges[k])
    turn_makes_corner(boundary, first, second, way)
  }
}

proof fn edges_face_inward(boundary: [Point], edges: [Line], way: Int, ring: [Line]) {
  require way == 1 or way == -1, is_made_counterclockwise(ring, edges, way)
  require every edge in edges {
    every corner in boundary { way * edge.offset(corner) >= 0 }
  }

  claim every at, edge in ring {
    every point in boundary { edge.offset(point) >= 0 }
  } by {
    if way == 1 { prove edge == edges[at] }
  }
}

proof fn turn_makes_corner(boundary: [Point], first: Line, second: Line, way: Int) {
  require runs_into(first, second), boundary.has(first.to), way * second.offset(first.from) >= 0

  claim if way == 1 { meet_on(boundary, first, second) }
  claim if way == -1 { meet_on(boundary, flipped(second), flipped(first)) }
}

proof fn ring_through_points_is_hull(ring: [Line], points: [Point]) {
  require ring.size > 0, every at, edge in ring { meet_on(points, previous(ring, at), edge) }
  require every edge in ring {
    every point in points { edge.offset(point) >= 0 }
  }

  claim is_convex_ring(ring) and is_hull(ring, points)

  prove every line: Line {
    if every point in points { line.offset(point) >= 0 } { has_corners_left_of(ring, line) }
  } by {
    prove every at, edge in ring { corner_offset(line, previous(ring, at), edge) >= 0 } by {
      if points.first_where(
        point => previous(ring, at).offset(point) == 0 and edge.offset(point) == 0
      ) is some(point) {
        corner_at_point(line, previous(ring, at), edge, point)
      }
    }
  }

  prove every line: Line {
    every spot: Spot {
      if (every point in points { line.offset(point) >= 0 }) and ring_covers(ring, spot) {
        spot_offset(line, spot) >= 0
      }
    }
  } by {
    corners_bound_ring(ring, line, spot)
  }
}

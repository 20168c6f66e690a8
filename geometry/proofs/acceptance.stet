// Why no convex boundary is refused. It can only reverse at its first and last corners in order of
// x and y, and it passes each of those once.

part of polygon

spec fn is_step_of(boundary: [Point], step: Line) -> Bool {
  any at in 0..boundary.size {
    step.from == boundary[at] and step.to == following(boundary, at)
  }
}

spec fn have_distinct_starts(steps: [Line]) -> Bool {
  every j in 0..steps.size {
    every i in 0..j { steps[i].from != steps[j].from }
  }
}

spec fn place(point: Point) -> (Int, Int) { (point.x, point.y) }

proof fn convex_walk_passes(boundary: [Point], steps: [Line]) {
  require is_convex_boundary(boundary), is_walk_around(boundary, steps)
  require every step in steps { is_step_of(boundary, step) }
  require if steps.is_empty() {
    every corner in boundary { corner == boundary[0] }
  }

  require if leaves_each_corner_once(boundary) { have_distinct_starts(steps) }

  claim (every at, step in steps { step.turn_to(following(steps, at)) >= 0 })
    or (every at, step in steps { step.turn_to(following(steps, at)) <= 0 })
  claim any at in 0..steps.size { steps[at].turn_to(following(steps, at)) != 0 }
  claim range_list(0, steps.size).count(at => reverses_after(steps, at)) == 2

  unfold is_convex_boundary(boundary)
  way = if is_convex_walk(boundary, 1) { 1 } else { -1 }
  upright = Line.vertical(boundary.first()?.x else 0)
  prove any corner in boundary { upright.offset(corner) != 0 }
  prove steps.size > 0
  prove every step in steps {
    every corner in boundary { way * step.offset(corner) >= 0 }
  } by {
    if range_list(0, boundary.size)
          .first_where(at => step.from == boundary[at] and step.to == following(boundary, at))
        is some(at) {
      prove step == Line { from: boundary[at], to: following(boundary, at) }
    }
  }

  prove every at, step in steps { way * step.turn_to(following(steps, at)) >= 0 } by {
    next = following(steps, at)
    prove boundary.has(next.to) and step.to == next.from
    prove step.turn_to(next) == step.offset(next.to)
  }

  reverses_twice(boundary, steps, way)
}

proof fn reverses_twice(boundary: [Point], steps: [Line], way: Int) {
  require is_loop(steps), have_distinct_starts(steps), steps.size > 0, way == 1 or way == -1
  require every step in steps { boundary.has(step.from) and boundary.has(step.to) }
  require every step in steps {
    every corner in boundary { way * step.offset(corner) >= 0 }
  }

  require every line: Line {
    any corner in boundary { line.offset(corner) != 0 }
  }

  claim any at in 0..steps.size { steps[at].turn_to(following(steps, at)) != 0 }
  claim range_list(0, steps.size).count(at => reverses_after(steps, at)) == 2

  (first, last) = (furthest(steps, -1, steps.size), furthest(steps, 1, steps.size))
  loop_reverses_at_furthest(steps, 1)
  loop_reverses_at_furthest(steps, -1)
  prove every at in 0..steps.size {
    if reverses_after(steps, at) {
      steps[at].turn_to(following(steps, at)) != 0 and (at == first or at == last)
    }
  } by {
    end = if is_rising(steps[at]) { last } else { first }
    reversal_is_furthest(boundary, steps[at], following(steps, at), way, steps[end].to)
  }

  two_places(steps.size, first, last)
}

proof fn two_places(size: Int, a: Int, b: Int) {
  require 0 <= size, 0 <= a, 0 <= b, a != b
  decreases size

  claim range_list(0, size).count(at => at == a or at == b) == Int(a < size) + Int(b < size)

  if size > 0 { two_places(size - 1, a, b) }
}

// Which of the first few steps ends furthest on in order of x and y, or furthest back if the sign
// is -1.
spec fn furthest(steps: [Line], sign: Int, count: Int) -> Int {
  require 1 <= count <= steps.size
  decreases count

  claim 0 <= result < count
  claim every at in 0..count { not is_beyond(steps[at].to, steps[result].to, sign) }

  if count == 1 { return 0 }
  best = furthest(steps, sign, count - 1)
  if is_beyond(steps[count - 1].to, steps[best].to, sign) { count - 1 } else { best }
}

spec fn is_beyond(a: Point, b: Point, sign: Int) -> Bool {
  if sign > 0 { place(a) > place(b) } else { place(a) < place(b) }
}

proof fn loop_reverses_at_furthest(steps: [Line], sign: Int) {
  require is_loop(steps), steps.size > 0

  spec at = furthest(steps, sign, steps.size)

  claim is_rising(steps[at]) == (sign > 0) and is_rising(following(steps, at)) != (sign > 0)
}

// All the corners lie in the angle between the two steps, which opens away from where they head.
proof fn reversal_is_furthest(boundary: [Point], step: Line, next: Line, way: Int, point: Point) {
  require step.to == next.from, is_rising(step) != is_rising(next), way == 1 or way == -1
  require boundary.has(point), boundary.has(next.to)
  require every corner in boundary {
    way * step.offset(corner) >= 0 and way * next.offset(corner) >= 0
  }

  require any corner in boundary { step.offset(corner) != 0 }

  claim step.turn_to(next) != 0
  claim not is_beyond(point, step.to, if is_rising(step) { 1 } else { -1 })

  (a_x, a_y) = (step.to.x - step.from.x, step.to.y - step.from.y)
  (b_x, b_y) = (next.to.x - next.from.x, next.to.y - next.from.y)
  prove every corner in boundary { step.turn_to(next) != 0 or step.offset(corner) == 0 } by {
    if step.turn_to(next) == 0 {
      u_turn_is_flat(a_x, a_y, b_x, b_y, way * step.offset(corner), way * next.offset(corner))
    }
  }

  (x, y, turn) = (point.x - step.to.x, point.y - step.to.y, way * step.turn_to(next))
  (p, q) = (way * step.offset(point), way * next.offset(point))
  if is_rising(step) {
    mix_is_rising(turn, -x, -y, p, -b_x, -b_y, q, a_x, a_y)
  } else {
    mix_is_rising(turn, x, y, p, b_x, b_y, q, -a_x, -a_y)
  }
}

proof fn u_turn_is_flat(a_x: Int, a_y: Int, b_x: Int, b_y: Int, p: Int, q: Int) {
  require ((a_x, a_y) > (0, 0) and (b_x, b_y) < (0, 0))
    or ((a_x, a_y) < (0, 0) and (b_x, b_y) > (0, 0))
  require p >= 0, q >= 0, b_x * p == a_x * q, b_y * p == a_y * q

  claim p == 0
}

proof fn mix_is_rising(
  scale: Int,
  x: Int,
  y: Int,
  p: Int,
  a_x: Int,
  a_y: Int,
  q: Int,
  b_x: Int,
  b_y: Int,
) {
  require scale > 0, p >= 0, q >= 0, (a_x, a_y) > (0, 0), (b_x, b_y) > (0, 0)
  require scale * x == p * a_x + q * b_x, scale * y == p * a_y + q * b_y

  claim (x, y) >= (0, 0)
}

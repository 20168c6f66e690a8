// Finds a line that's fair to two crews, or shows that there isn't one.
//
// Face in some direction, and sweep a line from left to right. The left crew needs the first few
// points of each kind, which make its share rounded down, and can't take any beyond its share
// rounded up. So the sweep comes to a fair place, unless the last point that's needed of one kind
// is to the right of the first that's one too many of the other.
//
// If that happens when facing north, there's a fair line just if those two points pass each other
// as the direction turns, and it goes through both. Each is the "median" of its kind at some rank,
// so the search for a halving line can find it, given a wedge that they pass in. But no half turn
// has to swap them, so finding that wedge may mean looking in every direction. The first kind is
// called red there, whichever it is.

part of search

// Returns a fair line through one of the points.
pub fn fair_line(crews: Crews, red: [Point], blue: [Point]) -> Line? {
  proved require red.size + blue.size > 0

  claim match result {
    some(line) => crews.accept(line, red, blue)
      and any point in red + blue { line.offset(point) == 0 }
    none => every line: Line { not crews.accept(line, red, blue) }
  }

  if clash(crews, red, blue) is some((needed, spare)) {
    found = find_passing_line(needed, spare)
    proof passing_settles_clash(crews, needed, spare, found)
    return found
  }

  if clash(crews, blue, red) is some((needed, spare)) {
    found = find_passing_line(needed, spare)
    proof passing_settles_clash(crews, needed, spare, found)  // The kinds have changed places.
    return found
  }

  total = red.size + blue.size
  both = Candidates { points: red + blue, rank: total - crews.share(total).most }
  last = both.median(Line.vertical(0))
  proof no_clash_is_fair(crews, red, blue, both, last)
  Line.vertical(last.x)
}

// Returns the last point of one kind that the left crew needs, and the first of the other kind that
// it can't take, if they're in the wrong order when facing north.
fn clash(crews: Crews, one: [Point], other: [Point]) -> (Candidates, Candidates)? {
  claim match result {
    some((needed, spare)) => needed.points == one
      and spare.points == other
      and are_limits(crews, needed, spare)
      and is_right_of(needed, spare, Line.vertical(0))
    none => has_no_clash(crews, one, other)
  }

  (least, most) = (crews.share(one.size).least, crews.share(other.size).most)
  if least == 0 or most == other.size { return none }

  needed = Candidates { points: one, rank: one.size - least }
  spare = Candidates { points: other, rank: other.size - most - 1 }
  if is_red_on_right(needed, spare, Line.vertical(0)) { return (needed, spare) }

  proof limits_are_in_order(crews, needed, spare)
  none
}

// Returns a line through both medians, unless red's is on the right in every direction.
fn find_passing_line(red: Candidates, blue: Candidates) -> Line? {
  proved require is_right_of(red, blue, Line.vertical(0))

  claim match result {
    some(line) => red.has_median_on(line) and blue.has_median_on(line)
    none => every direction: Line { is_right_of(red, blue, direction) }
  }

  (north, east) = (Line.vertical(0), Line.horizontal(0))
  (south, west) = (north.reversed(), east.reversed())
  quarters = [
    Wedge { start: north, end: west },
    Wedge { start: west, end: south },
    Wedge { start: south, end: east },
    Wedge { start: east, end: north },
  ]

  // Scattered points nearly always pass between two points of the compass.
  for quarter in quarters[..3] {
    if not is_red_on_right(red, blue, quarter.end) { return passing_line(quarter, red, blue) }
  }

  var rng = pivot_source(red.points, blue.points)
  for at, quarter in quarters {
    invariant every done in quarters[..at] { done.has_no_passing(red, blue) }

    if find_passing(quarter, red, blue, edit rng, proof_only(red.points + blue.points))
        is some(wedge) {
      return passing_line(wedge, red, blue)
    }
  }

  none
}

// Returns a part of the wedge that the medians pass in, though red's is on the right at both ends.
fn find_passing(
  wedge: Wedge,
  take red: Candidates,
  take blue: Candidates,
  edit rng: Rng,
  all_points: ProofOnly<List<Point>>,
) -> Wedge? {
  spec points = all_points

  proved require is_right_of(red, blue, wedge.start) and is_right_of(red, blue, wedge.end)
  proved require every point in red.points + blue.points { points.has(point) }
  decreases wedge.swap_count(points)

  claim match result {
    some(part) =>
      wedge.has(part.start) and wedge.has(part.end) and part.has_passing(old red, old blue)
    none => wedge.has_no_passing(old red, old blue)
  }

  claim terminates

  middle = try thin_until_split(wedge, edit red, edit blue, edit rng)
  proof narrowing(wedge, middle)
  proof parts_have_fewer_swaps(wedge, middle, points)
  (first, second) = (Wedge { ..wedge, end: middle }, Wedge { ..wedge, start: middle })
  if not is_red_on_right(red, blue, middle) { return first }

  // allow(deep-input): the splits are random, so the depth grows as the logarithm of the points.
  find_passing(first, copy red, copy blue, edit rng, all_points)
    else find_passing(second, red, blue, edit rng, all_points)
}

// Drops candidates while that's going well, and then returns a direction to split the wedge at.
// Returns none if red's median turns out to stay on the right throughout.
fn thin_until_split(
  wedge: Wedge,
  edit red: Candidates,
  edit blue: Candidates,
  edit rng: Rng,
) -> Line? {
  spec all_points = old red.points + old blue.points

  proved require is_right_of(red, blue, wedge.start) and is_right_of(red, blue, wedge.end)

  claim red.stands_for(old red, wedge) and blue.stands_for(old blue, wedge)
  claim every point in red.points + blue.points { all_points.has(point) }
  claim match result {
    some(middle) => wedge.swaps(middle.from, middle.to)
      and all_points.has(middle.from)
      and all_points.has(middle.to)
    none => wedge.has_no_passing(red, blue)
  }

  // Both parts of a split have to be searched, so it's put off until several rounds in a row have
  // dropped very few. One such round is often just an unlucky pivot.
  var poor_rounds = 0
  while red.points.size > 1 or blue.points.size > 1 {
    invariant red.stands_for(old red, wedge) and blue.stands_for(old blue, wedge)
    invariant every point in red.points + blue.points { all_points.has(point) }
    invariant 0 <= poor_rounds < 4
    decreases (red.points.size + blue.points.size, 4 - poor_rounds)

    edit larger = if red.points.size >= blue.points.size { red } else { blue }
    size = larger.points.size
    middle = larger.thin_out(wedge, edit rng) else continue
    poor_rounds = if size - larger.points.size > size / 8 { 0 } else { poor_rounds + 1 }
    if poor_rounds == 4 {
      if not wedge.keeps_apart(red.points, blue.points) { return middle }

      proof apart_never_pass(wedge, red, blue)
      return none
    }
  }

  proof last_two_never_pass(wedge, red, blue)
  none
}

// Throughout the wedge, every red point is strictly to the right of every blue one.
fn Wedge.keeps_apart(self, red: [Point], blue: [Point]) -> Bool {
  require red.size > 0

  claim if result {
    is_all_right_of(red, blue, @start) and is_all_right_of(red, blue, @end)
  }

  are_apart(red, blue, @start) and are_apart(red, blue, @end)
}

fn are_apart(red: [Point], blue: [Point], direction: Line) -> Bool {
  require red.size > 0

  claim if result { is_all_right_of(red, blue, direction) }

  prove every a: Point {
    every b: Point {
      direction.drift(a, b) == level(direction, b) - level(direction, a)
    }
  }

  var leftmost = red[0]
  for at, point in red {
    invariant every each in red[..at] { level(direction, each) <= level(direction, leftmost) }

    if direction.side_of_step(leftmost, point) == :left { leftmost = point }
  }

  blue.all(point => direction.side_of_step(leftmost, point) == :left)
}

// Finds a line that's fair to two crews, or shows that there isn't one.
//
// Face in some direction, and sweep a line from left to right. The left crew needs the first few
// points of each kind, which make its share rounded down, and can't take any beyond its share
// rounded up. So the sweep comes to a fair place, unless the last point that's needed of one kind
// is to the right of the first that's one too many of the other.
//
// If that happens when facing north, there's a fair line just if those two points pass each other
// as the direction turns, and it goes through both. Each is the "median" of its kind at some rank,
// so the search for a halving line can find it, given a wedge that they pass in. But no half turn
// has to swap them, so finding that wedge may mean looking in every direction. The two kinds are
// called `needed` and `spare` here, after those two points, and each of red and blue is tried in
// each role.
//
// Ruling a wedge out doesn't take the medians themselves, but only a point that stays between them.
// So each pivot is compared with both kinds, and a wedge is only split while the points that cross
// its pivots are enough to close the gap.

part of search

// A round of thinning is poor if it drops no more than one candidate in this many.
const poor_round_ratio = 8

// Both parts of a split have to be searched, and one poor round is often just an unlucky pivot. So
// it takes this many in a row to split a wedge.
const poor_rounds_to_split = 4

// A choice among the two sides of a pivot.
type Sides { right: Bool, left: Bool }

// Returns a fair line through one of the points.
pub fn fair_line(crews: Crews, red: [Point], blue: [Point]) -> Line? {
  proved require red.size + blue.size > 0

  claim match result {
    some(line) => crews.is_fair_line(line, red, blue)
      and any point in red + blue { line.offset(point) == 0 }
    none => every line: Line { not crews.is_fair_line(line, red, blue) }
  }

  if clash(crews, crews, red, blue) is some((needed, spare)) {
    found = find_passing_line(needed, spare)
    proof passing_settles_clash(crews, needed, spare, found)
    return found
  }

  if clash(crews, crews, blue, red) is some((needed, spare)) {
    found = find_passing_line(needed, spare)
    proof passing_settles_clash(crews, needed, spare, found)  // The kinds have changed places.
    return found
  }

  total = red.size + blue.size
  both = Candidates { points: red + blue, rank: total - crews.share(total).most }
  last = both.median(Line.vertical(0))
  proof no_clash_is_fair(crews, red, blue, both, last)
  Line.vertical(last.x)
}

// Returns the last point of one kind that the smallest left crew needs, and the first of the other
// kind that the largest can't take, if they're in the wrong order when facing north. For a single
// split, the smallest and the largest are the same.
fn clash(
  smallest: Crews,
  largest: Crews,
  needed_points: [Point],
  spare_points: [Point],
) -> (Candidates, Candidates)? {
  claim match result {
    some((needed, spare)) => needed.points == needed_points
      and spare.points == spare_points
      and are_limits(smallest, largest, needed, spare)
      and is_right_of(needed, spare, Line.vertical(0))
    none => has_no_clash(smallest, largest, needed_points, spare_points)
  }

  (least, most) = (smallest.share(needed_points.size).least, largest.share(spare_points.size).most)
  if least == 0 or most == spare_points.size { return none }

  needed = Candidates { points: needed_points, rank: needed_points.size - least }
  spare = Candidates { points: spare_points, rank: spare_points.size - most - 1 }
  if needed.lies_right_of(spare, Line.vertical(0)) { return (needed, spare) }

  proof limits_are_in_order(smallest, largest, needed, spare)
  none
}

// Returns true if one search shows that no line is fair to these splits of a team, or to any
// between them. If it doesn't, there may still be none.
pub fn rules_out(smallest: Crews, largest: Crews, red: [Point], blue: [Point]) -> Bool {
  claim if result {
    every crews: Crews {
      every line: Line {
        not (crews.are_between(smallest, largest) and crews.is_fair_line(line, red, blue))
      }
    }
  }

  always_clash(smallest, largest, red, blue) or always_clash(smallest, largest, blue, red)
}

// In every direction, even the smallest left crew needs a point that's beyond the largest's reach.
fn always_clash(
  smallest: Crews,
  largest: Crews,
  needed_points: [Point],
  spare_points: [Point],
) -> Bool {
  claim if result {
    every crews: Crews {
      every line: Line {
        not (crews.are_between(smallest, largest)
          and crews.can_share(line, needed_points)
          and crews.can_share(line, spare_points))
      }
    }
  }

  (needed, spare) = clash(smallest, largest, needed_points, spare_points) else return false
  if find_passing_line(needed, spare) is not none { return false }

  prove every crews: Crews {
    every line: Line {
      not (crews.are_between(smallest, largest)
        and crews.can_share(line, needed_points)
        and crews.can_share(line, spare_points))
    }
  } by {
    shares_grow_with_crews(smallest, crews, needed_points.size)
    shares_grow_with_crews(crews, largest, spare_points.size)  // The same from above.
    sides_place_median(needed, line, line)
    sides_place_median(spare, line, line)
  }

  true
}

// Returns a line through both medians, unless the needed one is on the right in every direction.
fn find_passing_line(needed: Candidates, spare: Candidates) -> Line? {
  proved require is_right_of(needed, spare, Line.vertical(0))

  claim match result {
    some(line) => needed.has_median_on(line) and spare.has_median_on(line)
    none => every direction: Line { is_right_of(needed, spare, direction) }
  }

  (north, east) = (Line.vertical(0), Line.horizontal(0))
  (south, west) = (north.reversed(), east.reversed())
  quarters = [
    Wedge { start: north, end: west },
    Wedge { start: west, end: south },
    Wedge { start: south, end: east },
    Wedge { start: east, end: north },
  ]

  // Scattered points nearly always pass between two points of the compass.
  for quarter in quarters[..3] {
    if not needed.lies_right_of(spare, quarter.end) { return passing_line(quarter, needed, spare) }
  }

  var rng = pivot_source(needed.points, spare.points)
  for at, quarter in quarters {
    invariant every done in quarters[..at] { done.has_no_passing(needed, spare) }

    if find_passing(quarter, needed, spare, edit rng, proof_only(needed.points + spare.points))
        is some(wedge) {
      return passing_line(wedge, needed, spare)
    }
  }

  none
}

// Returns a part of the wedge that the medians pass in, though the needed one is on the right at
// both ends.
fn find_passing(
  wedge: Wedge,
  take needed: Candidates,
  take spare: Candidates,
  edit rng: Rng,
  all_points: ProofOnly<List<Point>>,
) -> Wedge? {
  spec points = all_points

  proved require is_right_of(needed, spare, wedge.start) and is_right_of(needed, spare, wedge.end)
  proved require every point in needed.points + spare.points { points.has(point) }
  decreases wedge.swap_count(points)

  claim match result {
    some(part) =>
      wedge.has(part.start) and wedge.has(part.end) and part.has_passing(old needed, old spare)
    none => wedge.has_no_passing(old needed, old spare)
  }

  claim terminates

  middle = try thin_until_split(wedge, edit needed, edit spare, edit rng)
  proof narrowing(wedge, middle)
  proof parts_have_fewer_swaps(wedge, middle, points)
  (first, second) = (Wedge { ..wedge, end: middle }, Wedge { ..wedge, start: middle })
  if not needed.lies_right_of(spare, middle) { return first }

  // allow(deep-input): the splits are random, so the depth grows as the logarithm of the points.
  find_passing(first, copy needed, copy spare, edit rng, all_points)
    else find_passing(second, needed, spare, edit rng, all_points)
}

// Drops candidates while that's going well, and then returns a direction to split the wedge at.
// Returns none if the needed median turns out to stay on the right throughout.
fn thin_until_split(
  wedge: Wedge,
  edit needed: Candidates,
  edit spare: Candidates,
  edit rng: Rng,
) -> Line? {
  spec all_points = old needed.points + old spare.points

  proved require is_right_of(needed, spare, wedge.start) and is_right_of(needed, spare, wedge.end)

  claim wedge.has_same_passings(needed, spare, old needed, old spare)
  claim every point in needed.points + spare.points { all_points.has(point) }
  claim match result {
    some(middle) => wedge.swaps(middle.from, middle.to)
      and all_points.has(middle.from)
      and all_points.has(middle.to)
    none => wedge.has_no_passing(needed, spare)
  }

  // The kinds take turns to give the pivot, since even a few points can settle the whole wedge.
  var is_needed_next = needed.points.size <= spare.points.size
  var poor_rounds = 0
  loop {
    invariant wedge.has_same_passings(needed, spare, old needed, old spare)
    invariant every point in needed.points + spare.points { all_points.has(point) }
    invariant 0 <= poor_rounds < poor_rounds_to_split
    decreases (needed.points.size + spare.points.size, poor_rounds_to_split - poor_rounds)

    size = needed.points.size + spare.points.size
    pivot = if is_needed_next { needed.draw(edit rng) } else { spare.draw(edit rng) }
    is_needed_next = not is_needed_next
    (needed_groups, spare_groups) = (needed.grouped(wedge, pivot), spare.grouped(wedge, pivot))
    if keeps_apart(needed_groups, spare_groups) {
      proof apart_never_pass(needed, spare, needed_groups, spare_groups)
      return none
    }

    crossing = if needed_groups.crossing.size >= spare_groups.crossing.size {
      needed_groups.draw_crossing(edit rng)
    } else {
      spare_groups.draw_crossing(edit rng)
    }

    dropped = drop_sides(edit needed, edit spare, needed_groups, spare_groups)

    // A split is put off until the rounds have stopped helping, or both sides have gone.
    middle = crossing else continue
    is_poor = size - needed.points.size - spare.points.size <= size / poor_round_ratio
    poor_rounds = if is_poor { poor_rounds + 1 } else { 0 }
    if poor_rounds == poor_rounds_to_split or (dropped.right and dropped.left) { return middle }
  }
}

// The medians can't pass on a side of the pivot that one of them never goes to, so the candidates
// of both kinds on that side are dropped.
fn drop_sides(
  edit needed: Candidates,
  edit spare: Candidates,
  needed_groups: Groups,
  spare_groups: Groups,
) -> Sides {
  spec wedge = needed_groups.wedge

  proved require is_right_of(needed, spare, wedge.start) and is_right_of(needed, spare, wedge.end)
  proved require needed_groups.divide(needed)
    and spare_groups.divide(spare)
    and needed_groups.share_pivot(spare_groups)
  proved require not keeps_apart(needed_groups, spare_groups)

  claim wedge.has_same_passings(needed, spare, old needed, old spare)
  claim every point in needed.points + spare.points {
    (old needed.points + old spare.points).has(point)
  }

  claim needed.points.size + spare.points.size <= old needed.points.size + old spare.points.size
  claim if needed_groups.crossing.size + spare_groups.crossing.size == 0
      and needed_groups.repeats.size + spare_groups.repeats.size > 0 {
    needed.points.size + spare.points.size < old needed.points.size + old spare.points.size
  }

  sides = Sides {
    right: needed_groups.is_never_right() or spare_groups.is_never_right(),
    left: needed_groups.is_never_left() or spare_groups.is_never_left(),
  }

  spec (all_needed, all_spare) = (needed, spare)
  proof groups_are_in_order(needed, spare, needed_groups, spare_groups)
  if sides.right or sides.left {
    needed.drop(needed_groups, sides)
    spare.drop(spare_groups, sides)
    proof retreat_keeps_passings(
      all_needed, all_spare, needed, spare, needed_groups, spare_groups, sides,
    )
  }

  sides
}

// Inside the wedge, the pivot is always between the medians, and at most one is ever level with it.
fn keeps_apart(needed_groups: Groups, spare_groups: Groups) -> Bool {
  (needed_groups.is_always_right() and spare_groups.is_never_right())
    or (needed_groups.is_never_left() and spare_groups.is_always_left())
}

// Drops the points on these sides of the pivot. It also drops the repeats of the pivot that the
// median can't reach, or both parts of every split would have to carry them all.
fn Candidates.drop(edit self, groups: Groups, sides: Sides) {
  proved require groups.divide(self) and groups.can_drop(sides)

  claim @retreats_from(old self, groups, sides)
  claim every point in @points { (old @points).has(point) }
  claim @points.size <= old @points.size
  claim if groups.repeats.size > 0 and (groups.is_always_right() or groups.is_always_left()) {
    @points.size < old @points.size
  }

  spec before = self
  if groups.is_always_level() {
    self = Candidates { points: [groups.repeats[0]], rank: 0 }
    proof dropping_keeps_median(before, self, groups)
    return
  }

  // Among the repeats, the median's place is its rank less the points on their right, which include
  // anything from all to none of the crossing ones.
  Groups { right, repeats, left, crossing, .. } = groups
  first = (@rank - right.size - crossing.size).clamp(0, repeats.size)
  end = (@rank - right.size + 1).clamp(0, repeats.size)
  kept_right = if sides.right { right[..0] } else { right[..] }
  kept_left = if sides.left { left[..0] } else { left[..] }
  self = Candidates {
    points: crossing + kept_right + repeats[first..end] + kept_left,
    rank: @rank - first - (right.size - kept_right.size),
  }

  proof dropping_only_retreats(before, self, groups, sides)
}

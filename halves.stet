// Finds one straight line that halves two sets of points at once, and repeats the cut to make
// convex regions that are balanced in both kinds. The two kinds are called red and blue. A cut may
// also share them between two crews of unequal sizes, which serves counts that halving can't reach.
//
// This file has the calls that make regions and cut them. Those that say whose an address is are in
// addresses.stet, and the terms that the claims use are in terms/.

pub module

part splits, addresses
part terms/trees, terms/fairness, terms/shapes, terms/addresses, terms/old_names
part proofs/tree

import ./cutting/choice { choose_fair_line, choose_line }
import ./cutting/crews {
  Counts, Crews, Workers, equal_crews_halve, fair_counts_need_a_fair_line, most_workers,
  shares_are_rounded,
}
import ./cutting/members {
  copy_points, enroll, has_member_at, is_in_order, is_roll_of, points_of, share_out,
  splits_ties_in_order,
}
import ./cutting/search
import ./geometry/crossing
import ./geometry/fan { Fan }
import ./geometry/fraction
import ./geometry/line as lines
import ./geometry/polygon { Polygon, is_within }
import ./geometry/spot { spot_at, spot_offset }

pub type Point = lines.Point
pub type Line = lines.Line
pub type Side = lines.Side
pub type Corner = crossing.Corner
pub type Fraction = fraction.Fraction
pub type Kind = members.Kind
pub type Member = members.Member
pub type BadBoundary = polygon.BadBoundary
pub type Spot = spot.Spot  // This one is only for claims.

// A convex region, and the points that belong to it, in order of x, then y, then index.
pub type Region { shape: Polygon, pub readonly red: List<Member>, pub readonly blue: List<Member> }
  claim every member in @red { @shape.holds(member.point) }
  claim every member in @blue { @shape.holds(member.point) }
  claim is_in_order(@red) and is_in_order(@blue)

// A line, and the parts of a region that are on its left and its right.
pub data Cut { line: Line, left: Region, right: Region }

// A region that's left whole, or a line with a tree for its left side and one for its right.
pub type Tree = leaf(Region) | fork(Line, Tree, Tree)

// The point at this index, in the list of this kind, is outside the boundary.
pub data Outside { kind: Kind, index: Size }

Outside is Shown {
  fn text(self) -> Text { "{@kind.name} point {@index} is outside the boundary" }
}

// A count of workers, in one crew or in all, is below 1 or above 1,048,576.
pub data BadRegionCount { count: Int }

BadRegionCount is Shown {
  fn text(self) -> Text {
    "can't divide among {@count} workers, since a count has to be from 1 to {most_workers}"
  }
}

// No straight line gives crews of these sizes their shares of both kinds.
pub data NoFairLine { left_crew: Int, right_crew: Int }

NoFairLine is Shown {
  fn text(self) -> Text {
    "no straight line is fair to crews of {@left_crew} and {@right_crew}"
  }
}

// The count is allowed, but each way of splitting it into two crews came to a dead end.
pub data NoEvenDivision { count: Int }

NoEvenDivision is Shown {
  fn text(self) -> Text {
    "no even division by straight cuts was found for {@count} workers"
  }
}

// Returns a line that leaves at most half of each set strictly on either side. There always is one.
pub fn halving_line(red: [Point], blue: [Point]) -> Line {
  claim result.halves(red) and result.halves(blue)
  claim terminates
  claim never panics

  search.halving_line(red, blue)
}

// Returns the whole of a convex boundary, with every point as a member. The boundary's corners may
// go either way around, and the points may be on its border.
pub fn Region.new(red: [Point], blue: [Point], boundary: [Point]) -> Region
    fails BadBoundary | Outside {
  claim if succeeds {
    is_roll_of(red, result.red) and is_roll_of(blue, result.blue)
  }

  claim if succeeds {
    every spot: Spot { result.covers(spot) == is_within(boundary, spot) }
  }

  claim if succeeds {
    polygon.is_convex_walk(boundary, 1) or polygon.is_convex_walk(boundary, -1)
  }

  // It accepts any convex boundary, and then refuses just the first point outside, red before blue.
  claim if polygon.is_convex_boundary(boundary) { never fails BadBoundary(_) }
  claim if not fails BadBoundary(_) {
    match first_outside(boundary, red, blue) {
      some(outside) => fails Outside(named) and named == outside
      none => succeeds
    }
  }

  claim terminates
  claim never panics

  shape = Polygon.new(boundary)
  if find_outside(red, boundary, shape) is some(index) { fail Outside { kind: :red, index } }
  if find_outside(blue, boundary, shape) is some(index) { fail Outside { kind: :blue, index } }

  Region { shape, red: enroll(red), blue: enroll(blue) }
}

fn find_outside(points: [Point], boundary: [Point], shape: Polygon) -> Int? {
  proved require every spot: Spot { shape.covers(spot) == is_within(boundary, spot) }

  claim result == points.find_where(point => not is_within(boundary, spot_at(point)))
  claim result is not none or every point in points { shape.holds(point) }

  // The fan settles each point that's inside, so only one that's outside is tried on every edge.
  fan = Fan.new(boundary)
  prove every spot: Spot {
    if is_within(fan.corners, spot) { is_within(boundary, spot) }
  }

  points.find_where(point => not (fan.has(point) or shape.contains(point)))
}

// Returns the corners counterclockwise. A region with no area has two, or just one.
pub fn Region.corners(self) -> List<Corner> { @shape.corners() }

// Returns true if any point, whether or not it's a member, is inside or on the border.
pub fn Region.contains(self, point: Point) -> Bool {
  claim result == @covers(spot_at(point))
  claim if (@red + @blue).any(member => member.point == point) { result }
  claim never panics

  @shape.contains(point)
}

// Cuts the region in two, so that each side gets half of each kind, to within one.
pub fn Region.cut(self) -> Cut {
  claim result.line.halves(points_of(@red))
  claim result.line.halves(points_of(@blue))
  claim is_permutation(result.left.red + result.right.red, @red)
  claim is_permutation(result.left.blue + result.right.blue, @blue)
  claim are_halved_by_rule(result.line, :red, result.left.red, result.right.red)
  claim are_halved_by_rule(result.line, :blue, result.left.blue, result.right.blue)
  claim result.splits(self)
  claim terminates
  claim never panics except ["deep recursion"]

  line = choose_line(@shape, copy_points(@red), copy_points(@blue))
  @cut_along(line, Counts {
    red: Kind.red.left_share(@red.size),
    blue: Kind.blue.left_share(@blue.size),
  })
}

// Cuts the region between two crews of these sizes, so that the left one gets its exact share of
// red, of blue and of both together, each rounded down or up. Equal crews get the same as `cut`.
pub fn Region.cut_for(self, left_crew: Int, right_crew: Int) -> Cut
    fails BadRegionCount | NoFairLine {
  claim (fails BadRegionCount(_))
    == (left_crew < 1 or right_crew < 1 or left_crew + right_crew > 1_048_576)
  claim if succeeds {
    crews = Crews { left: left_crew, right: right_crew }
    result.is_fair_cut_of(self, crews) and result.rounds_by_rule(self, crews)
  }

  claim if succeeds and left_crew == right_crew { identical(result, @cut()) }
  claim if fails NoFairLine(named) {
    named == NoFairLine { left_crew, right_crew }
      and not @has_fair_line(Crews { left: left_crew, right: right_crew })
  }

  claim terminates
  claim never panics except ["deep recursion"]

  crews = Crews { left: workers(left_crew), right: workers(right_crew) }
  _ = workers(crews.left + crews.right)
  @fair_cut(crews) else fail NoFairLine { left_crew, right_crew }
}

fn workers(count: Int) -> Workers fails BadRegionCount {
  Workers.of(count) else fail BadRegionCount { count }
}

fn Region.fair_cut(self, crews: Crews) -> Cut? {
  claim match result {
    some(cut) => cut.is_fair_cut_of(self, crews) and cut.rounds_by_rule(self, crews)
    none => crews.left != crews.right and not @has_fair_line(crews)
  }

  if crews.left == crews.right {
    cut = @cut()
    proof halving_is_fair(self, crews, cut)
    return cut
  }

  (red, blue) = (copy_points(@red), copy_points(@blue))
  line = choose_fair_line(@shape, crews, red, blue) else {
    // Any counts that were fair would make their line one that the search looks for.
    proof fair_counts_need_a_fair_line(crews, red, blue)
    return none
  }

  @cut_along(line, crews.left_counts(line, red, blue))
}

fn Region.cut_along(self, line: Line, counts: Counts) -> Cut {
  proved require @shape.meets(line)
  proved require line.can_leave(points_of(@red), counts.red)
  proved require line.can_leave(points_of(@blue), counts.blue)

  claim result.line == line and result.splits(self)
  claim result.left.red.size == counts.red and result.left.blue.size == counts.blue
  claim is_permutation(result.left.red + result.right.red, @red)
  claim is_permutation(result.left.blue + result.right.blue, @blue)
  claim are_on_own_sides_in_order(line, result.left.red, result.right.red)
  claim are_on_own_sides_in_order(line, result.left.blue, result.right.blue)

  (red, blue) = (share_out(@red, counts.red, line), share_out(@blue, counts.blue, line))
  prove every spot: Spot {
    spot_offset(line.reversed(), spot) == -spot_offset(line, spot)
  }

  Cut {
    line,
    left: Region { shape: @shape.left_part(line), red: red.left, blue: blue.left },
    right: Region { shape: @shape.left_part(line.reversed()), red: red.right, blue: blue.right },
  }
}

// Cuts the region, and then its parts, until there are this many regions. A power of two can always
// be reached, and nearly any other count can. If it's more than there are points, some regions have
// no members.
pub fn Region.divide(self, count: Int) -> Tree fails BadRegionCount | NoEvenDivision {
  claim (fails BadRegionCount(_)) == (count < 1 or count > 1_048_576)
  claim if fails NoEvenDivision(named) { named.count == count and not halves_to_one(count) }
  claim if succeeds { result.divides(self, count) and result.tiles(self) }
  claim if succeeds {
    result.splits_at_each_cut() and result.keeps_members_to_sides()
  }

  claim if succeeds and halves_to_one(count) { result.is_balanced() }
  claim terminates
  claim never panics except ["deep recursion"]

  tree = cut_into(self, workers(count)) else fail NoEvenDivision { count }
  proof splitting_keeps_members_to_sides(tree)
  tree
}

// Returns the regions at the tree's leaves, with each cut's left side before its right.
pub fn Tree.regions(self) -> List<Region> {
  claim identical(result, @leaves())

  match self {
    :leaf(region) => [region]
    :fork(_, left, right) => left.regions() + right.regions()
  }
}

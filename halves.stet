// Finds one straight line that halves two sets of points at once, and repeats the cut to make
// convex regions that are balanced in both kinds. The two kinds are called red and blue.

pub module

import ./cutting/members { enroll, share_out }
import ./cutting/search
import ./geometry/crossing
import ./geometry/fraction
import ./geometry/line as lines
import ./geometry/polygon { Polygon }

pub type Point = lines.Point
pub type Line = lines.Line
pub type Side = lines.Side
pub type Corner = crossing.Corner
pub type Fraction = fraction.Fraction
pub type Kind = members.Kind
pub type Member = members.Member
pub type BadBoundary = polygon.BadBoundary

// A convex region, and the points that belong to it, in order of x, then y, then index.
pub type Region { shape: Polygon, pub readonly red: List<Member>, pub readonly blue: List<Member> }

// A line, and the parts of a region that are on its left and its right.
pub data Cut { line: Line, left: Region, right: Region }

// The point at this index, in the list of this kind, is outside the boundary.
pub data Outside { kind: Kind, index: Size }

Outside is Shown {
  fn text(self) -> Text { "{@kind.name} point {@index} is outside the boundary" }
}

// Returns a line that leaves at most half of each set strictly on either side. There always is one.
pub fn halving_line(red: [Point], blue: [Point]) -> Line { search.halving_line(red, blue) }

// Returns the whole of a convex boundary, with every point as a member. The boundary's corners may
// go either way around, and the points may be on its border.
pub fn Region.new(red: [Point], blue: [Point], boundary: [Point]) -> Region
    fails BadBoundary | Outside {
  shape = Polygon.new(boundary)
  if red.find_where(point => not shape.contains(point)) is some(index) {
    fail Outside { kind: :red, index }
  }

  if blue.find_where(point => not shape.contains(point)) is some(index) {
    fail Outside { kind: :blue, index }
  }

  Region { shape, red: enroll(red), blue: enroll(blue) }
}

// Returns the corners counterclockwise. A region with no area has two, or just one.
pub fn Region.corners(self) -> List<Corner> { @shape.corners() }

// Returns true if any point, whether or not it's a member, is inside or on the border.
pub fn Region.contains(self, point: Point) -> Bool { @shape.contains(point) }

// Cuts the region in two, so that each side gets half of each kind, to within one.
pub fn Region.cut(self) -> Cut {
  line = choose_line(@shape, @red.map(member => member.point), @blue.map(member => member.point))
  (red, blue) = (share_out(@red, :red, line), share_out(@blue, :blue, line))
  Cut {
    line,
    left: Region { shape: @shape.left_part(line), red: red.left, blue: blue.left },
    right: Region { shape: @shape.left_part(line.reversed()), red: red.right, blue: blue.right },
  }
}

// Returns a line that halves both sets and meets the shape.
fn choose_line(shape: Polygon, red: [Point], blue: [Point]) -> Line {
  // A halving line has a point on it or on each side, so it can't miss a shape that holds any.
  if red.is_empty() and blue.is_empty() { shape.edges[0] } else { search.halving_line(red, blue) }
}

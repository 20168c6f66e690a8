// The fixed rule that assigns each point to one side of a cut.

import ../geometry/line { Line, Point }

// One of the caller's points, with its position in the list that it came from.
pub data Member { index: Size, point: Point }

pub type Kind = red | blue

pub data Shares { left: List<Member>, right: List<Member> }

// Numbers the points, and orders them by x, then by y, then by index. Any of them that share a line
// are then in order along it, so that a cut gives one stretch of its line to each side.
pub fn enroll(points: [Point]) -> List<Member> {
  var members = List.filled_by(points.size, index => Member { index, point: points[index] })
  members.sort_by(member => (member.point.x, member.point.y))
  members
}

// Returns how many of a kind the left side gets. An odd red point goes left and an odd blue one
// goes right, so that the two sides' totals are within one of each other too.
pub fn Kind.left_share(self, count: Size) -> Size {
  match self {
    :red => (count + 1) / 2
    :blue => count / 2
  }
}

// Divides members between the sides of a line that halves them, keeping their order. Those on the
// line go left until that side has its share, and the rest go right.
pub fn share_out(members: [Member], kind: Kind, line: Line) -> Shares {
  strictly_left = members.count(member => line.side_of(member.point) == :left)
  var left = List<Member>(), right = List<Member>()
  var room = kind.left_share(members.size) - strictly_left
  for member in members {
    match line.side_of(member.point) {
      :left => left.push(member)
      :on if room > 0 => {
        left.push(member)
        room -= 1
      }
      :on | :right => right.push(member)
    }
  }

  Shares { left, right }
}

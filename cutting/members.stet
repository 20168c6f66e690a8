// The fixed rule that assigns each point to one side of a cut.

import ../geometry/line { Line, Point }

// One of the caller's points, with its position in the list that it came from.
pub data Member { index: Size, point: Point }

pub type Kind = red | blue

pub data MembersBySide { left: List<Member>, right: List<Member> }

// Numbers the points, and orders them by x, then by y, then by index. Any of them that share a line
// are then in order along it, so that a cut gives one stretch of its line to each side.
pub fn enroll(points: [Point]) -> List<Member> {
  claim is_roll_of(points, result) and is_in_order(result)

  var members = List.filled_by(points.size, index => Member { index, point: points[index] })
  members.sort_by(member => (member.point.x, member.point.y))
  members
}

pub fn copy_points(members: [Member]) -> List<Point> {
  claim result == points_of(members)

  members.map(member => member.point)
}

// Returns how many of a kind the left side of a halving line gets. An odd red point goes left and
// an odd blue one goes right, so that the two sides' totals are within one of each other too.
pub fn Kind.left_share(self, count: Size) -> Size {
  match self {
    :red => (count + 1) / 2
    :blue => count / 2
  }
}

// Divides members between the sides of a line, keeping their order. Those on the line go left until
// that side has its count, and the rest go right.
pub fn share_out(members: [Member], count: Size, line: Line) -> MembersBySide {
  proved require line.can_leave(points_of(members), count) and is_in_order(members)

  claim result.left.size == count
  claim result.left.size + result.right.size == members.size
  claim is_permutation(result.left + result.right, members)
  claim every member in result.left { members.has(member) and line.offset(member.point) >= 0 }
  claim every member in result.right { members.has(member) and line.offset(member.point) <= 0 }
  claim is_in_order(result.left) and is_in_order(result.right)
  claim splits_ties_in_order(line, result.left, result.right)

  strictly_left = members.count(member => line.side_of(member.point) == :left)
  var left = List<Member>(), right = List<Member>()
  var room = count - strictly_left
  for at, member in members {
    invariant is_permutation(left + right, members[..at]) and left.size + right.size == at
    invariant every each in left { members.has(each) and line.offset(each.point) >= 0 }
    invariant every each in right { members.has(each) and line.offset(each.point) <= 0 }
    invariant room >= 0
    invariant left.size + room + count_left(members, line) - count_left(members[..at], line)
      == count
    invariant room == 0
      or (right.size == count_right(members[..at], line)
        and every each in right { line.offset(each.point) < 0 })
    invariant is_in_order(left) and is_in_order(right) and splits_ties_in_order(line, left, right)
    invariant every later in at..members.size {
      every each in left + right { precedes(each, members[later]) }
    }

    match line.side_of(member.point) {
      :left => left.push(member)
      :on if room > 0 => {
        left.push(member)
        room -= 1
      }
      :on | :right => right.push(member)
    }
  }

  MembersBySide { left, right }
}

pub fn has_member_at(members: [Member], point: Point) -> Bool {
  proved require is_in_order(members)

  claim result == any member in members { member.point == point }

  // Every region along a street may be asked, but each has just a stretch of it.
  last = members.last() else return false
  if is_before(point, members[0].point) or is_before(last.point, point) { return false }

  members[members.partition_point(member => is_before(member.point, point))].point == point
}

fn is_before(a: Point, b: Point) -> Bool { (a.x, a.y) < (b.x, b.y) }

pub spec fn points_of(members: [Member]) -> [Point] { members.map(member => member.point) }

// Every point is among the members exactly once, under its own index, and nothing else is.
pub spec fn is_roll_of(points: [Point], members: [Member]) -> Bool {
  members.size == points.size
    and every index, point in points { members.count_of(Member { index, point }) == 1 }
}

spec fn precedes(a: Member, b: Member) -> Bool {
  (a.point.x, a.point.y, a.index) < (b.point.x, b.point.y, b.index)
}

pub spec fn is_in_order(members: [Member]) -> Bool {
  every j in 0..members.size {
    every i in 0..j { precedes(members[i], members[j]) }
  }
}

// Of the members on the line, those that went left all come before those that went right.
pub spec fn splits_ties_in_order(line: Line, left: [Member], right: [Member]) -> Bool {
  every a in left {
    every b in right {
      if line.offset(a.point) == 0 and line.offset(b.point) == 0 { precedes(a, b) }
    }
  }
}

spec fn count_left(members: [Member], line: Line) -> Int {
  members.count(member => line.offset(member.point) > 0)
}

spec fn count_right(members: [Member], line: Line) -> Int {
  members.count(member => line.offset(member.point) < 0)
}

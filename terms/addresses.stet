// The terms in which claims say whose an address is.

part of halves

pub spec fn Region.lists(self, point: Point) -> Bool {
  any member in @red + @blue { member.point == point }
}

pub spec fn Tree.first_listing(self, point: Point) -> Int? {
  @leaves().find_where(region => region.lists(point))
}

// No member is strictly on the wrong side of a line that's above it in the tree.
pub spec fn Tree.keeps_members_to_sides(self) -> Bool {
  match self {
    :leaf(_) => true
    :fork(line, left, right) => (every point: Point {
      (left.first_listing(point) is none or line.offset(point) >= 0)
        and (right.first_listing(point) is none or line.offset(point) <= 0)
    })
      and left.keeps_members_to_sides()
      and right.keeps_members_to_sides()
  }
}

// The region at this index is on the point's side of each line above it, or on the left of a line
// that the point is on.
pub spec fn Tree.leads_to(self, point: Point, index: Int) -> Bool {
  match self {
    :leaf(_) => index == 0
    :fork(line, left, right) => if index < left.leaves().size {
      line.offset(point) >= 0 and left.leads_to(point, index)
    } else {
      line.offset(point) < 0 and right.leads_to(point, index - left.leaves().size)
    }
  }
}

import ../tests/support/helpers { Cell, at, on_grid }
import ../tests/support/views { indexes }

test "members are in order of x, y and index" (cells: [Cell]) {
  members = enroll(on_grid(cells))
  expect members.map(member => (member.point.x, member.point.y, member.index)).is_sorted()
  expect members.sorted_by(member => member.index).map(member => member.point) == on_grid(cells)
}

test "the first points along the line make up the left side's share" {
  members = enroll([at(0, 9), at(0, 1), at(-1, 20), at(0, 5), at(1, 0), at(0, 7)])
  shares = share_out(members, each(Kind.all).left_share(6), Line.vertical(0))
  expect indexes(shares.left) == [2, 1, 3] and indexes(shares.right) == [5, 0, 4]
}

test "repeats are split by index, with an odd red one going left and an odd blue one right" {
  members = enroll([at(0, 0), at(0, 0), at(0, 0)])
  expect indexes(share_out(members, Kind.red.left_share(3), Line.vertical(0)).left) == [0, 1]
  expect indexes(share_out(members, Kind.blue.left_share(3), Line.vertical(0)).left) == [0]
}

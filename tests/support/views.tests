// Ways to look at the package's answers.

import halves { Member, Point, Region, Tree }

pub fn points_of(members: [Member]) -> List<Point> { members.map(member => member.point) }

pub fn indexes(members: [Member]) -> List<Size> { members.map(member => member.index) }

pub fn has_member(region: Region, address: Point) -> Bool {
  (region.red + region.blue).any(member => member.point == address)
}

// Lists each region's corners, in an order that doesn't depend on which comes first.
pub fn outlines(tree: Tree) -> List<Text> {
  tree.regions().map(region => region.corners().map(corner => "{corner}").sorted().join(" "))
}

// Spells out every line, member and corner, so that two trees can be compared.
pub fn describe(tree: Tree) -> Text {
  match tree {
    :leaf(region) => "{region.red} {region.blue} {region.corners()}"
    :fork(line, left, right) => "{line} ({describe(left)}) ({describe(right)})"
  }
}

// Gives a region's red indexes, its blue ones and its corners.
pub fn summary(region: Region) -> Text {
  "{indexes(region.red)} {indexes(region.blue)} {region.corners()}"
}

// Says whose an address is. A tree can answer by itself, and a Directory gives the same answers
// without visiting the other regions, however many there are.

part of halves

// Returns the index in `regions()` of the region that any point belongs to, or none if it's beyond
// the boundary. A member's address belongs to the first region that has a member there. Any other
// point on a cut belongs to that cut's left side.
pub fn Tree.find_region(self, point: Point) -> Int? {
  claim if result is some(index) {
    0 <= index < @leaves().size
      and @leaves()[index].contains(point)
      and (@leaves()[index].lists(point) or @leads_to(point, index))
  }

  claim if @keeps_members_to_sides() and @first_listing(point) is some(first) { result == first }
  claim if @splits_at_each_cut() {
    result == (@first_listing(point) else @leaves().find_where(region => region.contains(point)))
  }

  claim terminates

  proof splitting_keeps_members_to_sides(self)
  @find_member(point) else @follow_cuts(point)
}

// A member that's on a cut may be on either side of it, so both are searched.
fn Tree.find_member(self, point: Point) -> Int? {
  claim if result is some(index) {
    0 <= index < @leaves().size and @leaves()[index].lists(point)
  }

  claim if @keeps_members_to_sides() { result == @first_listing(point) }
  claim terminates

  match self {
    :leaf(region) => if has_member_at(region.red, point) or has_member_at(region.blue, point) {
      0
    } else {
      none
    }
    :fork(line, left, right) => {
      side = line.side_of(point)
      if side != :right and left.find_member(point) is some(index) { return index }
      if side == :left { return none }

      (try right.find_member(point)) + left.region_count()
    }
  }
}

fn Tree.follow_cuts(self, point: Point) -> Int? {
  claim if result is some(index) {
    0 <= index < @leaves().size and @leaves()[index].contains(point) and @leads_to(point, index)
  }

  claim if @splits_at_each_cut() {
    result == @leaves().find_where(region => region.contains(point))
  }

  claim terminates

  match self {
    :leaf(region) => if region.contains(point) { 0 } else { none }
    :fork(line, left, right) => {
      if line.side_of(point) != :right { return left.follow_cuts(point) }

      (try right.follow_cuts(point)) + left.region_count()
    }
  }
}

// This is counted each time, since callers build and match forks, which have no place to keep it. A
// Directory does keep it.
fn Tree.region_count(self) -> Int {
  claim result == @leaves().size

  match self {
    :leaf(_) => 1
    :fork(_, left, right) => left.region_count() + right.region_count()
  }
}

// A tree, with what `find_region` would otherwise have to work out again for each address.
pub type Directory {
  pub readonly tree: Tree,
  first_listings: Map<Point, Int>,
  left_counts: List<Int>,
}
  claim every point: Point { @first_listings.get(point) == @tree.first_listing(point) }
  claim @tree.is_counted_by(@left_counts)

// Prepares to answer many addresses. It takes time in proportion to the members and the regions.
pub fn Tree.directory(take self) -> Directory {
  claim identical(result.tree, old self)
  claim terminates

  var first_listings = Map<Point, Int>(), left_counts = List<Int>()
  _ = @record(0, edit first_listings, edit left_counts)
  Directory { tree: self, first_listings, left_counts }
}

// Adds the members that aren't listed yet, with the regions numbered from `first`, and the number
// of regions on the left of each fork. Returns the number of regions.
fn Tree.record(
  self,
  first: Size,
  edit first_listings: Map<Point, Int>,
  edit left_counts: List<Int>,
) -> Size {
  claim result == @leaves().size
  claim every point: Point {
    first_listings.get(point)
      == ((old first_listings).get(point) else @first_listing(point).map(index => first + index))
  }

  claim left_counts.size == old left_counts.size + result - 1
  claim left_counts[..old left_counts.size] == old left_counts
  claim @is_counted_by(left_counts[old left_counts.size..])
  claim terminates

  match self {
    :leaf(region) => {
      members = region.red + region.blue
      for at, member in members {
        invariant every point: Point {
          first_listings.get(point)
            == ((old first_listings).get(point)
              else (if members[..at].any(each => each.point == point) {
                some(Int(first))
              } else {
                none
              }))
        }

        _ = first_listings.get_or_insert(member.point, first)
      }

      1
    }
    :fork(_, left, right) => {
      on_left = left.record(first, edit first_listings, edit left_counts)
      on_right = right.record(first + on_left, edit first_listings, edit left_counts)
      left_counts.push(on_left)
      on_left + on_right
    }
  }
}

// Returns what `Tree.find_region` does.
pub fn Directory.find_region(self, point: Point) -> Int? {
  claim if @tree.first_listing(point) is some(first) { result == first }
  claim if @tree.keeps_members_to_sides() { result == @tree.find_region(point) }
  claim terminates

  @first_listings.get(point) else @tree.follow_counted_cuts(point, @left_counts)
}

fn Tree.follow_counted_cuts(self, point: Point, left_counts: [Int]) -> Int? {
  proved require @is_counted_by(left_counts)

  claim result == @follow_cuts(point)
  claim terminates

  match self {
    :leaf(region) => if region.contains(point) { 0 } else { none }
    :fork(line, left, right) => {
      (last, on_left) = (left_counts.size - 1, left_counts[left_counts.size - 1])
      if line.side_of(point) != :right {
        return left.follow_counted_cuts(point, left_counts[..on_left - 1])
      }

      (try right.follow_counted_cuts(point, left_counts[on_left - 1..last])) + on_left
    }
  }
}

// There's a count for each fork, which comes after those for its left side and then its right. A
// tree has one fork fewer than it has regions.
spec fn Tree.is_counted_by(self, left_counts: [Int]) -> Bool {
  left_counts.size == @leaves().size - 1 and match self {
    :leaf(_) => true
    :fork(_, left, right) => {
      (last, on_left) = (left_counts.size - 1, left.leaves().size)
      1 <= on_left <= left_counts.size
        and left_counts[last] == on_left
        and left.is_counted_by(left_counts[..on_left - 1])
        and right.is_counted_by(left_counts[on_left - 1..last])
    }
  }
}

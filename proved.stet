// This file is only here for its proof, which follows a point from the caller's lists to the
// regions that come back. The package's users can't import it.

import ./cutting/crews { Crews }
import ./cutting/search { reordering_keeps_line }
import ./geometry/polygon { is_convex_boundary, is_within }
import ./geometry/spot { Spot, spot_at, spot_offset }
import ./halves { Cut, Line, Member, Point, Region, Tree, halves_to_one, halving_line, separates }

pub fn divide_points(red: [Point], blue: [Point], boundary: [Point], count: Int) -> List<Region> {
  // Any points inside a convex boundary can be divided among a power of two, however large their
  // coordinates are.
  spec are_inside = every point in red + blue { is_within(boundary, spot_at(point)) }
  claim if is_convex_boundary(boundary)
      and are_inside
      and halves_to_one(count)
      and count <= 1_048_576 {
    succeeds
  }

  claim terminates
  claim never panics except ["deep recursion"]

  // Every point belongs to exactly one region.
  claim if succeeds {
    every index, point in red {
      result.flat_map(region => region.red).count_of(Member { index, point }) == 1
    }
  }

  claim if succeeds {
    every index, point in blue {
      result.flat_map(region => region.blue).count_of(Member { index, point }) == 1
    }
  }

  // It lies inside that region or on its border.
  claim if succeeds {
    every region in result {
      every member in region.red + region.blue { region.contains(member.point) }
    }
  }

  // No worker gets two more of either kind than another does, or of both kinds together.
  claim if succeeds {
    every a in result {
      every b in result {
        a.red.size <= b.red.size + 1
          and a.blue.size <= b.blue.size + 1
          and a.red.size + a.blue.size <= b.red.size + b.blue.size + 1
      }
    }
  }

  // No place inside the boundary is left without a worker, and no worker is sent beyond it.
  claim if succeeds {
    every spot: Spot {
      (any region in result { region.covers(spot) }) == is_within(boundary, spot)
    }
  }

  claim if succeeds {
    every point: Point {
      (any region in result { region.contains(point) }) == is_within(boundary, spot_at(point))
    }
  }

  // No two workers share any area, since a straight line runs between their regions.
  claim if succeeds { are_apart(result) }

  tree = Region.new(red, blue, boundary).divide(count)
  proof leaves_are_apart(tree)
  tree.regions()
}

spec fn are_apart(regions: [Region]) -> Bool {
  every j in 0..regions.size {
    every i in 0..j {
      any line: Line { separates(line, regions[i], regions[j]) }
    }
  }
}

proof fn leaves_are_apart(tree: Tree) {
  require tree.keeps_to_sides()

  claim are_apart(tree.leaves())

  if tree is :fork(cut, left, right) {
    leaves_are_apart(left)
    leaves_are_apart(right)
  }
}

// A dispatcher divides a town, and passes a call on to the worker whose region is named.
pub fn dispatch(
  red: [Point],
  blue: [Point],
  boundary: [Point],
  count: Int,
  address: Point,
) -> Region? {
  // No worker is sent to an address that's beyond their own region.
  claim if succeeds and result is some(region) { region.contains(address) }

  // A member's call goes to a worker who has a member at that address.
  claim if succeeds and (red + blue).has(address) {
    result is some(region) and any member in region.red + region.blue { member.point == address }
  }

  // No call from inside the town or from its border is dropped, and none from beyond it is taken.
  claim if succeeds {
    (result is not none) == is_within(boundary, spot_at(address))
  }

  claim terminates

  tree = Region.new(red, blue, boundary).divide(count)
  proof points_are_listed(red, tree.red(), address)
  proof points_are_listed(blue, tree.blue(), address)
  prove if (red + blue).has(address) { tree.first_listing(address) is not none }
  tree.regions()[try tree.find_region(address)]
}

proof fn points_are_listed(points: [Point], members: [Member], address: Point) {
  require every index, point in points { members.count_of(Member { index, point }) == 1 }

  claim if points.has(address) {
    any member in members { member.point == address }
  }
}

// A dispatcher who changes over to a directory sends every call to the same worker as before.
pub fn ask_both_ways(whole: Region, count: Int, address: Point) -> (Int?, Int?) {
  claim if succeeds { result.0 == result.1 }
  claim terminates

  tree = whole.divide(count)
  (tree.find_region(address), tree.directory().find_region(address))
}

// Follows the points through one cut, without the package's own terms for a share.
pub fn cut_between(whole: Region, crews: Crews) -> Cut {
  spec red = whole.red.map(member => member.point)
  spec blue = whole.blue.map(member => member.point)

  require crews.left + crews.right <= 1_048_576

  // Neither crew is a whole point away from its exact share of any load.
  claim if succeeds {
    are_near_shares(crews, result.left.red.size, result.left.blue.size, red.size, blue.size)
      and result.left.red.size + result.right.red.size == red.size
      and result.left.blue.size + result.right.blue.size == blue.size
  }

  // The crews aren't turned away if some line, with some way of assigning its ties, would do.
  claim every line: Line {
    every left_red: Int {
      every left_blue: Int {
        if line.can_leave(red, left_red)
            and line.can_leave(blue, left_blue)
            and are_near_shares(crews, left_red, left_blue, red.size, blue.size) {
          succeeds
        }
      }
    }
  }

  proof rounding_is_nearness(crews, red.size)
  proof rounding_is_nearness(crews, blue.size)
  proof rounding_is_nearness(crews, red.size + blue.size)

  whole.cut_for(crews.left, crews.right)
}

spec fn are_near_shares(crews: Crews, red: Int, blue: Int, all_red: Int, all_blue: Int) -> Bool {
  is_near_share(crews, red, all_red)
    and is_near_share(crews, blue, all_blue)
    and is_near_share(crews, red + blue, all_red + all_blue)
}

spec fn is_near_share(crews: Crews, load: Int, total: Int) -> Bool {
  opaque

  workers = crews.left + crews.right
  (load - 1) * workers < total * crews.left < (load + 1) * workers
}

proof fn rounding_is_nearness(crews: Crews, total: Int) {
  require total >= 0

  claim every load: Int {
    is_near_share(crews, load, total) == (crews.least(total) <= load <= crews.most(total))
  }
}

// A region has every spot that's on the way from one of its spots to another.
pub proof fn regions_are_convex(region: Region, a: Spot, b: Spot, a_weight: Int, b_weight: Int) {
  spec between = Spot {
    x: a_weight * a.x + b_weight * b.x,
    y: a_weight * a.y + b_weight * b.y,
    scale: a_weight * a.scale + b_weight * b.scale,
  }

  require region.covers(a), region.covers(b), a_weight > 0, b_weight > 0

  claim region.covers(between)
}

// Two callers who have the same points get the same line, however they've ordered them.
pub proof fn order_is_ignored(red: [Point], blue: [Point], same_red: [Point], same_blue: [Point]) {
  require is_permutation(same_red, red), is_permutation(same_blue, blue)

  claim halving_line(same_red, same_blue) == halving_line(red, blue)

  reordering_keeps_line(red, blue, same_red, same_blue)
}

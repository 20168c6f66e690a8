// This file is only here for its proof, which follows a point from the caller's lists to the
// regions that come back. The package's users can't import it.

import ./halves { Member, Point, Region }

pub fn divide_points(red: [Point], blue: [Point], boundary: [Point], count: Int) -> List<Region> {
  // Every point belongs to exactly one region.
  claim if succeeds {
    every index, point in red {
      result.flat_map(region => region.red).count_of(Member { index, point }) == 1
    }
  }

  claim if succeeds {
    every index, point in blue {
      result.flat_map(region => region.blue).count_of(Member { index, point }) == 1
    }
  }

  // It lies inside that region or on its border.
  claim if succeeds {
    every region in result {
      every member in region.red + region.blue { region.contains(member.point) }
    }
  }

  // No worker gets two more of either kind than another does, or of both kinds together.
  claim if succeeds {
    every a in result {
      every b in result {
        a.red.size <= b.red.size + 1
          and a.blue.size <= b.blue.size + 1
          and a.red.size + a.blue.size <= b.red.size + b.blue.size + 1
      }
    }
  }

  Region.new(red, blue, boundary).divide(count).regions()
}

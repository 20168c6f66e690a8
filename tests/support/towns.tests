// Towns that several test files use.

import halves { Region }

import ./helpers { at, box, moved, ring, wide_ring }

// The town in README.md's example.
pub fn readme_town() -> Region {
  shops = [at(1, 1), at(2, 7), at(4, 3), at(8, 2)]
  homes = [at(1, 4), at(3, 9), at(5, 6), at(6, 1), at(7, 8), at(9, 5), at(9, 9), at(9, 9)]
  Region.new(shops, homes, box(0, 10)) catch e { panic("{e}") }
}

// A long, narrow town, with three shops along one side and six homes along the other.
pub fn high_street() -> Region {
  shops = [at(1, 1), at(5, 1), at(9, 1)]
  homes = [2, 3, 6, 7, 10, 11].map(x => at(x, 3))
  Region.new(shops, homes, [at(0, 0), at(12, 0), at(12, 4), at(0, 4)]) catch e { panic("{e}") }
}

pub fn ring_with_a_shop_off_center() -> Region {
  Region.new(List.filled(4, at(0, 0)) + [at(24, 0)], wide_ring(), box(-30, 30)) catch e {
    panic("{e}")
  }
}

pub fn two_rings() -> Region {
  shops = List.filled(3, at(-10, 0)) + List.filled(3, at(10, 0))
  boundary = [at(-20, -6), at(20, -6), at(20, 6), at(-20, 6)]
  Region.new(shops, moved(ring(), -10) + moved(ring(), 10), boundary) catch e { panic("{e}") }
}

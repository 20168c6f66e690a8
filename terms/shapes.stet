// The terms in which claims say what area a boundary, a region or a tree covers.

part of halves

spec fn first_outside(boundary: [Point], red: [Point], blue: [Point]) -> Outside? {
  if red.find_where(point => not is_within(boundary, spot_at(point))) is some(index) {
    return Outside { kind: :red, index }
  }

  Outside {
    kind: :blue,
    index: try blue.find_where(point => not is_within(boundary, spot_at(point))),
  }
}

// The spot is inside the region or on its border.
pub spec fn Region.covers(self, spot: Spot) -> Bool { @shape.covers(spot) }

// Each part is all of the whole that's on its side of the line, or on the line, and no more.
pub spec fn Cut.splits(self, whole: Region) -> Bool {
  every spot: Spot {
    @left.covers(spot) == (whole.covers(spot) and spot_offset(@line, spot) >= 0)
      and @right.covers(spot) == (whole.covers(spot) and spot_offset(@line, spot) <= 0)
  }
}

pub spec fn Tree.covers(self, spot: Spot) -> Bool {
  any region in @leaves() { region.covers(spot) }
}

// No region reaches across a line that's above it in the tree.
pub spec fn Tree.keeps_to_sides(self) -> Bool {
  match self {
    :leaf(_) => true
    :fork(line, left, right) => (every a in left.leaves() {
      every b in right.leaves() { separates(line, a, b) }
    })
      and left.keeps_to_sides()
      and right.keeps_to_sides()
  }
}

pub spec fn separates(line: Line, left: Region, right: Region) -> Bool {
  every spot: Spot {
    (not left.covers(spot) or spot_offset(line, spot) >= 0)
      and (not right.covers(spot) or spot_offset(line, spot) <= 0)
  }
}

// The regions leave no gap in the whole, don't reach beyond it, and meet only along their cuts.
pub spec fn Tree.tiles(self, whole: Region) -> Bool {
  (every spot: Spot { @covers(spot) == whole.covers(spot) }) and @keeps_to_sides()
}

// Each side of each line has all of their area that's on that side, or on the line, and no more.
pub spec fn Tree.splits_at_each_cut(self) -> Bool {
  match self {
    :leaf(_) => true
    :fork(line, left, right) => (every spot: Spot {
      left.covers(spot) == (@covers(spot) and spot_offset(line, spot) >= 0)
        and right.covers(spot) == (@covers(spot) and spot_offset(line, spot) <= 0)
    })
      and left.splits_at_each_cut()
      and right.splits_at_each_cut()
  }
}

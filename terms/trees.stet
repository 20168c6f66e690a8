// The terms in which claims say what a tree holds, and how it branches.

part of halves

pub spec fn Tree.leaves(self) -> [Region] {
  match self {
    :leaf(region) => [region]
    :fork(_, left, right) => left.leaves() + right.leaves()
  }
}

pub spec fn Tree.red(self) -> [Member] { @leaves().flat_map(region => region.red) }

pub spec fn Tree.blue(self) -> [Member] { @leaves().flat_map(region => region.blue) }

// Each line has as many regions on its left as on its right.
pub spec fn Tree.is_balanced(self) -> Bool {
  match self {
    :leaf(_) => true
    :fork(_, left, right) =>
      left.leaves().size == right.leaves().size and left.is_balanced() and right.is_balanced()
  }
}

// The count is a power of two.
pub spec fn halves_to_one(count: Int) -> Bool {
  if count <= 1 { count == 1 } else { count % 2 == 0 and halves_to_one(count / 2) }
}

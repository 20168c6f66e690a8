// Why a fair cut, with a fair tree on each side, makes a fair tree.

part of halves

proof fn fork_divides(whole: Region, crews: Crews, cut: Cut, left: Tree, right: Tree) {
  spec count = crews.left + crews.right

  require crews.left <= crews.right, cut.is_fair_cut_of(whole, crews)
  require left.divides(cut.left, crews.left), right.divides(cut.right, crews.right)

  claim Tree.fork(cut.line, left, right).divides(whole, count)

  tree = Tree.fork(cut.line, left, right)
  rule_survives_reordering(cut.line, :red, cut.left.red, cut.right.red, left.red(), right.red())
  rule_survives_reordering(
    cut.line,
    :blue,
    cut.left.blue,
    cut.right.blue,
    left.blue(),
    right.blue(),
  )
  prove are_fair_sides(crews, cut.line, left.red(), left.blue(), right.red(), right.blue())
  prove tree.red() == left.red() + right.red()
  prove tree.blue() == left.blue() + right.blue()  // Blue goes the same way as red.
  prove is_permutation(tree.red(), whole.red)
  prove is_permutation(tree.blue(), whole.blue)
  prove cut.left.red.size + cut.right.red.size == whole.red.size
  prove cut.left.blue.size + cut.right.blue.size == whole.blue.size
  prove every region in tree.leaves() { is_even_share(region.red.size, whole.red.size, count) } by {
    even_shares_nest(crews, whole.red.size, cut.left.red.size, region.red.size)
  }

  prove every region in tree.leaves() {
    is_even_share(region.blue.size, whole.blue.size, count)
  } by {
    even_shares_nest(crews, whole.blue.size, cut.left.blue.size, region.blue.size)
  }

  prove every region in tree.leaves() { is_even_share(region.load(), whole.load(), count) } by {
    even_shares_nest(crews, whole.load(), cut.left.load(), region.load())
  }
}

proof fn rule_survives_reordering(
  line: Line,
  kind: Kind,
  left: [Member],
  right: [Member],
  new_left: [Member],
  new_right: [Member],
) {
  require are_on_own_sides_in_order(line, left, right)
  require is_permutation(new_left, left), is_permutation(new_right, right)

  claim are_on_own_sides_in_order(line, new_left, new_right)
  claim if are_halved_by_rule(line, kind, left, right) {
    are_halved_by_rule(line, kind, new_left, new_right)
  }
}

proof fn halving_is_fair(whole: Region, crews: Crews, cut: Cut) {
  require crews.left == crews.right, cut.splits(whole)
  require cut.line.halves(points_of(whole.red))
  require cut.line.halves(points_of(whole.blue))
  require is_permutation(cut.left.red + cut.right.red, whole.red)
  require is_permutation(cut.left.blue + cut.right.blue, whole.blue)
  require are_halved_by_rule(cut.line, :red, cut.left.red, cut.right.red)
  require are_halved_by_rule(cut.line, :blue, cut.left.blue, cut.right.blue)

  claim cut.is_fair_cut_of(whole, crews) and cut.rounds_by_rule(whole, crews)

  equal_crews_halve(crews, whole.red.size)  // The other two loads go the same way.
}

// Rounding twice is no worse than rounding once, since a whole number of points for each worker
// makes a whole number for each crew.
proof fn even_shares_nest(crews: Crews, total: Int, part: Int, load: Int) {
  spec workers = crews.left + crews.right

  require total >= 0, crews.least(total) <= part <= crews.most(total)

  claim if is_even_share(load, part, crews.left) { is_even_share(load, total, workers) }
  claim if is_even_share(load, total - part, crews.right) { is_even_share(load, total, workers) }

  shares_are_rounded(crews, total)  // The part is less than one away from its exact share.
  if is_even_share(load, part, crews.left) {
    share_of_share(load, part, total, crews.left, workers)
  }

  // The right crew's part is just as near to its exact share.
  if is_even_share(load, total - part, crews.right) {
    share_of_share(load, total - part, total, crews.right, workers)
  }
}

proof fn share_of_share(load: Int, part: Int, total: Int, crew: Int, workers: Int) {
  require crew > 0, workers > 0, is_even_share(load, part, crew)
  require (part - 1) * workers < total * crew < (part + 1) * workers

  claim is_even_share(load, total, workers)

  prove (load - 1) * crew * workers <= (part - 1) * workers  // Both are scaled, and bounded below.
  prove (load + 1) * crew * workers >= (part + 1) * workers  // The same from above.
}

// A region contains its members, so they can't be beyond a line that it doesn't cross.
proof fn splitting_keeps_members_to_sides(tree: Tree) {
  claim if tree.splits_at_each_cut() { tree.keeps_members_to_sides() }

  if tree is :fork(line, left, right) {
    splitting_keeps_members_to_sides(left)
    splitting_keeps_members_to_sides(right)
    prove every point: Point {
      (left.first_listing(point) is none or left.covers(spot_at(point)))
        and (right.first_listing(point) is none or right.covers(spot_at(point)))
        and spot_offset(line, spot_at(point)) == line.offset(point)
    }
  }
}

// Why a fair cut, with a fair tree on each side, makes a fair tree.

part of halves

proof fn fork_divides(whole: Region, crews: Crews, cut: Cut, left: Tree, right: Tree) {
  spec count = crews.left + crews.right

  require crews.left <= crews.right, cut.serves(whole, crews)
  require left.divides(cut.left, crews.left), right.divides(cut.right, crews.right)

  claim Tree.fork(cut.line, left, right).divides(whole, count)

  tree = Tree.fork(cut.line, left, right)
  rule_survives_reordering(cut.line, :red, cut.left.red, cut.right.red, left.red(), right.red())
  rule_survives_reordering(
    cut.line,
    :blue,
    cut.left.blue,
    cut.right.blue,
    left.blue(),
    right.blue(),
  )
  prove is_fair(crews, cut.line, left.red(), left.blue(), right.red(), right.blue())
  prove tree.red() == left.red() + right.red()
  prove tree.blue() == left.blue() + right.blue()
  prove is_permutation(tree.red(), whole.red)
  prove is_permutation(tree.blue(), whole.blue)
  prove cut.left.red.size + cut.right.red.size == whole.red.size
  prove cut.left.blue.size + cut.right.blue.size == whole.blue.size
  prove every region in tree.leaves() { is_even_share(region.red.size, whole.red.size, count) } by {
    even_shares_nest(crews, whole.red.size, cut.left.red.size, region.red.size)
  }

  prove every region in tree.leaves() {
    is_even_share(region.blue.size, whole.blue.size, count)
  } by {
    even_shares_nest(crews, whole.blue.size, cut.left.blue.size, region.blue.size)
  }

  prove every region in tree.leaves() { is_even_share(region.load(), whole.load(), count) } by {
    even_shares_nest(crews, whole.load(), cut.left.load(), region.load())
  }
}

proof fn rule_survives_reordering(
  line: Line,
  kind: Kind,
  left: [Member],
  right: [Member],
  new_left: [Member],
  new_right: [Member],
) {
  require are_assigned(line, left, right)
  require is_permutation(new_left, left), is_permutation(new_right, right)

  claim are_assigned(line, new_left, new_right)
  claim if follows_rule(line, kind, left, right) { follows_rule(line, kind, new_left, new_right) }
}

proof fn halving_is_fair(whole: Region, crews: Crews, cut: Cut) {
  require crews.left == crews.right, cut.splits(whole)
  require cut.line.halves(whole.red.map(member => member.point))
  require cut.line.halves(whole.blue.map(member => member.point))
  require is_permutation(cut.left.red + cut.right.red, whole.red)
  require is_permutation(cut.left.blue + cut.right.blue, whole.blue)
  require follows_rule(cut.line, :red, cut.left.red, cut.right.red)
  require follows_rule(cut.line, :blue, cut.left.blue, cut.right.blue)

  claim cut.serves(whole, crews) and cut.rounds_by_rule(whole, crews)

  equal_crews_halve(crews, whole.red.size)  // The other two loads go the same way.
}

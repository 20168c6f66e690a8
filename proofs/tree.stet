// Why a fair cut, with a fair tree on each side, makes a fair tree.

part of halves

proof fn fork_divides(whole: Region, crews: Crews, cut: Cut, left: Tree, right: Tree) {
  spec count = crews.left + crews.right

  require crews.left <= crews.right, cut.serves(whole, crews)
  require left.divides(cut.left, crews.left), right.divides(cut.right, crews.right)

  claim Tree.fork(cut.line, left, right).divides(whole, count)

  tree = Tree.fork(cut.line, left, right)
  prove tree.has_fair_cuts()
  prove tree.red() == left.red() + right.red()
  prove tree.blue() == left.blue() + right.blue()
  prove is_permutation(tree.red(), whole.red)
  prove is_permutation(tree.blue(), whole.blue)
  prove cut.left.red.size + cut.right.red.size == whole.red.size
  prove cut.left.blue.size + cut.right.blue.size == whole.blue.size
  prove every region in tree.leaves() { is_even_share(region.red.size, whole.red.size, count) }
  prove every region in tree.leaves() { is_even_share(region.blue.size, whole.blue.size, count) }
  prove every region in tree.leaves() { is_even_share(region.load(), whole.load(), count) }
}

proof fn rule_survives_reordering(
  line: Line,
  kind: Kind,
  left: [Member],
  right: [Member],
  new_left: [Member],
  new_right: [Member],
) {
  require follows_rule(line, kind, left, right)
  require is_permutation(new_left, left), is_permutation(new_right, right)

  claim follows_rule(line, kind, new_left, new_right)
}

proof fn fork_tiles(whole: Region, cut: Cut, left: Tree, right: Tree) {
  require cut.splits(whole), left.tiles(cut.left), right.tiles(cut.right)

  claim Tree.fork(cut.line, left, right).tiles(whole)
}

// Searches the ways to split a team into two crews, for `divide`.

part of halves

// Tries each way to split the workers, from the most even to the least, and takes the first that
// works all the way down.
fn cut_into(take region: Region, count: Workers) -> Tree? {
  claim if result is some(tree) { tree.divides(old region, count) and tree.tiles(old region) }
  claim if result is some(tree) { tree.splits_at_each_cut() }
  claim if halves_to_one(count) { result is some(tree) and tree.is_balanced() }
  claim terminates
  decreases count

  if count == 1 { return :leaf(region) }

  var smaller = count / 2
  spec var last_tried = smaller + 1
  while smaller >= 1 {
    // A power of two never gets past its first split.
    invariant not halves_to_one(count) or smaller == count / 2

    // Only splits that have no fair line are skipped.
    invariant region.has_no_fair_line(count, smaller + 1, last_tried - 1)
    decreases smaller

    spec last_tried = smaller
    crews = split(count, smaller)
    Cut { line, left, right } = region.fair_cut(crews) else {
      smaller = region.next_to_try(count, smaller)
      continue
    }

    spec cut = Cut { line, left, right }

    // allow(deep-input): a crew is only small once every more even split has been tried and failed.
    if cut_into(left, crews.left) is some(left_tree)
        and cut_into(right, crews.right) is some(right_tree) {
      proof fork_divides(region, crews, cut, left_tree, right_tree)
      return :fork(line, left_tree, right_tree)
    }

    smaller -= 1
  }

  none
}

fn split(count: Workers, left_crew: Workers) -> Crews {
  require left_crew < count

  Crews { left: left_crew, right: count - left_crew }
}

// Returns the next size for the left crew after one that had no fair line, or 0 if there's none.
// Such sizes tend to come in long runs, so it rules out twice as many at a time while it can.
fn Region.next_to_try(self, count: Workers, refused: Workers) -> Int {
  require refused < count

  claim 0 <= result < refused
  claim @has_no_fair_line(count, result + 1, refused - 1)

  (red, blue) = (copy_points(@red), copy_points(@blue))
  var next = refused - 1, run = 2
  while next >= 2 {
    invariant 0 <= next < refused and 2 <= run <= 2 * (refused - next)

    // Each run that's ruled out adjoins the one before, so no size is left unaccounted for.
    invariant @has_no_fair_line(count, next + 1, refused - 1)
    decreases next

    last = max(next - run + 1, 1)
    if not search.rules_out(split(count, last), split(count, next), red, blue) { break }

    (next, run) = (last - 1, 2 * (next - last + 1))
  }

  next
}

// The terms in which claims say how a cut or a tree shares out the members.
//
// "Halved" is about equal crews, and "fair" is about any two. Each term for fairness is named for
// what it judges: counts and a line in cutting/crews.stet, and here two sides, a cut and a tree.

part of halves

// No member is strictly on the wrong side.
pub spec fn are_on_own_sides(line: Line, left: [Member], right: [Member]) -> Bool {
  (every member in left { line.offset(member.point) >= 0 })
    and (every member in right { line.offset(member.point) <= 0 })
}

// The same, and those on the line went left in order of x, then y, then index.
pub spec fn are_on_own_sides_in_order(line: Line, left: [Member], right: [Member]) -> Bool {
  are_on_own_sides(line, left, right) and splits_ties_in_order(line, left, right)
}

// The sides' counts differ by at most one, and no member is strictly on the wrong side.
pub spec fn are_halved(line: Line, left: [Member], right: [Member]) -> Bool {
  -1 <= left.size - right.size <= 1 and are_on_own_sides(line, left, right)
}

// The line halves these members, and they're assigned to its sides by the fixed rule.
pub spec fn are_halved_by_rule(line: Line, kind: Kind, left: [Member], right: [Member]) -> Bool {
  count = left.size + right.size
  line.halves(points_of(left + right))
    and are_halved(line, left, right)
    and splits_ties_in_order(line, left, right)
    and left.size == if kind == :red { (count + 1) / 2 } else { count / 2 }
}

// The two sides' members are fair to the crews, and if those are equal, both kinds are halved.
spec fn are_fair_sides(
  crews: Crews,
  line: Line,
  left_red: [Member],
  left_blue: [Member],
  right_red: [Member],
  right_blue: [Member],
) -> Bool {
  crews.are_fair_counts(
    left_red.size,
    left_blue.size,
    left_red.size + right_red.size,
    left_blue.size + right_blue.size,
  )
    and are_on_own_sides_in_order(line, left_red, right_red)
    and are_on_own_sides_in_order(line, left_blue, right_blue)
    and if crews.left == crews.right {
      are_halved_by_rule(line, :red, left_red, right_red)
        and are_halved_by_rule(line, :blue, left_blue, right_blue)
    }
}

// The cut's sides are fair, and between them they have just the whole's members and area.
spec fn Cut.is_fair_cut_of(self, whole: Region, crews: Crews) -> Bool {
  is_permutation(@left.red + @right.red, whole.red)
    and is_permutation(@left.blue + @right.blue, whole.blue)
    and are_fair_sides(crews, @line, @left.red, @left.blue, @right.red, @right.blue)
    and @splits(whole)
}

// The left side has as many red points as the line fairly allows, and then as few blue ones.
spec fn Cut.rounds_by_rule(self, whole: Region, crews: Crews) -> Bool {
  (red, blue) = (points_of(whole.red), points_of(whole.blue))
  crews.get_most_red_fewest_blue(@line, red, blue, @left.red.size, @left.blue.size)
}

// Some line can give the left crew fair counts, with no member strictly on the wrong side.
spec fn Region.has_fair_line(self, crews: Crews) -> Bool {
  (red, blue) = (points_of(@red), points_of(@blue))
  any line: Line {
    any red_count: Int {
      any blue_count: Int {
        crews.can_get_fair_counts(line, red, blue, red_count, blue_count)
      }
    }
  }
}

// No line is fair to any split of this count whose left crew is from low to high.
spec fn Region.has_no_fair_line(self, count: Int, low: Int, high: Int) -> Bool {
  every crews: Crews {
    if crews.left + crews.right == count and low <= crews.left <= high { not @has_fair_line(crews) }
  }
}

// Each line is fair to the workers on its two sides, and the smaller crew is on its left.
pub spec fn Tree.has_fair_cuts(self) -> Bool {
  match self {
    :leaf(_) => true
    :fork(line, left, right) => 1 <= left.leaves().size <= right.leaves().size <= most_workers
      and are_fair_sides(
        Crews { left: left.leaves().size, right: right.leaves().size },
        line,
        left.red(),
        left.blue(),
        right.red(),
        right.blue(),
      )
      and left.has_fair_cuts()
      and right.has_fair_cuts()
  }
}

pub spec fn Region.load(self) -> Int { @red.size + @blue.size }

// The load is the total divided by the count, rounded up or down.
pub spec fn is_even_share(load: Int, total: Int, count: Int) -> Bool {
  (load - 1) * count < total < (load + 1) * count
}

// Fair cuts share the whole's members among this many regions, and each gets an even share.
pub spec fn Tree.divides(self, whole: Region, count: Int) -> Bool {
  @leaves().size == count
    and is_permutation(@red(), whole.red)
    and is_permutation(@blue(), whole.blue)
    and @has_fair_cuts()
    and (every region in @leaves() { is_even_share(region.red.size, whole.red.size, count) })
    and (every region in @leaves() { is_even_share(region.blue.size, whole.blue.size, count) })
    and (every region in @leaves() { is_even_share(region.load(), whole.load(), count) })
}

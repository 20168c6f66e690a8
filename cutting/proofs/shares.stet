// How rounded shares add up, and how they change when the crews change places.

part of crews

pub proof fn shares_are_rounded(crews: Crews, total: Int) {
  spec (workers, parts) = (crews.left + crews.right, total * crews.left)

  require total >= 0

  claim crews.least(total) * workers <= parts < (crews.least(total) + 1) * workers
  claim (crews.most(total) - 1) * workers < parts <= crews.most(total) * workers
}

proof fn share_is_within(crews: Crews, total: Int) {
  require total >= 0

  claim 0 <= crews.least(total) <= crews.most(total) <= min(total, crews.least(total) + 1)
  claim total == 0 or crews.most(total) > 0
}

// One kind's share rounded down and the other's rounded up always make a fair total.
pub proof fn shares_add_up(crews: Crews, a: Int, b: Int) {
  require a >= 0, b >= 0

  claim crews.least(a) + crews.least(b) <= crews.least(a + b)
  claim crews.least(a + b) <= crews.least(a) + crews.most(b) <= crews.most(a + b)
  claim crews.least(a + b) <= crews.most(a) + crews.least(b) <= crews.most(a + b)
  claim crews.most(a + b) <= crews.most(a) + crews.most(b)
  claim 0 <= crews.least(a) <= crews.most(a) <= min(a, crews.least(a) + 1)
  claim 0 <= crews.least(b) <= crews.most(b) <= min(b, crews.least(b) + 1)

  shares_are_rounded(crews, a)
  shares_are_rounded(crews, b)
  shares_are_rounded(crews, a + b)
  share_is_within(crews, a)
  share_is_within(crews, b)
}

pub proof fn shares_grow_with_crews(smaller: Crews, larger: Crews, total: Int) {
  require total >= 0

  claim if larger.give_left_at_least(smaller) {
    smaller.least(total) <= larger.least(total) and smaller.most(total) <= larger.most(total)
  }
}

pub proof fn equal_crews_halve(crews: Crews, total: Int) {
  require total >= 0, crews.left == crews.right

  claim crews.least(total) == total / 2 and crews.most(total) == (total + 1) / 2
}

proof fn right_crew_gets_the_rest(crews: Crews, total: Int) {
  require total >= 0

  claim crews.swapped().least(total) == total - crews.most(total)
  claim crews.swapped().most(total) == total - crews.least(total)
}

pub proof fn sides_add_up(line: Line, red: [Point], blue: [Point]) {
  claim line.count_left(red + blue) == line.count_left(red) + line.count_left(blue)
  claim line.count_right(red + blue) == line.count_right(red) + line.count_right(blue)
  claim line.count_left(red) + line.count_right(red) <= red.size
  claim line.count_left(blue) + line.count_right(blue) <= blue.size
}

// A line that's fair to the crews the other way around is fair to them when it's turned around.
pub proof fn reversing_swaps_crews(crews: Crews, line: Line, red: [Point], blue: [Point]) {
  require crews.swapped().is_fair_line(line, red, blue)

  claim crews.is_fair_line(line.reversed(), red, blue)

  reversing_swaps_shares(crews, line, red)  // The other two loads go the same way.
}

proof fn reversing_swaps_shares(crews: Crews, line: Line, points: [Point]) {
  require crews.swapped().can_share(line, points)

  claim crews.can_share(line.reversed(), points)

  right_crew_gets_the_rest(crews, points.size)
}

pub proof fn fair_counts_need_a_fair_line(crews: Crews, red: [Point], blue: [Point]) {
  require every line: Line { not crews.is_fair_line(line, red, blue) }

  claim every line: Line {
    every red_count: Int {
      every blue_count: Int {
        not crews.can_get_fair_counts(line, red, blue, red_count, blue_count)
      }
    }
  }
}

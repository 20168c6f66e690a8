// What makes a cut fair between two crews, and how many points of each kind the left one gets.

part proofs/shares

import ../geometry/line { Line, Point }

// Even an empty region takes about 600 bytes, so without a limit a slip could use up the memory.
pub const most_workers = 1_048_576

pub type Workers = Int where 1 <= it <= most_workers

// The number of workers on each side of a cut.
pub data Crews { left: Workers, right: Workers }

// The left crew's exact share of some points, rounded down and up.
pub data RoundedShare { least: Size, most: Size }

// How many points of each kind go to the left crew.
pub data Counts { red: Size, blue: Size }

pub fn Crews.swapped(self) -> Crews { Crews { left: @right, right: @left } }

pub fn Crews.share(self, total: Size) -> RoundedShare {
  claim result.least == @least(total) and result.most == @most(total)

  (parts, workers) = (i128(total) * @left, i128(@left + @right))
  RoundedShare { least: Int(parts / workers), most: Int((parts + workers - 1) / workers) }
}

// The fixed rule for rounding: the left crew gets as many red points as it fairly can with this
// line, and then as few blue ones.
pub fn Crews.left_counts(self, line: Line, red: [Point], blue: [Point]) -> Counts {
  proved require @is_fair_line(line, red, blue)

  claim @get_most_red_fewest_blue(line, red, blue, result.red, result.blue)

  proof shares_add_up(self, red.size, blue.size)
  proof sides_add_up(line, red, blue)
  prove red.count(point => line.side_of(point) != :right) == red.size - line.count_right(red)
  prove blue.count(point => line.side_of(point) == :left) == line.count_left(blue)
  both = @share(red.size + blue.size)
  most_red = min(@share(red.size).most, red.count(point => line.side_of(point) != :right))
  least_blue = max(@share(blue.size).least, blue.count(point => line.side_of(point) == :left))
  red_count = min(most_red, both.most - least_blue)
  Counts { red: red_count, blue: max(least_blue, both.least - red_count) }
}

// The left crew's exact share, rounded down.
pub spec fn Crews.least(self, total: Int) -> Int {
  opaque

  total * @left / (@left + @right)
}

// The same, rounded up.
pub spec fn Crews.most(self, total: Int) -> Int {
  opaque

  (total * @left + @left + @right - 1) / (@left + @right)
}

// These crews split the same team as the others, and their left one is no smaller.
pub spec fn Crews.give_left_at_least(self, other: Crews) -> Bool {
  @left + @right == other.left + other.right and @left >= other.left
}

pub spec fn Crews.are_between(self, smallest: Crews, largest: Crews) -> Bool {
  @give_left_at_least(smallest) and largest.give_left_at_least(self)
}

// The left side's count of red, of blue and of both together are each its share, rounded.
pub spec fn Crews.are_fair_counts(self, red: Int, blue: Int, all_red: Int, all_blue: Int) -> Bool {
  @least(all_red) <= red <= @most(all_red)
    and @least(all_blue) <= blue <= @most(all_blue)
    and @least(all_red + all_blue) <= red + blue <= @most(all_red + all_blue)
}

// These counts are fair, and the left side can have them with no point strictly on the wrong side.
pub spec fn Crews.can_get_fair_counts(
  self,
  line: Line,
  red: [Point],
  blue: [Point],
  red_count: Int,
  blue_count: Int,
) -> Bool {
  @are_fair_counts(red_count, blue_count, red.size, blue.size)
    and line.can_leave(red, red_count)
    and line.can_leave(blue, blue_count)
}

// Of all the counts that the left side can have, these have the most red, and then the fewest blue.
pub spec fn Crews.get_most_red_fewest_blue(
  self,
  line: Line,
  red: [Point],
  blue: [Point],
  red_count: Int,
  blue_count: Int,
) -> Bool {
  @can_get_fair_counts(line, red, blue, red_count, blue_count) and every other_red: Int {
    every other_blue: Int {
      if @can_get_fair_counts(line, red, blue, other_red, other_blue) {
        other_red < red_count or (other_red == red_count and other_blue >= blue_count)
      }
    }
  }
}

// The line can give the left crew its share of these points, rounded one way or the other.
pub spec fn Crews.can_share(self, line: Line, points: [Point]) -> Bool {
  line.count_left(points) <= @most(points.size)
    and line.count_right(points) <= points.size - @least(points.size)
}

// The line can share out red, blue and both together. That makes it fair, since `left_counts` then
// shares all three at once.
pub spec fn Crews.is_fair_line(self, line: Line, red: [Point], blue: [Point]) -> Bool {
  @can_share(line, red) and @can_share(line, blue) and @can_share(line, red + blue)
}

import random
import ../tests/support/fairness { chosen_counts }
import ../tests/support/helpers { at }

expect Crews { left: 2, right: 3 }.share(10) == RoundedShare { least: 4, most: 4 }
expect Crews { left: 2, right: 3 }.share(11) == RoundedShare { least: 4, most: 5 }
expect Crews { left: most_workers - 1, right: 1 }.share(1 << 56).least == (1 << 56) - (1 << 36)

test "the left crew gets the most red that's fair, and then the fewest blue" {
  crews = Crews { left: each(1..=4), right: each(1..=4) }
  line = Line.vertical(0)
  var rng = random.new(1), fair_lines = 0
  for _ in 0..500 {
    red = List.filled_by(rng.below(8), y => at(rng.below(3) - 1, y))
    blue = List.filled_by(rng.below(8), y => at(rng.below(3) - 1, y))
    expected = chosen_counts(line, red, blue, crews.left, crews.right) else continue
    counts = crews.left_counts(line, red, blue)
    expect (counts.red, counts.blue) == expected
    fair_lines += 1
  }

  expect fair_lines > 50
}

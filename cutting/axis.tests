import ../tests/support/fairness { Crew, is_fair }
import ../tests/support/helpers { Cell, on_grid }

type Small = Int where 0 <= it <= 5

fn halves_at(numbers: [Small], at: Int) -> Bool {
  2 * numbers.count(n => n < at) <= numbers.size and 2 * numbers.count(n => n > at) <= numbers.size
}

test "the span has just the coordinates that halve both sets" (red: [Small], blue: [Small]) {
  span = Axis.y.halving_span(red.map(y => Point { x: 9, y }), blue.map(y => Point { x: -9, y }))
  for at in -1..=6 {
    is_in_span = span is some(found) and found.low <= at <= found.high
    expect is_in_span == (halves_at(red, at) and halves_at(blue, at))
  }
}

test "the span has just the coordinates that are fair" (
  red: [Cell],
  blue: [Cell],
  left: Crew,
  right: Crew,
  axis: Axis,
) {
  span = axis.fair_span(Crews { left, right }, on_grid(red), on_grid(blue))
  for at in -1..=5 {
    is_in_span = span is some(found) and found.low <= at <= found.high
    expect is_in_span == is_fair(axis.line_at(at), on_grid(red), on_grid(blue), left, right)
  }
}

expect Span { low: Int.min_value(), high: Int.max_value() }.middle() == -1
expect Span { low: Int.max_value() - 2, high: Int.max_value() }.middle() == Int.max_value() - 1

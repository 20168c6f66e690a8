import ../tests/support/helpers { at }

test "a crossing is given in lowest terms" {
  corner = Crossing.new(
    Line { from: at(0, 0), to: at(-6, 3) },
    Line { from: at(-3, 0), to: at(-3, -2) },
  ).corner()
  expect "{corner}" == "(-3, 3/2)"
  expect corner.x.to_float() == -3.0 and corner.y.to_float() == 1.5
}

test "the diagonals of the largest square cross just off the origin" {
  (low, high) = (Int.min_value(), Int.max_value())
  rising = Line { from: at(low, low), to: at(high, high) }
  falling = Line { from: at(high, low), to: at(low, high) }
  expect "{Crossing.new(rising, falling).corner()}" == "(-1/2, -1/2)"
}

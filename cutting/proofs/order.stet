// Why the order of the points makes no difference to the line.

part of search

pub proof fn reordering_keeps_line(
  red: [Point],
  blue: [Point],
  same_red: [Point],
  same_blue: [Point],
) {
  require is_permutation(same_red, red), is_permutation(same_blue, blue)

  claim halving_line(same_red, same_blue) == halving_line(red, blue)

  prove in_order(same_red) == in_order(red)
  prove in_order(same_blue) == in_order(blue)

  // The same vertical lines halve the red points.
  prove every at: Int { Axis.x.halves_at(same_red, at) == Axis.x.halves_at(red, at) }

  // So it is with the blue ones.
  prove every at: Int {
    Axis.x.halves_at(same_blue, at) == Axis.x.halves_at(blue, at)
  }

  if Axis.x.halving_span(red, blue) returns span
      and Axis.x.halving_span(same_red, same_blue) returns same_span {
    // The two spans then have the same coordinates, and so the same middle.
    prove every at: Int { is_in(span, at) == is_in(same_span, at) }
    same_coordinates(span, same_span)
  }
}

spec fn is_in(span: Span?, at: Int) -> Bool {
  opaque

  span is some(found) and found.has(at)
}

proof fn same_coordinates(a: Span?, b: Span?) {
  require every at: Int { is_in(a, at) == is_in(b, at) }

  claim a == b

  if a is some(span) { prove is_in(a, span.low) and is_in(a, span.high) }
  if b is some(span) { prove is_in(b, span.low) and is_in(b, span.high) }
}

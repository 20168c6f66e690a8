// Why the search ends, whichever pivots it draws. A round that drops no candidate narrows the wedge
// to one in which fewer pairs of points swap places.

part of search

spec fn Wedge.swaps_with(self, a: Point, points: [Point]) -> Int { points.count(b => @swaps(a, b)) }

spec fn Wedge.swap_count(self, points: [Point]) -> Int {
  claim result >= 0

  points.sum(a => @swaps_with(a, points))
}

proof fn parts_have_fewer_swaps(wedge: Wedge, middle: Line, points: [Point]) {
  require wedge.swaps(middle.from, middle.to), points.has(middle.from), points.has(middle.to)
  require wedge.start.turn_to(middle) > 0, middle.turn_to(wedge.end) > 0, wedge.has(middle)

  claim Wedge { ..wedge, start: middle }.swap_count(points) < wedge.swap_count(points)
  claim Wedge { ..wedge, end: middle }.swap_count(points) < wedge.swap_count(points)

  drift_is_change_of_level(middle, middle.from, middle.to)
  prove level(middle, middle.from) == level(middle, middle.to)
  prove every a in points {
    every b in points {
      if Wedge { ..wedge, start: middle }.swaps(a, b)
          or Wedge { ..wedge, end: middle }.swaps(a, b) {
        wedge.swaps(a, b)
      }
    }
  } by {
    if wedge.keeps_order(a, b) { order_holds_inside(wedge, middle, a, b) }
    if wedge.keeps_order(b, a) { order_holds_inside(wedge, middle, b, a) }
  }

  one_swap_fewer(wedge, Wedge { ..wedge, start: middle }, middle, points)
  one_swap_fewer(wedge, Wedge { ..wedge, end: middle }, middle, points)
}

proof fn one_swap_fewer(wedge: Wedge, part: Wedge, pair: Line, points: [Point]) {
  require every a in points {
    every b in points {
      if part.swaps(a, b) { wedge.swaps(a, b) }
    }
  }

  require points.has(pair.from), points.has(pair.to)
  require wedge.swaps(pair.from, pair.to), not part.swaps(pair.from, pair.to)

  claim part.swap_count(points) < wedge.swap_count(points)

  prove part.swaps_with(pair.from, points) < wedge.swaps_with(pair.from, points)
}

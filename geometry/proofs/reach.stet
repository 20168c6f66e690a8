// Why each line that's chosen for a cut meets its polygon, and so leaves something on both sides.

part of polygon

proof fn hull_is_in_range(points: [Point]) {
  claim every spot: Spot { not is_within(points, spot) or is_in_int_range(spot) } by {
    (low, high) = (Int.min_value(), Int.max_value())
    square_offsets(low, spot)
    square_offsets(high, spot)
    reversing_negates(Line.vertical(low), spot)
  }
}

proof fn corners_are_covered(shape: Polygon) {
  claim every at, edge in shape.edges {
    every spot: Spot {
      not is_corner(spot, previous(shape.edges, at), edge) or shape.covers(spot)
    }
  } by {
    if is_corner(spot, previous(shape.edges, at), edge) {
      prove every other in shape.edges { spot_offset(other, spot) >= 0 } by {
        corner_offsets_agree(other, previous(shape.edges, at), edge, spot)
      }
    }
  }
}

proof fn spot_reaches(shape: Polygon, spot: Spot, line: Line) {
  require shape.covers(spot)

  claim if spot_offset(line, spot) >= 0 { shape.reaches_left_of(line) }
  claim if spot_offset(line, spot) <= 0 { shape.reaches_left_of(flipped(line)) }
}

proof fn corner_reaches_point(shape: Polygon, spot: Spot, point: Point) {
  require shape.covers(spot), is_near(spot, point)

  claim shape.reaches_bounds(Bounds { low: point, high: point })
}

pub proof fn own_edge_meets(shape: Polygon, edge: Line) {
  require shape.edges.has(edge)

  claim shape.meets(edge)

  at = shape.edges.find(edge) else return
  spot = corner_of(previous(shape.edges, at), edge)
  corners_are_covered(shape)
  spot_reaches(shape, spot, edge)
}

// A halving line has a point on it or on each side, so it can't miss a shape that holds any.
pub proof fn halving_line_meets(shape: Polygon, line: Line, points: [Point]) {
  require points.size > 0, line.halves(points), every point in points { shape.holds(point) }

  claim shape.meets(line)

  prove every point in points {
    (line.offset(point) < 0 or shape.reaches_left_of(line))
      and (line.offset(point) > 0 or shape.reaches_left_of(flipped(line)))
  } by {
    holding_is_covering(shape.edges, point)
  }

  prove any point in points { line.offset(point) >= 0 }
  prove any point in points { line.offset(point) <= 0 }
}

pub proof fn line_through_meets(shape: Polygon, line: Line, points: [Point]) {
  require every point in points { shape.holds(point) }
  require any point in points { line.offset(point) == 0 }

  claim shape.meets(line)

  point = points.first_where(point => line.offset(point) == 0) else return
  halving_line_meets(shape, line, [point])
}

proof fn some_corner_is_kept(shape: Polygon, line: Line) {
  require shape.reaches_left_of(line)

  claim any at in 0..shape.edges.size { not starts_right_of(shape.edges, at, line) }

  (edges, back) = (shape.edges, flipped(line))
  ring_faces_every_way(edges, back)
  prove every at, edge in edges {
    every spot: Spot {
      if passes(edges, at, back) and shape.covers(spot) and spot_offset(line, spot) >= 0 {
        not starts_right_of(edges, at, line)
      }
    }
  } by {
    corner = corner_of(previous(edges, at), edge)
    prove line.reversed() == back
    reversing_negates(line, corner)
    corner_offsets_agree(back, previous(edges, at), edge, corner)
    corner_is_furthest(back, previous(edges, at), edge, spot)
  }
}

// The step that both searches are made of: sorting candidates out by a pivot, and seeing where that
// leaves their median throughout a wedge.

part of search

// Where a point is, as seen from a pivot. The first three hold in every direction inside a wedge.
// A point that changes sides comes with the direction in which it does so.
type Placing = right | same | left | crosses(Line)

// The candidates, sorted out by where they are from a pivot, and the median's place among them all.
type Groups {
  wedge: Wedge,
  pivot: Point,
  right: List<Point>,
  repeats: List<Point>,
  left: List<Point>,
  crossing: List<Point>,
  rank: Size,
}
  claim @wedge.sorts_out(@pivot, @right, @repeats, @left, @crossing)

fn Candidates.grouped(self, wedge: Wedge, pivot: Point) -> Groups {
  claim result.divide(self) and result.wedge == wedge and result.pivot == pivot
  claim result.repeats.size > 0 or not @points.has(pivot)

  var right = List<Point>(), repeats = List<Point>(), left = List<Point>(), crossing = List<Point>()
  for at, point in @points {
    invariant is_permutation(right + repeats + left + crossing, @points[..at])

    match wedge.placing(point, pivot) {
      :right => right.push(point)
      :same => repeats.push(point)
      :left => left.push(point)
      :crosses(_) => crossing.push(point)
    }
  }

  Groups { wedge, pivot, right, repeats, left, crossing, rank: @rank }
}

inline fn Wedge.placing(self, point: Point, pivot: Point) -> Placing {
  claim (result is :right | :same) == @keeps_order(point, pivot)
  claim (result is :left | :same) == @keeps_order(pivot, point)
  claim if result is :crosses(direction) {
    @swaps(direction.from, direction.to)
      and ((direction.from, direction.to) == (pivot, point)
        or (direction.from, direction.to) == (point, pivot))
  }

  claim if @swaps(point, pivot) or @swaps(pivot, point) { result is :crosses(_) }
  claim if point == pivot { result is :same }

  match (@start.side_of_step(pivot, point), @end.side_of_step(pivot, point)) {
    (:left, :right) => :crosses(Line { from: pivot, to: point })
    (:right, :left) => :crosses(Line { from: point, to: pivot })
    (:on, :on) => :same
    (:left, _) | (_, :left) => :left
    (:right, _) | (_, :right) => :right
  }
}

// These say where the median is from the pivot, in the directions strictly inside the wedge. Any
// number of the crossing points may be on the pivot's right.
fn Groups.is_always_right(self) -> Bool { @rank < @right.size }

fn Groups.is_never_left(self) -> Bool { @rank < @right.size + @repeats.size }

fn Groups.is_never_right(self) -> Bool { @rank >= @right.size + @crossing.size }

fn Groups.is_always_left(self) -> Bool { @rank >= @right.size + @crossing.size + @repeats.size }

fn Groups.is_always_level(self) -> Bool { @is_never_right() and @is_never_left() }

// Returns the direction in which a random one of the crossing points passes the pivot.
fn Groups.draw_crossing(self, edit rng: Rng) -> Line? {
  claim match result {
    some(direction) => @wedge.swaps(direction.from, direction.to)
      and (@crossing + [@pivot]).has(direction.from)
      and (@crossing + [@pivot]).has(direction.to)
    none => @crossing.is_empty()
  }

  if @wedge.placing(try rng.choice(@crossing), @pivot) is :crosses(direction) {
    direction
  } else {
    none
  }
}

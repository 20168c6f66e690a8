import big { Integer }

test "west is to the left of a vertical line, and north is to the left of a horizontal one" {
  expect Line.vertical(3).side_of(Point { x: 2, y: 9 }) == :left
  expect Line.vertical(3).side_of(Point { x: 3, y: 9 }) == :on
  expect Line.vertical(3).side_of(Point { x: 4, y: 9 }) == :right
  expect Line.horizontal(3).side_of(Point { x: 9, y: 4 }) == :left
  expect Line.horizontal(3).reversed().side_of(Point { x: 9, y: 4 }) == :right
}

fn plain_side_of_step(line: Line, start: Point, end: Point) -> Side {
  leftward = difference(line.to.x, line.from.x).mul(difference(end.y, start.y))
  rightward = difference(line.to.y, line.from.y).mul(difference(end.x, start.x))
  match leftward.compare(rightward) {
    1 => :left
    0 => :on
    else => :right
  }
}

fn difference(a: Int, b: Int) -> Integer { Integer.from_int(a).sub_int(b) }

test "sides agree with big integers" (line: Line, start: Point, end: Point) {
  expect line.side_of_step(start, end) == plain_side_of_step(line, start, end)
}

test "sides agree with big integers at the ends of Int's range" {
  ends = [Int.min_value(), Int.min_value() + 1, Int.max_value() - 1, Int.max_value()]
  var points = List<Point>()
  for x in ends { points.append(ends.map(y => Point { x, y })) }

  for from in points {
    for to in points.filter(point => point != from) {
      line = Line { from, to }
      for start in points {
        expect points.all(
          end => line.side_of_step(start, end) == plain_side_of_step(line, start, end)
        )
      }
    }
  }
}

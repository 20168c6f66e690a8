// Divides three towns of a million homes in all among 297 workers, which only works after a hundred
// splits that don't, and prints how long it takes.

import halves { Line, NoFairLine, Point, Region }

const reach = 288

fn town(east: Int) -> List<Point> {
  side = 2 * reach + 1
  List.filled_by(side * side, cell => Point {
    x: east + cell % side - reach,
    y: cell / side - reach,
  })
}

fn refuses(whole: Region, left_crew: Int, right_crew: Int) -> Bool {
  _ = whole.cut_for(left_crew, right_crew) catch NoFairLine(_) { return true }
  false
}

fn main() -> u8 {
  (low, high) = (-1_000_000_000, 1_000_000_000)
  boundary = [(low, low), (high, low), (high, high), (low, high)].map(((x, y)) => Point { x, y })
  centers = [0, 2000, 4000]
  shops = centers.flat_map(x => List.filled(99, Point { x, y: 0 }))
  whole = Region.new(shops, centers.flat_map(x => town(x)), boundary)
  if not refuses(whole, 130, 167) or whole.cut_for(99, 198).line != Line.vertical(1000) {
    Log.line("the towns weren't cut between them, and only there")
    return 1
  }

  start = Clock.monotonic()
  regions = whole.divide(297).regions()
  Console.print("among 297: {Clock.monotonic() - start}")
  if regions.size != 297
      or not regions.all(region => region.red.size == 1 and region.blue.size is 3362 | 3363) {
    Log.line("the towns weren't divided evenly")
    return 1
  }

  0
}

// Divides three towns of a million homes in all among 297 workers, which only works after a hundred
// splits that don't, and prints how long it takes.

import halves { Line, NoFairLine, Point, Region }

import ./support/towns { at, box, grid }

fn refuses(whole: Region, left_crew: Int, right_crew: Int) -> Bool {
  _ = whole.cut_for(left_crew, right_crew) catch NoFairLine(_) { return true }
  false
}

fn main() -> u8 {
  centers = [at(0, 0), at(2000, 0), at(4000, 0)]
  shops = centers.flat_map(center => List.filled(99, center))
  homes = centers.flat_map(center => grid(center, 288))
  whole = Region.new(shops, homes, box(-1_000_000_000, 1_000_000_000))
  if not refuses(whole, 130, 167) or whole.cut_for(99, 198).line != Line.vertical(1000) {
    Log.line("the towns weren't cut between them, and only there")
    return 1
  }

  start = Clock.monotonic()
  regions = whole.divide(297).regions()
  Console.print("among 297: {Clock.monotonic() - start}")
  if regions.size != 297
      or not regions.all(region => region.red.size == 1 and region.blue.size is 3362 | 3363) {
    Log.line("the towns weren't divided evenly")
    return 1
  }

  0
}

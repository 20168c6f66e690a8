// Divides points among the two largest counts that are allowed, and prints how long each takes.

import halves { Point, Region }
import random

fn main() -> u8 {
  boundary = [(0, 0), (1000, 0), (1000, 1000), (0, 1000)].map(((x, y)) => Point { x, y })
  var rng = random.new(1)
  points = List.filled_by(100_000, _ => Point { x: rng.below(1000), y: rng.below(1000) })
  whole = Region.new(points[..40_000], points[40_000..], boundary)
  for count in [1_048_575, 1_048_576] {
    start = Clock.monotonic()
    loads = whole.divide(count).regions().map(region => region.red.size + region.blue.size)
    Console.print("among {count}: {Clock.monotonic() - start}")
    if loads.size != count or loads.sum() != points.size or loads.any(load => load > 1) {
      Log.line("the points weren't divided evenly among {count}")
      return 1
    }
  }

  0
}

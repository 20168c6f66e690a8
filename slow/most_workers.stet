// Divides points among the two largest counts that are allowed, and prints how long each takes.

import halves { Point, Region }
import random

import ../test/support/towns { box, in_square }

fn main() -> u8 {
  var rng = random.new(1)
  points = in_square(100_000, 999, edit rng)
  whole = Region.new(points[..40_000], points[40_000..], box(0, 1000))
  for count in [1_048_575, 1_048_576] {
    start = Clock.monotonic()
    loads = whole.divide(count).regions().map(region => region.red.size + region.blue.size)
    Console.print("among {count}: {Clock.monotonic() - start}")
    if loads.size != count or loads.sum() != points.size or loads.any(load => load > 1) {
      Log.line("the points weren't divided evenly among {count}")
      return 1
    }
  }

  0
}

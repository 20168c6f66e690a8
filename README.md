# halves
Divides space among workers when two kinds of load both have to come out even. Give it two sets of
integer points, called red and blue, and a convex boundary. It finds a ham-sandwich cut, which is one
straight line that halves both sets, and repeats that to make a tree of cuts and convex regions.

Add it to your program with `stet add PATH/TO/THIS/FOLDER geometry/halves`.

```stet
import geometry/halves { Point, Region }

fn at(x: Int, y: Int) -> Point { Point { x, y } }

fn main() {
  shops = [at(1, 1), at(2, 7), at(4, 3), at(8, 2)]
  homes = [at(1, 4), at(3, 9), at(5, 6), at(6, 1), at(7, 8), at(9, 5), at(9, 9), at(9, 9)]
  town = [at(0, 0), at(10, 0), at(10, 10), at(0, 10)]

  tree = Region.new(shops, homes, town).divide(4)
  for region in tree.regions() {
    shop_numbers = region.red.map(member => member.index)
    home_numbers = region.blue.map(member => member.index)
    Console.print("shops {shop_numbers}, homes {home_numbers} in {region.corners()}")
  }
}
```
```text
shops [1], homes [1, 4] in [(6, 6), (10, 10), (0, 10), (0, 6)]
shops [0], homes [0, 2] in [(0, 0), (6, 6), (0, 6)]
shops [2], homes [6, 7] in [(10, 27/5), (10, 10), (7/3, 7/3)]
shops [3], homes [3, 5] in [(0, 0), (10, 0), (10, 27/5), (7/3, 7/3)]
```

For a picture of a larger town, run the demo: `stet run demo/main.stet > town.svg`.

| Call | What it does |
|-|-|
| `Region.new(red, blue, boundary)` | Makes the whole region. The boundary's corners may go either way around. It fails with `BadBoundary` if that isn't convex or has no area, and with `Outside` if a point is beyond it. |
| `region.cut()` | Makes one cut, and returns its `line`, and its `left` and `right` regions. |
| `region.divide(count)` | Repeats the cut until there are `count` regions, and returns a `Tree`, which is a `:leaf(region)` or a `:fork(line, left, right)`. It fails with `BadRegionCount` unless `count` is a power of two. |
| `tree.regions()` | Lists the leaves, with each cut's left side before its right. |
| `region.red`, `region.blue` | The members. Each has its `point`, and its `index` in the list that you passed. |
| `region.corners()` | The corners, counterclockwise. Their `x` and `y` are exact fractions, with `numerator`, `denominator` and `to_float()`. |
| `region.contains(point)` | Says whether any point is inside the region or on its border. |
| `halving_line(red, blue)` | Finds just a line that halves both sets, with no boundary. |
| `line.side_of(point)` | Returns `:left`, `:on` or `:right`, looking from `line.from` to `line.to`, with y growing northward. |

A coordinate can be any Int, and nothing is rounded. Either set may be empty.

## Points on a cut
The points on a cut are taken in order of x, then y, then index. They go left until that side has its
share of their kind, and the rest go right. If a kind's count is odd, the extra red point goes left
and the extra blue one goes right. So repeats of one point can belong to different regions, and it's
the lists of members, not `contains`, that say whose a point on a border is.

## What to expect
- Regions can be long and thin. If the two kinds lie apart, every region has to reach both.
- A region can be just a segment or a point, with two corners or one. That happens when points are
  collinear, repeated or on the boundary, or when there are hardly any left to share.
- `Region.new` and a cut take close to linear time in the points and the corners. Dividing a million
  points among 1,024 regions took about two seconds and 100 MB. `contains` tries every edge.

## What's proved
All of this is proved for every input, with coordinates anywhere in Int's range. proved.stet follows
the caller's lists through `Region.new`, `divide` and `regions` to the regions that come back. The
proofs take the claims of Stet's own libraries as given, such as the arithmetic of big integers.

**The line**
- `halving_line` always ends, never panics, and returns a line that leaves at most half of each set
  strictly on either side. The line of every `cut`, and every line in a tree, does the same for the
  members that it divides.
- `halving_line` returns the same line for the same points, in any order.
- `side_of` is exact and never overflows.

**The members**
- After every cut, the two sides' counts differ by at most one for each kind, and no point is
  strictly on the wrong side. The points on the line are assigned by the rule above.
- `divide` makes as many regions as you ask for, and refuses just the counts that aren't powers of
  two. No region has two more than another, of either kind or of both together.
- Every point belongs to exactly one region, and that region `contains` it.

**The shapes.** These cover every point with fractional coordinates too, so no sliver can escape them.
- A new region is exactly the inside and the border of its boundary.
- Each part of a cut is all of the region that's on the line or on its side of it, and no more.
- The regions are convex. Together they cover the boundary and nothing beyond it, and a straight line
  runs between any two, so they share no area.
- `contains` is true of just the points in that shape, and never panics.

**What's accepted**
- `Region.new` accepts every boundary that goes once around a convex shape with some area. It refuses
  any that has corners on both sides of an edge, or on the left of one and the right of another.
- Given a boundary that it accepts, it fails only if a point is outside, and names the first one, red
  before blue.
- `Region.new`, `cut` and `divide` always end, and don't panic. That leaves out running out of
  memory, and running out of stack in `cut` and `divide`. Each line in a tree has as many regions on
  its left as on its right, so the tree is at most 62 levels deep.

The library's `select_nth` isn't proved to find a median. So its answer is **checked on every call**,
and a slower way that is proved would take over from a wrong one. The same goes for the binary search
that places a point in the boundary. Only the speed rests on them.

These are **only tested**, with exact arithmetic, on small grids full of ties, in slanted boundaries,
at the ends of Int's range and on random sets:
- `corners()` outlines the shape that the proofs are about, counterclockwise and in lowest terms, and
  `to_float()` is the nearest float. Neither is proved never to panic.
- A boundary that has no area, or goes around twice, is refused, and `BadBoundary` gives the right
  reason.
- Which line is chosen when several would do, and that `divide` makes the same cuts as repeated calls
  of `cut`.
- Reordering the points, or listing the boundary another way, changes no region.

Nothing is proved about time. test/large.stet measures it, and tests would run out of time if it grew
quadratically on a boundary with many corners, or on points arranged against the search's pivots.
Those pivots come from a SHA-256 digest of the points, so that nobody can know them in advance.

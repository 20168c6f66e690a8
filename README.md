# halves
Divides space among workers when two kinds of load both have to come out even. Give it two sets of
integer points, called red and blue, and a convex boundary. It finds a ham-sandwich cut, which is one
straight line that halves both sets, and repeats that to make a tree of cuts and convex regions.

Add it to your program with `stet add PATH/TO/THIS/FOLDER geometry/halves`.

```stet
import geometry/halves { Point, Region }

fn at(x: Int, y: Int) -> Point { Point { x, y } }

fn main() {
  shops = [at(1, 1), at(2, 7), at(4, 3), at(8, 2)]
  homes = [at(1, 4), at(3, 9), at(5, 6), at(6, 1), at(7, 8), at(9, 5), at(9, 9), at(9, 9)]
  town = [at(0, 0), at(10, 0), at(10, 10), at(0, 10)]

  tree = Region.new(shops, homes, town).divide(4)
  for region in tree.regions() {
    shop_numbers = region.red.map(member => member.index)
    home_numbers = region.blue.map(member => member.index)
    Console.print("shops {shop_numbers}, homes {home_numbers} in {region.corners()}")
  }
}
```
```text
shops [1], homes [1, 4] in [(6, 6), (10, 10), (0, 10), (0, 6)]
shops [0], homes [0, 2] in [(0, 0), (6, 6), (0, 6)]
shops [2], homes [6, 7] in [(10, 27/5), (10, 10), (7/3, 7/3)]
shops [3], homes [3, 5] in [(0, 0), (10, 0), (10, 27/5), (7/3, 7/3)]
```

For a picture of a larger town, run the demo: `stet run demo/main.stet > town.svg`.

| Call | What it does |
|-|-|
| `Region.new(red, blue, boundary)` | Makes the whole region. The boundary's corners may go either way around. It fails with `BadBoundary` if that isn't convex or has no area, and with `Outside` if a point is beyond it. |
| `region.cut()` | Makes one cut, and returns its `line`, and its `left` and `right` regions. |
| `region.divide(count)` | Repeats the cut until there are `count` regions, and returns a `Tree`, which is a `:leaf(region)` or a `:fork(line, left, right)`. It fails with `BadRegionCount` unless `count` is a power of two. |
| `tree.regions()` | Lists the leaves, with each cut's left side before its right. |
| `region.red`, `region.blue` | The members. Each has its `point`, and its `index` in the list that you passed. |
| `region.corners()` | The corners, counterclockwise. Their `x` and `y` are exact fractions, with `numerator`, `denominator` and `to_float()`. |
| `region.contains(point)` | Says whether any point is inside the region or on its border. |
| `halving_line(red, blue)` | Finds just a line that halves both sets, with no boundary. |
| `line.side_of(point)` | Returns `:left`, `:on` or `:right`, looking from `line.from` to `line.to`, with y growing northward. |

A coordinate can be any Int, and nothing is rounded. Either set may be empty.

## Points on a cut
The points on a cut are taken in order of x, then y, then index. They go left until that side has its
share of their kind, and the rest go right. If a kind's count is odd, the extra red point goes left
and the extra blue one goes right. So repeats of one point can belong to different regions, and it's
the lists of members, not `contains`, that say whose a point on a border is.

## What to expect
- Regions can be long and thin. If the two kinds lie apart, every region has to reach both.
- A region can be just a segment or a point, with two corners or one. That happens when points are
  collinear, repeated or on the boundary, or when there are hardly any left to share.
- A cut takes close to linear time. Dividing a million points among 1,024 regions took under two
  seconds and about 100 MB. `Region.new` tests each point against each edge of the boundary, which
  adds about two seconds for a million points and a thousand edges.

## What's proved
These hold of every call that returns, for every input.
- After every cut, the two sides' counts differ by at most one for each kind, and no point is
  strictly on the wrong side.
- `divide` makes as many regions as you ask for, and none has two more of either kind than another.
- Every point belongs to exactly one region, and that region `contains` it.
- `cut` assigns the points on its line by the rule above.
- `side_of` is exact and never overflows.

The balance rests on the line leaving at most half of each set strictly on either side. That is
**checked on every cut**, by a count that's proved right, and a line that failed it would be a panic.

These are **only tested**, with exact arithmetic, on small grids full of ties, at the ends of Int's
range and on random sets:
- The search always ends, and finds a line that passes the check. Nothing else panics.
- `divide` makes the same cuts as repeated calls of `cut`.
- The regions are convex and cover the boundary with no gap or overlap, and `corners()` outlines the
  same shape that `contains` tests.
- `Region.new` refuses just the boundaries and points that it should.

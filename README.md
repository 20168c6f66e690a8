# halves
This Stet package divides an area among workers when two kinds of load both have to come out even. For
example, it can give each courier in a town one convex region, with as many shops and as many homes as
any other courier has, to within one.

You give it two sets of integer points, called red and blue, and a convex boundary. It finds a
ham-sandwich cut, which is one straight line that halves both sets, and repeats that to make a tree of
cuts and regions. Where the workers can't be halved, a cut shares the points between two crews of
unequal sizes. The tree can then tell you whose region any address is in.

## Dividing a town
To make a program that uses the package, run these commands.

```sh
stet new couriers tool empty
cd couriers
stet add PATH/TO/THIS/FOLDER geometry/halves
```

Put this in src/main.stet, and run it with `stet run`. It divides four shops and eight homes among four
workers, and prints the lines that follow it.

```stet
import geometry/halves { Point, Region }

fn at(x: Int, y: Int) -> Point { Point { x, y } }

fn main() {
  shops = [at(1, 1), at(2, 7), at(4, 3), at(8, 2)]
  homes = [at(1, 4), at(3, 9), at(5, 6), at(6, 1), at(7, 8), at(9, 5), at(9, 9), at(9, 9)]
  town = [at(0, 0), at(10, 0), at(10, 10), at(0, 10)]

  tree = Region.new(shops, homes, town).divide(4)
  for region in tree.regions() {
    shop_numbers = region.red.map(member => member.index)
    home_numbers = region.blue.map(member => member.index)
    Console.print("shops {shop_numbers}, homes {home_numbers} in {region.corners()}")
  }

  for address in [at(5, 1), at(4, 4), at(11, 11)] {
    match tree.find_region(address) {
      some(index) => Console.print("{address} is in region {index}")
      none => Console.print("{address} is out of town")
    }
  }
}
```
```text
shops [1], homes [1, 4] in [(6, 6), (10, 10), (0, 10), (0, 6)]
shops [0], homes [0, 2] in [(0, 0), (6, 6), (0, 6)]
shops [2], homes [6, 7] in [(10, 27/5), (10, 10), (7/3, 7/3)]
shops [3], homes [3, 5] in [(0, 0), (10, 0), (10, 27/5), (7/3, 7/3)]
(5, 1) is in region 3
(4, 4) is in region 1
(11, 11) is out of town
```

For a picture of a larger town, run `stet run demo/main.stet > town.svg` in the package's folder.

## The calls
| Call | What it does |
|-|-|
| `Region.new(red, blue, boundary)` | Makes the whole region. The boundary's corners may go either way around. It fails with `BadBoundary` if that isn't convex or has no area, and with `Outside` if a point is beyond it. |
| `region.cut()` | Makes one cut that halves both kinds, and returns its `line`, and its `left` and `right` regions. |
| `region.cut_for(left_crew, right_crew)` | Makes one fair cut between two crews of these sizes, and returns the same. Equal crews get just what `cut` gives. It fails with `NoFairLine`, which has the sizes, if no straight line is fair. |
| `region.divide(count)` | Cuts until there are `count` regions, and returns a `Tree`, which is a `:leaf(region)` or a `:fork(line, left, right)`. It fails with `NoEvenDivision`, which has the count, if it finds no even division. That never happens for a power of two. |
| `tree.regions()` | Lists the leaves, with each cut's left side before its right. |
| `tree.find_region(point)` | Says which region any point belongs to, as an index in `tree.regions()`, counting from 0. It's `none` if the point is beyond the boundary. |
| `tree.directory()` | Makes a `Directory`, whose `find_region(point)` gives the same answers, and is quick however many regions there are. It keeps the tree, as its `tree`. |
| `region.red`, `region.blue` | List the members, which are the points that belong to the region. Each has its `point`, and its `index` in the list that you passed. |
| `region.corners()` | Lists the corners counterclockwise. Their `x` and `y` are exact fractions, with `numerator`, `denominator` and `to_float()`. |
| `region.contains(point)` | Says whether any point is inside the region or on its border. |
| `halving_line(red, blue)` | Finds just a line that halves both sets, with no boundary. |
| `line.side_of(point)` | Returns `:left`, `:on` or `:right`, looking from `line.from` to `line.to`, with y growing northward. |

A coordinate can be any Int, and nothing is rounded. Either set may be empty. A count has to be from 1
to 1,048,576, and so does each crew, and the two crews together. Any other fails with `BadRegionCount`.

## Fair cuts
A cut is fair if the left side's count of red, of blue and of both together are each its exact share,
rounded down or up, and no point is strictly on the wrong side. For crews of 2 and 3, that share is
two fifths. Where several lines would do, a vertical or horizontal one through the region comes first.

Where the line allows several roundings, **the left side gets as many red points as it fairly can, and
then as few blue ones**. So when a cut halves, an odd red point goes left and an odd blue one right.

The points on a cut are taken in order of x, then y, then index. They go left until that side has its
count of their kind, and the rest go right. So repeats of one point can belong to different regions,
and it's the lists of members, not `contains`, that say whose a member on a border is.

## Whose an address is
`find_region` takes any point, whether or not it was among those that were divided, and changes
nothing. The town's border is inside.

**A member's address belongs to the first region in the list that has a member there**, of either
kind. Above, the home at (5, 6) is on the cut between regions 0 and 1, and its calls go to region 1,
which lists it. Repeats of a point may be listed in several regions, and **their calls all go to the
first**, so many members at one address can still make the calls uneven.

**Any other point on a cut belongs to that cut's left side**, looking along its line, and that goes for
each cut in turn from the top of the tree down. So the answer is the first region in the list that
contains the point. Above, (4, 4) is on the cut between regions 1 and 2.

A part of a tree goes by its own members alone.

**These rules are for trees whose regions keep to their own sides of each line**, as those from `divide`
always do. If you build a tree by hand and put a region on the wrong side, `tree.find_region` won't look
for it there, so even a member's address may get no region. A directory still finds every member, so
the two can then disagree.

`tree.find_region` takes longer the more regions there are. For a large team, make a directory once,
and ask that. It gets a copy of the tree if you go on using yours.

```stet
import geometry/halves { Point, Region }

fn at(x: Int, y: Int) -> Point { Point { x, y } }

fn main() {
  shops = [at(1, 1), at(8, 2)]
  homes = [at(2, 7), at(9, 5)]
  town = [at(0, 0), at(10, 0), at(10, 10), at(0, 10)]
  directory = Region.new(shops, homes, town).divide(2).directory()

  for address in [at(3, 3), at(9, 5)] {
    if directory.find_region(address) is some(index) {
      Console.print("{address} is in region {index}")
    }
  }
}
```
```text
(3, 3) is in region 0
(9, 5) is in region 1
```

## When there's no even division
`divide` tries the ways to split the workers into two crews, from the most even to the least, with the
smaller crew on the left. For 12, that's 6 and 6, then 5 and 7, and so on. It takes the first split
whose cut succeeds and whose two sides can both be divided in the same way.

Straight cuts can't serve every team. Put three shops at (0, 0), and twelve homes around them at
(±5, 0), (0, ±5), (±3, ±4) and (±4, ±3). To give one of three workers a shop, a line has to pass
through (0, 0). That leaves at least 5 homes strictly on each side, and one worker's share is 4. So
`cut_for(1, 2)` fails with `NoFairLine`, and `divide(3)` with `NoEvenDivision`, though `divide(6)`
succeeds. Only one line is tried for each split, so `NoEvenDivision` means that none was found, and
not that none exists.

## What to expect
- **Regions can be long and thin.** If the two kinds lie apart, every region has to reach both.
- **A region can have no area.** It's then a segment or a point, with two corners or one. That happens
  when points are collinear, repeated or on the boundary, or when there are hardly any left to share,
  and sometimes where another line would have avoided it.
- **`Region.new` and a cut take close to linear time** in the points and the corners, however many
  points share an address. The slowest cuts are for towns that are nearly fair in every direction, such
  as two rings of almost the same radius.
- **A large team can be slow**, whether it's served or refused in the end, and no time limit holds for
  every town. Splits that are all nearly fair have to be refused a few at a time, and a side that can't
  be divided is only found out by trying each of its splits. A power of two never has this trouble.
- **`tree.find_region` slows down as the team grows.** It counts the regions that come before its
  answer, and looks for a member on both sides of each cut that the point is on. A directory only walks
  down the tree.
- **Many corners slow each question.** `contains` tries every edge of its region, and either
  `find_region` may try every edge of one region.
- **Each region takes about 600 bytes, even if it's empty.** Half of that is in the tree, and half is in
  the list from `regions`. A directory also keeps an entry for each member's address. Dividing a million
  points among 1,024 workers takes about 100 MB.

These times are rough. They come from programs made by `stet build`, since `stet run` doesn't optimize.

| Dividing | Points | Workers | Time |
|-|-:|-:|-:|
| An ordinary town | 1,000,000 | 768 to 1,024 | 3 s |
| Three even grids of homes, with shops only at their centers | 1,000,000 | 297 | 9 s |
| Refusing one cut that's nearly fair in every direction | 100,000 | two crews | 1 to 3 s |
| The same | 1,000,000 | two crews | 8 to 21 s |
| Refusing two rings, one half as wide as the other | 100,000 | 999 | 8 s |
| The same | 1,000,000 | 999 | 75 s |
| Refusing two rings, one four fifths as wide as the other | 100,000 | 999 | 24 s |

| Asking | Addresses | Regions | Time |
|-|-:|-:|-:|
| A tree | 100,000 | 1,000 | 0.3 s |
| A tree with every member on one street | 100,000 | 1,000 | 1 s |
| A tree | 1 | 100,000 | 0.7 ms |
| A directory of a million members, including making it | 200,000 | 1,048,576 | under 1 s |
| Either, in a region with 100,000 corners | 1 | 1 | 0.15 ms |

## What's proved
These rules are proved for every input, with coordinates anywhere in Int's range. proved.stet follows
the caller's lists through `Region.new`, `divide`, `regions` and `find_region` to the regions that come
back. The proofs take the claims of Stet's own libraries as given, such as the arithmetic of big
integers. They don't cover time, or running out of memory or stack.

**The line**
- `halving_line` returns a line that leaves at most half of each set strictly on either side. So does
  `cut`, and so does each cut that `divide` makes between equal crews.
- `cut_for` fails with `NoFairLine` only if no line through two points with Int coordinates is fair.
  Any other fair line could be slid and turned into one of those, but that step isn't proved. Equal
  crews always get exactly what `cut` returns.
- `halving_line` returns the same line for the same points, in any order.
- `side_of` is exact.

**The members**
- Every cut that `cut`, `cut_for` or `divide` makes is fair to its crews. Between equal crews, the two
  sides' counts differ by at most one for each kind.
- The points on a cut go left in order of x, then y, then index. `cut` and `cut_for` give the left side
  as many red points as their line fairly can, and then as few blue ones.
- `divide` and `cut_for` fail with `BadRegionCount` for just the counts that are out of range.
- Whenever `divide` returns, there are as many regions as you asked for, and no region has two more
  than another, of either kind or of both together.
- `divide` always succeeds for a power of two that's in range, with equal crews at every cut. That it
  finds a division for any other count is only tested.
- The splits that `divide` rules out without trying them have no fair line, in the same sense as for
  `cut_for`.
- Every point belongs to exactly one region, and that region `contains` it.

**The shapes**
- A new region is exactly the inside and the border of its boundary.
- Each part of a cut is all of the region that's on the line or on its side of it, and no more.
- The regions are convex. Together they cover the boundary and nothing beyond it, and a straight line
  runs between any two, so they share no area.
- `contains` is true of just the points in a region or on its border.
- These rules cover every point with fractional coordinates too, so no sliver can escape them.

**The addresses**
- In any tree, the region that `tree.find_region` names is in the list, and `contains` the point.
  Either it has a member there, or at each cut above it, it's on the point's side, or on the left if
  the point is on the line.
- A member's address gets the first region that lists a member there. That holds in a tree from
  `divide`, in each part of one, and in any other that has no member on the wrong side of a line.
- In a tree from `divide`, a point gets no region if and only if it's outside the boundary. An address
  with no member gets the first region that contains it.
- A directory gives the same answers as its tree, if that has no member on the wrong side of a line.
  It gives a member's address the first region that lists one there in any tree at all.

**What's accepted**
- `Region.new` accepts every boundary that goes once around a convex shape with some area. It refuses
  any that has a dent or crosses itself.
- Given a boundary that it accepts, it fails only if a point is outside, and names the first one, red
  before blue.

**No hangs or panics**
- `halving_line`, `Region.new`, `cut`, `cut_for`, `divide`, `directory` and both `find_region` calls
  always end.
- `halving_line`, `Region.new`, `cut`, `cut_for`, `divide`, `side_of` and `contains` never panic. That
  isn't proved of `directory` or `find_region`, whose counts would overflow in a tree with 2^63 regions.
- For a power of two, the tree is at most 20 levels deep.

Two quick steps aren't proved: finding a median, and placing a point in the boundary by binary search.
Their answers are **checked on every call**, and if one were wrong, a slower way that is proved would
take over. So only the speed rests on them.

## What's only tested
These rules are tested with exact arithmetic, on small grids full of ties, in slanted boundaries, at the
ends of Int's range and on random sets.
- `corners()` outlines the shape that the proofs are about, counterclockwise and in lowest terms, and
  `to_float()` is the nearest float. Neither is proved never to panic.
- A boundary that has no area, or goes around twice, is refused, and `BadBoundary` gives the right
  reason.
- Where several lines would do, a vertical or horizontal one through the region is chosen.
- `divide` makes the same cuts as repeated calls of `cut` or `cut_for`, takes the first split that
  works, and fails with `NoEvenDivision` only when none does.
- Reordering the points, or listing the boundary another way, changes no region.

Speed is only tested too. The scripts in test/ and slow/ measure it on up to a million points. The
tests would also run out of time if the work grew quadratically on a boundary with many corners, on a
ring with one fair line or none, on many repeats of an address, on a long run of refused splits, on a
large team's directory, or on points arranged to defeat the search's random choices. Those choices come
from a SHA-256 digest of the points, so that nobody can know them in advance.

AGENTS.md says where the code, the proofs and the tests are, and how to run them.

# Reviews

## 2027-01-09, at cf3576b
**No bug was found.**

### What was tried
All of it went through an optimized program that adds the package as README.md says.
- 32,000 random towns, checked against a separate model in exact fractions. They had ties, repeats,
  collinear points, rings, tight boundaries and coordinates at the ends of Int's range. The model
  checked `divide`, `cut_for`, `halving_line`, the members, `corners`, `to_float`, `contains`,
  `find_region` and the preference for square cuts, and tried every line behind a `NoFairLine`.
- Each town again, with its points shuffled and its boundary listed another way, and again by
  repeated calls of `cut_for`. The regions were the same.
- All 597,871 boundaries of up to six corners on a 3 by 3 grid, with the reason for each refusal.
- Counts at and beyond their limits, README.md's example and the demo.
- Times for up to two million points: scattered, clustered, repeated, collinear, on streets, in
  rings and in grids, changing only the count of workers.

### For the owner to decide
None of these breaks a stated rule, but each could hurt a user.

1. **A division that succeeds can take minutes.** Take three towns, centered at (0, 0), (2000, 0) and
   (4000, 0). Each has a home at every integer point within 288 of its center in x and in y, which
   makes 998,787 in all, and 99 shops at its center. The boundary is the square from -10^9 to 10^9.
   `divide(297)` succeeded after **372 s**, and `divide(298)` after 0.9 s. With 33 shops in each town,
   `divide(99)` succeeded after 173 s. Three rings of 33,333 homes, each around 333 shops, took 68 s
   for 999 workers and 0.1 s for 1,000. It was only seen with homes spread very evenly around their
   shops: rings of homes at random angles took 0.2 s. It isn't counted as a bug, since the order of
   the splits is the owner's, and slow refusals are accepted. But that decision spoke only of
   refusals, and so did README.md.
2. **A worker can have members, and yet get none of their calls.** In the square from (0, 0) to
   (10, 10), put shops at (5, 1) to (5, 4) and homes at (5, 6) to (5, 9), and divide among 4. Each
   worker has one shop and one home, regions 1 and 2 have no area, and `find_region` gives all eight
   addresses to region 0. Ordinary streets do it too. With 1,000 shops and 5,000 homes at random on a
   grid of 29 streets each way, among 100 workers, 544 members' addresses (9%) went to another
   worker. Among 1,000 it was 1,781 (30%), 77 workers got none of their own members' addresses, and
   54 regions had no area. This follows from the rule that a point on a cut goes left. So the members
   are even, and the calls may not be.
3. **`find_region` is slow for a very large team.** With a million members, 100,000 addresses took
   0.1 s among 1,000 regions, 1.3 s among 10,000 and 29 s among 100,000. Among 1,048,576, 2,000 took
   32 s, so 100,000 would take about 26 minutes. The ticket's size is met, and README.md gives the
   rate.

README.md also says that `NoEvenDivision` may be given where an even division exists. No such town
was found: of 60,000 small ones built around rings, none was refused as it stood and divided when
turned a quarter turn, or the other way around.

## 2027-01-09, at a897ae6
**One bug was found, in speed.** No wrong answer or panic was seen.

### Bug: one cut between unequal crews can take quadratic time when many points share an address
**Input.** A town has a tower at its center, and twelve shops around its outskirts.
- The boundary is the square from (-10000, -10000) to (10000, 10000).
- Red is (0, ±5000), (±3000, ±4000), (±4000, ±3000), (6000, 8000) and (-6000, -8000).
- Blue is every integer point other than (0, 0) with x and y from -r to r, and then (0, 0) repeated
  half as many times as there are of those. So a third of the homes are in the tower.

Call `divide(3)`. For the refusal, move the last two shops to (5000, 0) and (-5000, 0).

**The right answer** is three regions, or the refusal, within seconds. README.md says that a cut takes
close to linear time in the points, and that refusing 100,000 points for 3 workers took from 0.1 to 3
seconds. The ticket at 0f9c054 asks that such a refusal take seconds, and SPEC.md allows repeated
points. This isn't the slowness that the owner accepted for large teams, or item 1 above, since
3 workers have just one split to try.

**What it did.** Four times the points took at least 13 times as long.

| r | Homes | In the tower | `divide(3)` | Its refusal | `divide(4)` |
|-|-|-|-|-|-|
| 64 | 24,960 | 8,320 | 1.2 s | 2.8 s | |
| 128 | 99,072 | 33,024 | 16 s | **40 s** | 0.01 s |
| 256 | 394,752 | 131,584 | **318 s** | | 0.04 s |
| 408 | 1,001,232 | 333,744 | **stopped after 15 minutes** | | 0.13 s |

- `cut_for(1, 2)` alone took 17 s at r = 128. With the colors swapped, the refusal took 42 s.
- The homes needn't be on a grid. With 666,666 at random, with x and y from -1000 to 1000, and 333,333
  at (0, 0), `divide(3)` took **102 s** to succeed, and 61 s to refuse.
- It needs the repeats. At r = 408, with the tower's homes spread over a square about 578 wide,
  `divide(3)` took 3.6 s.
- It also needs the tower to have very nearly a third of the homes, so few towns will meet it. At
  r = 128, with 100 more or fewer in it the refusal took 4 s, and with 1,000 it took under a second.
  At r = 408, with 10,000 more or fewer, `divide(3)` took 3 to 5 s.

### What else was tried
All of it went through optimized programs that add the package, with up to four running at once on
four cores. The last review checked the answers against a model, so this one looked mostly at time.
- 14,285 towns of up to about 9,000 points, made of rings in a row, in a circle or inside each other,
  among teams chosen to make `divide` go back. 751 were refused, and the slowest took 6 s.
- A million points in orders that are hard for finding a median, such as a sawtooth, an organ pipe and
  a zigzag. Each took under a second, among 999 workers and among 1,000.
- `cut_for` on two rings of 500,001 points with nearly the same radius, for crews from 1 and 999 to
  499 and 500. The slowest took 5 s.
- A boundary of 100,001 corners, with no points, with points on every corner and with repeats on two,
  among up to 100,000 workers. Each took under a second, and a refusal for 999 workers took 8 s.
- A chain of 20,000 regions, built by hand from `cut_for(1, n)`, with `regions` and `find_region`, and
  dividing one of a tree's regions again.
- Each failure's message as a caller sees it, and `stet release` of the package and of a caller.

# Reviews

## 2027-01-09, at cf3576b
**No bug was found.**

### What was tried
All of it went through an optimized program that adds the package as README.md says.
- 32,000 random towns, checked against a separate model in exact fractions. They had ties, repeats,
  collinear points, rings, tight boundaries and coordinates at the ends of Int's range. The model
  checked `divide`, `cut_for`, `halving_line`, the members, `corners`, `to_float`, `contains`,
  `find_region` and the preference for square cuts, and tried every line behind a `NoFairLine`.
- Each town again, with its points shuffled and its boundary listed another way, and again by
  repeated calls of `cut_for`. The regions were the same.
- All 597,871 boundaries of up to six corners on a 3 by 3 grid, with the reason for each refusal.
- Counts at and beyond their limits, README.md's example and the demo.
- Times for up to two million points: scattered, clustered, repeated, collinear, on streets, in
  rings and in grids, changing only the count of workers.

### For the owner to decide
None of these breaks a stated rule, but each could hurt a user.

1. **A division that succeeds can take minutes.** Take three towns, centered at (0, 0), (2000, 0) and
   (4000, 0). Each has a home at every integer point within 288 of its center in x and in y, which
   makes 998,787 in all, and 99 shops at its center. The boundary is the square from -10^9 to 10^9.
   `divide(297)` succeeded after **372 s**, and `divide(298)` after 0.9 s. With 33 shops in each town,
   `divide(99)` succeeded after 173 s. Three rings of 33,333 homes, each around 333 shops, took 68 s
   for 999 workers and 0.1 s for 1,000. It was only seen with homes spread very evenly around their
   shops: rings of homes at random angles took 0.2 s. It isn't counted as a bug, since the order of
   the splits is the owner's, and slow refusals are accepted. But that decision spoke only of
   refusals, and so did README.md.
2. **A worker can have members, and yet get none of their calls.** In the square from (0, 0) to
   (10, 10), put shops at (5, 1) to (5, 4) and homes at (5, 6) to (5, 9), and divide among 4. Each
   worker has one shop and one home, regions 1 and 2 have no area, and `find_region` gives all eight
   addresses to region 0. Ordinary streets do it too. With 1,000 shops and 5,000 homes at random on a
   grid of 29 streets each way, among 100 workers, 544 members' addresses (9%) went to another
   worker. Among 1,000 it was 1,781 (30%), 77 workers got none of their own members' addresses, and
   54 regions had no area. This follows from the rule that a point on a cut goes left. So the members
   are even, and the calls may not be.
3. **`find_region` is slow for a very large team.** With a million members, 100,000 addresses took
   0.1 s among 1,000 regions, 1.3 s among 10,000 and 29 s among 100,000. Among 1,048,576, 2,000 took
   32 s, so 100,000 would take about 26 minutes. The ticket's size is met, and README.md gives the
   rate.

README.md also says that `NoEvenDivision` may be given where an even division exists. No such town
was found: of 60,000 small ones built around rings, none was refused as it stood and divided when
turned a quarter turn, or the other way around.

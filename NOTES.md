# Notes

## Open questions about the spec
- **How many regions?** The spec doesn't say when the cutting stops. The caller names the number,
  and it has to be a power of two, since halving can't share a load evenly among any other number.
  There's no upper limit. Even an empty region takes about 500 bytes, so a count such as 2^30 runs
  out of memory. The alternative is to refuse a count that's far above the number of points.
- **May a region have no area?** Here it may. If one red and one blue point lie on the same edge,
  the only line that halves both runs along that edge, so one side is just a segment. But it also
  happens where another line would have avoided it: a lone red point on a square's corner gets just
  the square's edge, though the diagonal would do. The alternative is to look for a line that leaves
  area on both sides whenever there is one.

## Rules that must always hold
1. A cut leaves at most half of the red points, and at most half of the blue, strictly on either side.
2. After every cut, the two sides' counts differ by at most one for each kind.
3. Every point belongs to exactly one region.
4. Every point lies inside its region or on its border.
5. Collinear and repeated points are assigned by a fixed rule, and never break the balance.
6. The regions are convex, and cover the boundary with no gap and no overlap.
7. Any points inside a convex boundary can be cut, however large their coordinates are.

## Other rules that a user would notice
- The same points always get the same cuts. Reordering the input changes only the indexes.
- Listing a boundary from another corner, the other way around or with extra corners changes no
  region. A cut that runs along its edge may then be given by two other points of the same line.
- The regions' totals of both kinds together also differ by at most one.
- Where several lines would do, a region is cut by a vertical or horizontal one at a whole number,
  if there's one that passes through it. One across its longer side comes first, with the sides
  measured to the whole numbers just beyond it, and a vertical one wins a tie.
- With more regions than points, the cutting goes on, and some regions have no members. An empty
  region that no such square line passes through is cut along an edge.
- A region lists its members in order of x, then y, then index. Its corners may start at any one.
- A boundary may repeat a corner straight away, end where it began, or have corners along an edge.
- If several points are outside the boundary, the failure names the first, and red before blue.

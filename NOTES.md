# Notes

## Open questions about the spec
- Does rule 11 have to hold in a tree that's built by hand with members on the wrong side of a fork's
  line? It's taken not to, since a fork's trees are defined as its line's two sides. `tree.find_region`
  doesn't look for such members, as searching every region made it 6 to 15 times slower for everyone.
  A directory does find them, so that's the one case in which the two can differ.

## Rules that must always hold
1. A cut between equal crews leaves at most half of the red points, and at most half of the blue,
   strictly on either side. The two sides' counts then differ by at most one for each kind.
2. Every cut is fair: the left side's count of red, of blue and of both together are each its exact
   share, rounded down or up, and no point is strictly on the wrong side.
3. A cut for two crews of allowed sizes fails only if no straight line is fair.
4. Whatever the count, no region has two more than another, of either kind or of both together. An
   uneven division is never returned.
5. Every point belongs to exactly one region, and lies inside it or on its border.
6. Collinear and repeated points are assigned by a fixed rule, and never break the balance.
7. The regions are convex, and cover the boundary with no gap and no overlap.
8. Any points inside a convex boundary can be halved, and so divided among any power of two up to
   1,048,576, however large their coordinates are.
9. The region that's named for an address contains it.
10. An address gets no region only if it's outside the boundary.
11. A member's address always gets a region that lists a member at that address.

## Other rules that a user would notice
- The same points always get the same cuts. Reordering the input changes only the indexes.
- Listing a boundary from another corner, the other way around or with extra corners changes no
  region. A cut that runs along its edge may then be given by two other points of the same line.
- Where several lines would do, a region is cut by a vertical or horizontal one at a whole number,
  if there's one that passes through it. One across its longer side comes first, with the sides
  measured to the whole numbers just beyond it, and a vertical one wins a tie. Between unequal crews
  it may face either way, and the left crew gets the west or the north if that's fair.
- A cut doesn't look further to avoid a region with no area.
- A bad count for two crews names the first crew that's out of range by itself, or else their sum.
- With more regions than points, the cutting goes on, and some regions have no members. An empty
  region that no such square line passes through is cut along an edge.
- A region lists its members in order of x, then y, then index. Its corners may start at any one.
- A boundary may repeat a corner straight away, end where it began, or have corners along an edge.
- If several points are outside the boundary, the failure names the first, and red before blue.
- A part of a tree answers for its own area, and counts its own regions from 0.

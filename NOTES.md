# Notes

## Rules that must always hold
1. Every cut is fair: the left side's count of red, of blue and of both together are each its exact
   share, rounded down or up, and no point is strictly on the wrong side. Between equal crews, at most
   half of each kind is strictly on either side, and the two sides' counts differ by at most one for
   each kind. Collinear and repeated points are assigned by a fixed rule, and never break this balance.
2. A cut for two crews of allowed sizes fails only if no straight line is fair. Any points inside a
   convex boundary can be halved, and so divided among any power of two up to 1,048,576, however large
   their coordinates are.
3. Whatever the count, no region has two more than another, of either kind or of both together.
4. Every point belongs to exactly one region, and lies inside it or on its border.
5. The regions are convex, and cover the boundary with no gap and no overlap.
6. The region that's named for an address contains it. In a tree whose regions keep to their own sides
   of each line, an address gets no region only if it's outside the boundary, and a member's address
   always gets a region that lists a member there.

## Other rules that a user would notice
- The same points always get the same cuts, down to the two points that give each line. But if the
  boundary is listed another way, a cut along its edge may be given by two other points of that line.
- The vertical and horizontal cuts that are preferred are at whole numbers. One across the region's
  longer side comes first, with the sides measured to the whole numbers just beyond it, and a vertical
  one wins a tie. Between unequal crews it may face either way, and the left crew gets the west or the
  north if that's fair.
- With more regions than points, the cutting goes on, and some regions have no members. An empty
  region that no such vertical or horizontal line passes through is cut along an edge.
- A bad count for two crews names the first crew that's out of range by itself, or else their sum.
- A bad boundary is reported before any point that's outside it.
- A boundary may repeat a corner straight away, end where it began, or have corners along an edge.
- A region lists its members in order of x, then y, then index. Its corners may start at any one.
- A part of a tree answers for its own area, and counts its own regions from 0.

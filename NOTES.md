# Notes

## Open questions about the spec
- **How many regions?** The spec doesn't say when the cutting stops. The caller names the number,
  and it has to be a power of two, since halving can't share a load evenly among any other number.
- **May a region have no area?** Here it may. If one red and one blue point lie on the same edge,
  the only line that halves both runs along that edge, so one side is just a segment.

## Rules that must always hold
1. A cut leaves at most half of the red points, and at most half of the blue, strictly on either side.
2. After every cut, the two sides' counts differ by at most one for each kind.
3. Every point belongs to exactly one region.
4. Every point lies inside its region or on its border.
5. Collinear and repeated points are assigned by a fixed rule, and never break the balance.
6. The regions are convex, and cover the boundary with no gap and no overlap.
7. Any points inside a convex boundary can be cut, however large their coordinates are.

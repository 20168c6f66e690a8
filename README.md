# halves
Finds one straight line that halves two sets of points at once, and repeats the cut to make convex
regions that are balanced in both kinds.

// Finds one straight line that halves two sets of points at once, and repeats the cut to make
// convex regions that are balanced in both kinds. The two kinds are called red and blue.

pub module

import ./geometry/line

pub type Point = line.Point
pub type Line = line.Line
pub type Side = line.Side

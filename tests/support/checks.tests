// Checks of a cut and of a division against the rules, by the plain models in this folder.

import halves { Cut, Line, Member, NoFairLine, Point, Region }

import ./fairness { chosen_counts, has_fair_line }
import ./helpers { is_halved, plain_side, wider_grid }
import ./shapes { encloses, is_split, is_well_formed }
import ./views { points_of }

// Checks one cut against the spec's words.
pub fn check_cut(region: Region, cut: Cut) {
  for members in [region.red, region.blue] { expect is_halved(points_of(members), cut.line) }

  expect (cut.left.red.size - cut.right.red.size).abs() <= 1
  expect (cut.left.blue.size - cut.right.blue.size).abs() <= 1
  check_parts(region, cut)
}

// Checks what holds of a cut whatever its crews are.
fn check_parts(region: Region, cut: Cut) {
  check_kind(region.red, cut.line, cut.left.red, cut.right.red)
  check_kind(region.blue, cut.line, cut.left.blue, cut.right.blue)
  expect is_split(region.corners(), cut.line, cut.left.corners(), cut.right.corners())

  // The other part's members, and a grid that reaches past a small boundary, try `contains` on
  // points that it has to refuse.
  probes = points_of(region.red + region.blue) + wider_grid()
  for part in [cut.left, cut.right] {
    corners = part.corners()
    expect corners.all(corner => is_well_formed(corner.x) and is_well_formed(corner.y))
    expect (part.red + part.blue).all(member => encloses(corners, member.point))
    expect probes.all(point => part.contains(point) == encloses(corners, point))
  }
}

fn check_kind(members: [Member], line: Line, left: [Member], right: [Member]) {
  expect (left + right).sorted_by(m => m.index) == members.sorted_by(m => m.index)

  on_line = (left + right).filter(member => plain_side(line, member.point) == 0)
  expect on_line.map(member => (member.point.x, member.point.y, member.index)).is_sorted()
}

// Checks a cut, or its refusal, against README.md's rules for fair cuts.
pub fn checked_cut(region: Region, left: Int, right: Int) -> Cut? {
  (red, blue) = (points_of(region.red), points_of(region.blue))
  cut = region.cut_for(left, right) catch NoFairLine(e) {
    expect e == NoFairLine { left_crew: left, right_crew: right }
    expect not has_fair_line(red, blue, left, right)
    return none
  }

  expect chosen_counts(cut.line, red, blue, left, right) == (cut.left.red.size, cut.left.blue.size)
  if left == right {
    expect cut.line == region.cut().line
    check_cut(region, cut)
  } else {
    check_parts(region, cut)
  }

  cut
}

pub fn check_regions(red: [Point], blue: [Point], regions: [Region], count: Int) {
  expect regions.size == count
  check_loads(red, regions.map(region => region.red))
  check_loads(blue, regions.map(region => region.blue))
  expect is_even(regions.map(region => region.red.size + region.blue.size))
}

// Checks that each point is in exactly one region, and that no two regions' loads differ by two.
fn check_loads(points: [Point], loads: [List<Member>]) {
  members = loads.flat_map(load => copy load).sorted_by(member => member.index)
  expect members == List.filled_by(points.size, index => Member { index, point: points[index] })
  expect is_even(loads.map(load => load.size))
}

fn is_even(sizes: [Size]) -> Bool { sizes.all(a => sizes.all(b => a <= b + 1)) }

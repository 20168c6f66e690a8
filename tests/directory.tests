// Asking a very large team about many addresses. Any way of asking whose work for each address grew
// with the team would run out of time.

import halves { Point, Region, Tree }
import random

import ./support/helpers { Layout, box }
import ./support/views { has_member }

fn owners(tree: Tree, addresses: [Point]) -> List<Int?> {
  directory = tree.directory()
  addresses.map(address => directory.find_region(address))
}

test "a team of 100,000 is asked about 100,000 addresses" {
  set_time_limit(60s)
  var rng = random.new(1)
  (red, blue) = (Layout.scattered.points(400, edit rng), Layout.scattered.points(600, edit rng))
  tree = Region.new(red, blue, box(0, 1_000_000)).divide(100_000)
  regions = tree.regions()
  addresses = Layout.scattered.points(100_000, edit rng)
  for at, owner in owners(tree, addresses) {
    expect owner is some(index) and regions[index].contains(addresses[at])
  }
}

// In some layouts nearly every member is on nearly every cut above it.
test "a large team is asked about its members and their neighbors, in every layout" {
  set_time_limit(60s)
  var rng = random.new(1)
  layout = each(Layout.all)
  members = layout.points(30_000, edit rng)
  town = Region.new(members[..10_000], members[10_000..], box(Int.min_value(), Int.max_value()))
  tree = town.divide(32_768)
  regions = tree.regions()
  addresses = members + layout.points(170_000, edit rng)
  for at, owner in owners(tree, addresses) {
    region = regions[owner else panic("it's in town")]
    expect region.contains(addresses[at])
    if at < members.size { expect has_member(region, addresses[at]) }
  }
}

// Divides a million points among 1,000 workers, and times asking whose 100,000 more addresses are.

import ./support/asking { time_asking }

fn main() -> u8 {
  time_asking(team: 1000, members_asked: 0, ask: (tree, addresses) => {
    addresses.map(address => tree.find_region(address))
  })
}

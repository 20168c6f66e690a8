// Divides a million points among the largest team, and times asking whose 200,000 addresses are.
// Half of them are members'.

import ../test/support/asking { time_asking }

fn main() -> u8 {
  time_asking(team: 1_048_576, members_asked: 100_000, ask: (tree, addresses) => {
    directory = tree.directory()
    addresses.map(address => directory.find_region(address))
  })
}

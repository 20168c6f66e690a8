type Small = Int where 0 <= it <= 5

test "it finds what a sort would put at each position" (numbers: [Small]) {
  for rank, expected in numbers.sorted() {
    var items = copy numbers
    expect nth(edit items, rank, (a, b) => a < b) == expected
  }
}

// A check that always failed would only make the package slow, which no proof would notice.
expect is_split_at([2, 1, 2, 9, 3], 2, (a, b) => a < b)
expect not is_split_at([3, 1, 2, 9], 2, (a, b) => a < b)
expect not is_split_at([2, 1, 2, 0], 2, (a, b) => a < b)

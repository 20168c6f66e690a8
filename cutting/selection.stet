// Finds the item that a sort would put at some position, in linear time.

import sorted

// Returns an item with at most `rank` others before it, and enough that aren't after it to reach
// that rank. It reorders the items.
pub inline fn nth<T: Plain>(edit items: [T], rank: Size, before: fn(T, T) -> Bool) -> T {
  require rank < items.size

  claim is_permutation(items, old items) and items.has(result)
  claim (old items).count(item => before(item, result)) <= rank
  claim (old items).count(item => before(result, item)) < items.size - rank

  // The library doesn't claim to order the items, so its work is checked, with a sort to fall back
  // on. That keeps it out of the proof for the price of one pass.
  sorted.select_nth(edit items, rank, before)
  if not is_split_at(items, rank, before) { items.sort_with(before) }

  spec chosen = items[rank]
  prove items[rank..].count(item => before(item, chosen)) == 0
  prove items[..rank + 1].count(item => before(chosen, item)) == 0
  items[rank]
}

inline fn is_split_at<T: Plain>(items: [T], rank: Size, before: fn(T, T) -> Bool) -> Bool {
  require rank < items.size

  chosen = items[rank]
  items[..rank].all(item => not before(chosen, item))
    and items[rank..].all(item => not before(item, chosen))
}

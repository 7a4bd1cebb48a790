// The order in which added hands favor the items.

must not panic

import random { Rng }
import ./hands { is_hand, shuffled_numbers }

// Returns how many hands each item is in, given the hands that hold it.
pub fn use_counts(holders: [List<Size>]) -> List<Size> {
  claim result.size == holders.size and every item, uses in result { uses == holders[item].size }

  holders.map(cards => Size(cards.size))
}

// Returns all the items, with the least used first. Chance breaks the ties.
pub fn least_used_first(uses: [Size], edit rng: Rng) -> List<Size> {
  claim is_hand(result, uses.size, uses.size)

  var items = shuffled_numbers(uses.size, edit rng)
  items.sort_by_int(item => uses[item])
  items
}

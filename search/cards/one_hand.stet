// Finds one more hand that keeps an overlap limit by going through every choice of items, where
// trading would have to come on it by luck.

must not panic

import random { Rng }
import ../sets { index_of, is_set_of }
import ./hands { Hand, is_hand }
import ./least_used { least_used_first, use_counts }

// With many items there are too many choices. A step reads a count for each printed hand, and costs
// about as much again as a class's counts do. This allows the default effort about three seconds.
const counts_per_trade = 150_000
const counts_per_step = 30

// Returns a hand that shares at most `limit` items with each printed one, and favors the least used
// items. With `must_be_even`, it keeps an even use of them even. Returns none if there's no such
// hand, or if it runs out of steps.
pub fn find_hand(
  printed_hands: [Hand],
  item_count: Size,
  hand_size: Size,
  limit: Size,
  must_be_even: Bool,
  max_trades: Size,
  edit rng: Rng,
) -> Hand? {
  proved require 1 <= hand_size <= item_count
  proved require every hand in printed_hands { is_hand(hand, item_count, hand_size) }
  claim if result is some(hand) { is_hand(hand, item_count, hand_size) }

  holders = index_of(printed_hands, item_count)
  (pool, required) = choose_pool(use_counts(holders), hand_size, must_be_even, edit rng)

  // The hand needs enough items that aren't on each printed one, so it can only pass over so many.
  in_pool = Set.of(pool)
  may_pass = printed_hands.map(
    hand => pool.size - hand.count(item => in_pool.has(item)) - (hand_size - limit)
  )

  zeros = List.filled(printed_hands.size, Size(0))
  var branches: List<Branch> = [Branch { next: 0, taken: [], shared: zeros, passed: zeros }]
  steps = i128(max_trades) * counts_per_trade / (i128(printed_hands.size) + counts_per_step)
  for _ in 0..Int(min(steps, Int.max_value())) {
    invariant every each in branches { is_branch(each, pool, printed_hands.size) }

    branch = try branches.pop()
    if branch.taken.size == hand_size { return rng.sample(branch.taken, hand_size) }
    item = pool.get(branch.next) else continue
    next = branch.next + 1
    passes = next - branch.taken.size
    if branch.next >= required and pool.size - passes >= hand_size {
      passed = count_again(branch.passed, holders[item], branch.next)
      if every card, most in may_pass { passes - passed[card] <= most } {
        branches.push(Branch { ..branch, next, passed })
      }
    }

    // This goes on top, so that the less used item is taken if it can be.
    if holders[item].all(holder => branch.shared[holder] < limit) {
      shared = count_again(branch.shared, holders[item], branch.next)
      branches.push(Branch { ..branch, next, shared, taken: branch.taken + [item] })
    }
  }

  none
}

// Returns the most items that a hand shares with any of the others.
pub fn most_shared(hand: Hand, others: [Hand]) -> Size {
  held = Set.of(hand)
  others.map(other => Size(other.count(item => held.has(item)))).max() else 0
}

// The first `next` items of the pool are each taken or passed over. For each printed hand, `shared`
// counts its items that were taken, and `passed` those that weren't.
type Branch { next: Size, taken: List<Size>, shared: List<Size>, passed: List<Size> }

// Returns the items that the hand may have, the least used first, and how many of those it has to.
fn choose_pool(
  uses: [Size],
  hand_size: Size,
  must_be_even: Bool,
  edit rng: Rng,
) -> (List<Size>, Size) {
  claim is_set_of(result.0, uses.size)

  pool = least_used_first(uses, edit rng)
  if not must_be_even { return (pool, 0) }

  // To stay even, the hand has only the least used items, or else it has them all.
  fewest = uses.min()
  least_used = pool.filter(item => uses[item] == fewest)
  if least_used.size >= hand_size { (least_used, 0) } else { (pool, least_used.size) }
}

fn count_again(counts: [Size], holders: [Size], most: Size) -> List<Size> {
  proved require is_set_of(holders, counts.size) and most < 1 << 56
  proved require every count in counts { count <= most }
  claim result.size == counts.size and every count in result { count <= most + 1 }

  var raised = copy counts
  for holder in holders { raised[holder] = counts[holder] + 1 }
  raised
}

spec fn is_branch(branch: Branch, pool: [Size], hand_count: Int) -> Bool {
  branch.next <= pool.size
    and branch.taken.all_distinct(item => item)
    and (every item in branch.taken { pool[..branch.next].has(item) })
    and branch.shared.size == hand_count
    and branch.passed.size == hand_count
    and (every count in branch.shared { count <= branch.next })
    and every count in branch.passed { count <= branch.next }
}

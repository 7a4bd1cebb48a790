// Chooses items to call without completing any trap. A trap is a set of items that would make a
// card win if they were all called.

part safe_calls_proof

must not panic

import random { Rng }
import ../sets { index_of, is_index_of, is_set_of }

// How long one choice is worked on. After that, the caller does better to try another winner.
const max_exchanges = 300

// Returns `wanted` of the candidates, or fewer if no more are safe beside those. If that's fewer
// than `needed`, it first tries exchanging some of them to make room for more.
pub fn choose_safe_calls(
  take candidates: List<Size>,
  take traps: List<List<Size>>,
  item_count: Size,
  needed: Size,
  wanted: Size,
  edit rng: Rng,
) -> List<Size> {
  proved require is_set_of(candidates, item_count)
  proved require every trap in traps { trap.size > 0 and is_set_of(trap, item_count) }
  claim every item in result { item < item_count }
  claim every trap in old traps {
    any item in trap { not result.has(item) }
  }

  var choice = Choice(traps, item_count)
  candidates.retain(item => choice.danger[item] == 0)  // The others are traps by themselves.
  rng.shuffle(edit candidates)
  choice.fill(candidates, wanted)

  // An exchange looks only at the items that are held back, which may be few of a long list.
  var held_back = candidates.filter(item => not choice.is_called[item]), dropped = List<Size>()
  for _ in 0..max_exchanges {
    invariant every item in held_back { choice.can_call(item) and not choice.is_called[item] }

    if choice.call_count >= needed { break }

    // Calling an item that was just dropped would only undo the last exchange.
    rng.shuffle(edit held_back)
    safest =
      held_back.filter(item => not dropped.has(item)).min_by(item => choice.danger[item]) else break
    dropped = choice.make_safe(safest, edit rng)
    choice.call(safest)
    held_back.extend(dropped)
    choice.fill(held_back, wanted)
    held_back.retain(item => not choice.is_called[item])
  }

  prove every trap in choice.traps {
    any item in trap { not choice.is_called[item] }
  }

  candidates.filter(item => choice.is_called[item])
}

// Items that are called, and that complete no trap.
pub type Choice {
  pub readonly traps: List<List<Size>>,
  pub readonly uncalled: List<Int>,
  pub readonly traps_with: List<List<Size>>,
  pub readonly is_called: List<Bool>,
  pub readonly danger: List<Int>,
  pub readonly call_count: Int,
}
  claim is_index_of(@traps_with, @traps) and @is_called.size == @traps_with.size
  claim @call_count == @is_called.count_of(true)

  // `uncalled` counts each trap's items that aren't called, and never reaches 0.
  claim @uncalled.size == @traps.size and every position, trap in @traps {
    @uncalled[position] == count_uncalled(trap, @is_called) and @uncalled[position] >= 1
  }

  // `danger` counts, for each item, the traps that lack only that item.
  claim is_danger(@danger, @traps_with, @uncalled, @is_called)

pub fn Choice.new(take traps: List<List<Size>>, item_count: Size) -> Choice {
  proved require every trap in traps { trap.size > 0 and is_set_of(trap, item_count) }
  claim result.traps == old traps and result.is_called == List.filled(item_count, false)

  traps_with = index_of(traps, item_count)
  danger = traps_with.map(holders => holders.count(trap => traps[trap].size == 1))
  uncalled = traps.map(trap => Int(trap.size))
  Choice {
    traps,
    uncalled,
    traps_with,
    is_called: List.filled(item_count, false),
    danger,
    call_count: 0,
  }
}

// Calls each candidate that's safe, until there are enough.
fn Choice.fill(edit self, candidates: [Size], wanted: Size) {
  proved require every item in candidates { item < @is_called.size }
  claim @has_traps_of(old self)

  for item in candidates {
    if @call_count < wanted and not @is_called[item] and @danger[item] == 0 { @call(item) }
  }
}

// Says whether the item is now called.
pub fn Choice.call_if_safe(edit self, item: Size) -> Bool {
  proved require item < @is_called.size
  claim @traps.size == old @traps.size and @is_called.size == old @is_called.size

  if @is_called[item] { return true }
  if @danger[item] != 0 { return false }
  @call(item)
  true
}

pub fn Choice.drop_if_called(edit self, item: Size) {
  proved require item < @is_called.size
  claim @traps.size == old @traps.size and @is_called.size == old @is_called.size

  if @is_called[item] { @drop_call(item) }
}

fn Choice.call(edit self, item: Size) {
  proved require item < @is_called.size and not @is_called[item] and @danger[item] == 0
  claim @has_traps_of(old self)

  proof calling_counts(@traps, @is_called, item)
  @is_called[item] = true
  @call_count += 1
  for done, trap in @traps_with[item] {
    invariant @uncalled.size == @traps.size and every position, count in @uncalled {
      count == (old @uncalled)[position] - Int(@traps_with[item][..done].has(position))
    }

    invariant is_danger(@danger, @traps_with, @uncalled, @is_called)

    prove @uncalled[trap] >= 2 and @uncalled[trap] == count_uncalled(@traps[trap], @is_called) + 1
    proof recounting(@traps_with, @traps, @uncalled, trap, @uncalled[trap] - 1)
    @uncalled[trap] -= 1
    if @uncalled[trap] == 1 { @danger[last_uncalled(@traps[trap], @is_called)] += 1 }
  }
}

fn Choice.drop_call(edit self, item: Size) {
  proved require item < @is_called.size and @is_called[item]
  claim @has_traps_of(old self) and @is_called == (old @is_called).with_item_at(item, false)
  claim every position, count in @uncalled {
    count == (old @uncalled)[position] + Int(@traps[position].has(item))
  }

  proof calling_counts(@traps, @is_called.with_item_at(item, false), item)
  for done, trap in @traps_with[item] {
    invariant @uncalled.size == @traps.size and every position, count in @uncalled {
      count == (old @uncalled)[position] + Int(@traps_with[item][..done].has(position))
    }

    invariant is_danger(@danger, @traps_with, @uncalled, @is_called)

    prove @uncalled[trap] >= 1 and @uncalled[trap] == count_uncalled(@traps[trap], @is_called)
    proof recounting(@traps_with, @traps, @uncalled, trap, @uncalled[trap] + 1)
    if @uncalled[trap] == 1 { @danger[last_uncalled(@traps[trap], @is_called)] -= 1 }
    @uncalled[trap] += 1
  }

  @is_called[item] = false
  @call_count -= 1
}

// Drops one call from each trap that lacks only this item, and returns those that it dropped.
fn Choice.make_safe(edit self, item: Size, edit rng: Rng) -> List<Size> {
  proved require @can_call(item) and not @is_called[item]
  claim @has_traps_of(old self) and not @is_called[item] and @danger[item] == 0
  claim every other in result { @can_call(other) }

  var dropped = List<Size>()
  for done, trap in copy @traps_with[item] {
    invariant every safe in @traps_with[item][..done] { @uncalled[safe] > 1 }

    if @uncalled[trap] > 1 { continue }
    proof only_one_uncalled(@traps[trap], @is_called, item)
    other = rng.choice(@traps[trap].filter(each => each != item))
      else panic("the item is a trap by itself")
    @drop_call(other)
    dropped.push(other)
  }

  dropped
}

fn last_uncalled(trap: [Size], is_called: [Bool]) -> Size {
  proved require is_set_of(trap, is_called.size) and count_uncalled(trap, is_called) == 1
  claim trap.has(result) and every item in trap { is_called[item] == (item != result) }

  for item in trap {
    if not is_called[item] { return item }
  }

  never
}

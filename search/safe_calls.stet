// Chooses items to call without completing any trap. A trap is a set of items that would make a
// card win if they were all called.

import random { Rng }

// How long one choice is worked on. After that, the caller does better to try another winner.
const max_exchanges = 300

// Returns `wanted` of the candidates, or fewer if no more are safe beside those. If that's fewer
// than `needed`, it first tries exchanging some of them to make room for more.
pub fn choose_safe_calls(
  take candidates: List<Size>,
  take traps: List<List<Size>>,
  item_count: Size,
  needed: Size,
  wanted: Size,
  edit rng: Rng,
) -> List<Size> {
  var choice = Choice(traps, item_count)
  candidates.retain(item => choice.danger[item] == 0)  // The others are traps by themselves.
  rng.shuffle(edit candidates)
  choice.fill(candidates, wanted)

  var dropped = List<Size>()
  for _ in 0..max_exchanges {
    if choice.call_count >= needed { break }

    // Calling an item that was just dropped would only undo the last exchange.
    rng.shuffle(edit candidates)
    held_back = candidates.filter(item => not choice.is_called[item] and not dropped.has(item))
    safest = held_back.min_by(item => choice.danger[item]) else break
    dropped = choice.make_safe(safest, edit rng)
    choice.call(safest)
    choice.fill(candidates, wanted)
  }

  candidates.filter(item => choice.is_called[item])
}

// `uncalled` counts each trap's items that aren't called, and never reaches 0. `danger` counts, for
// each item, the traps that lack only that item.
type Choice {
  traps: List<List<Size>>,
  uncalled: List<Int>,
  traps_with: List<List<Size>>,
  is_called: List<Bool>,
  danger: List<Int>,
  call_count: Int,
}

fn Choice.new(take traps: List<List<Size>>, item_count: Size) -> Choice {
  require traps.all(trap => not trap.is_empty())

  var traps_with = List.filled(item_count, List<Size>()), danger = List.filled(item_count, 0)
  for position, trap in traps {
    for item in trap { traps_with[item].push(position) }
    if trap is [only] { danger[only] += 1 }
  }

  uncalled = traps.map(trap => Int(trap.size))
  Choice {
    traps,
    uncalled,
    traps_with,
    is_called: List.filled(item_count, false),
    danger,
    call_count: 0,
  }
}

// Calls each candidate that's safe, until there are enough.
fn Choice.fill(edit self, candidates: [Size], wanted: Size) {
  for item in candidates {
    if @call_count < wanted and not @is_called[item] and @danger[item] == 0 { @call(item) }
  }
}

fn Choice.call(edit self, item: Size) {
  @is_called[item] = true
  @call_count += 1
  for trap in @traps_with[item] {
    @uncalled[trap] -= 1
    if @uncalled[trap] == 1 { @danger[@last_uncalled(trap)] += 1 }
  }
}

fn Choice.drop_call(edit self, item: Size) {
  for trap in @traps_with[item] {
    if @uncalled[trap] == 1 { @danger[@last_uncalled(trap)] -= 1 }
    @uncalled[trap] += 1
  }

  @is_called[item] = false
  @call_count -= 1
}

// Drops one call from each trap that lacks only this item, and returns those that it dropped.
fn Choice.make_safe(edit self, item: Size, edit rng: Rng) -> List<Size> {
  var dropped = List<Size>()
  for trap in copy @traps_with[item] {
    if @uncalled[trap] > 1 { continue }
    other = rng.choice(@traps[trap].filter(each => each != item))
      else panic("the item is a trap by itself")
    @drop_call(other)
    dropped.push(other)
  }

  dropped
}

fn Choice.last_uncalled(self, trap: Size) -> Size {
  @traps[trap].first_where(item => not @is_called[item]) else panic("no trap is ever complete")
}

// What a Choice's counts mean, and how a call changes them. None of this runs.

part of safe_calls

// The item isn't a trap by itself.
spec fn Choice.can_call(self, item: Size) -> Bool {
  item < @traps_with.size and every trap in @traps_with[item] { @traps[trap].size >= 2 }
}

spec fn Choice.has_traps_of(self, other: Choice) -> Bool {
  @traps == other.traps and @traps_with == other.traps_with
}

spec fn count_uncalled(trap: [Size], is_called: [Bool]) -> Int {
  trap.count(item => is_called.get(item) == false)
}

spec fn is_danger(
  danger: [Int],
  traps_with: [List<Size>],
  uncalled: [Int],
  is_called: [Bool],
) -> Bool {
  danger.size == traps_with.size
    and is_called.size == traps_with.size
    and every item, traps in traps_with {
      danger[item] == if is_called[item] { 0 } else { count_nearly_complete(traps, uncalled) }
    }
}

spec fn count_nearly_complete(traps: [Size], uncalled: [Int]) -> Int {
  traps.count(trap => uncalled.get(trap) == 1)
}

proof fn calling_counts(traps: [List<Size>], is_called: [Bool], item: Size) {
  require item < is_called.size and not is_called[item]
  require every trap in traps { is_set_of(trap, is_called.size) }
  claim every trap in traps {
    count_uncalled(trap, is_called.with_item_at(item, true))
      == count_uncalled(trap, is_called) - Int(trap.has(item))
  }
}

proof fn recounting(
  traps_with: [List<Size>],
  traps: [List<Size>],
  uncalled: [Int],
  trap: Size,
  count: Int,
) {
  require is_index_of(traps_with, traps), trap < traps.size, uncalled.size == traps.size
  require traps_with.size <= Size.max_items()
  claim every item, holders in traps_with {
    count_nearly_complete(holders, uncalled.with_item_at(trap, count))
      == count_nearly_complete(holders, uncalled)
        + if traps[trap].has(item) { Int(count == 1) - Int(uncalled[trap] == 1) } else { 0 }
  }
}

proof fn only_one_uncalled(trap: [Size], is_called: [Bool], item: Size) {
  require is_set_of(trap, is_called.size), count_uncalled(trap, is_called) == 1
  require trap.has(item), not is_called[item]
  claim every other in trap { other == item or is_called[other] }
}

import random
import ./hands { even_hands }

fn shared_counts(hands: [Hand]) -> List<Int> {
  var counts = List<Int>()
  for at, hand in hands {
    for other in hands[..at] { counts.push(hand.count(item => other.has(item))) }
  }

  counts
}

test "the floor is the average overlap of an even deal, rounded up" (seed: Int) {
  var rng = random.new(seed)
  item_count = rng.between(5, 20)
  hand_size = rng.between(2, item_count)
  hand_count = rng.between(2, 20)
  counts = shared_counts(even_hands(item_count, hand_size, hand_count, edit rng))
  expect overlap_floor(item_count, hand_size, hand_count) == counts.sum().ceil_div(counts.size)
}

test "trading keeps each item's use, and never makes the overlap worse" (seed: Int) {
  var rng = random.new(seed)
  item_count = rng.between(5, 20)
  before = even_hands(item_count, rng.between(2, 5), rng.between(2, 12), edit rng)
  after = lower_overlap(Market(before, item_count), 0, 20, edit rng)
  expect after.flat_map(hand => hand).sorted() == before.flat_map(hand => hand).sorted()
  expect after.all(hand => Set.of(hand).size == before[0].size)
  expect Set.of(after).size == before.size
  expect shared_counts(after).sorted().reversed()[0] <= shared_counts(before).sorted().reversed()[0]
}

// These have no slack: each pair of items is in exactly one hand.
test "it finds perfect designs of a small size" {
  (item_count, hand_size, hand_count) = each((7, 3, 7), (9, 3, 12), (13, 4, 13), (15, 3, 35))
  var rng = random.new(each(1..=3))
  hands = even_hands(item_count, hand_size, hand_count, edit rng)
  expect shared_counts(lower_overlap(Market(hands, item_count), 1, 20_000, edit rng)).max() == 1
}

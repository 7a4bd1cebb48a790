import random

fn expect_even_and_distinct(hands: [Hand], item_count: Size, hand_size: Size, hand_count: Size) {
  expect hands.size == hand_count and Set.of(hands).size == hand_count
  expect hands.all(hand => hand.size == hand_size and Set.of(hand).size == hand_size)

  fewest = hand_size * hand_count / item_count
  for item in 0..item_count {
    expect fewest <= hands.count(hand => hand.has(item)) <= fewest + 1
  }
}

test "any number of hands can be dealt, up to all that there are" {
  item_count = each(1..=6)
  hand_size = each(1..=min(item_count, 4))
  var rng = random.new(1)
  for hand_count in 1..=(count_possible_hands(item_count, hand_size) else 0) {
    hands = even_hands(item_count, hand_size, hand_count, edit rng)
    expect_even_and_distinct(hands, item_count, hand_size, hand_count)
  }
}

// How the last set's runs go round the ring depends on the factors that the two sizes share.
test "rotation is even wherever its last set is cut short" {
  item_count = each(1..=18)
  hand_size = each(1..=item_count)
  var rng = random.new(1)
  most = min(count_possible_hands(item_count, hand_size) else Int.max_value(), 2 * item_count)
  for hand_count in 1..=most {
    hands = rotate_hands(item_count, hand_size, hand_count, edit rng)
    expect_even_and_distinct(hands, item_count, hand_size, hand_count)
  }
}

test "rotation may deal any hand, and the hands in any order" {
  var rng = random.new(1)
  expect Set.of(List.filled_by(200, _ => rotate_hands(4, 2, 1, edit rng))).size == 12
  expect Set.of(List.filled_by(500, _ => copy rotate_hands(3, 2, 6, edit rng)[..2])).size == 30
}

// The fourth hand takes the last of seven items, which then goes back in the refilled bag.
test "the item that emptied the bag may or may not be in the next hand" {
  var rng = random.new(1)
  deals = List.filled_by(50, _ => draw_from_bag(7, 2, 5, edit rng))
  expect 0 < deals.count(hands => hands[4].any(item => hands[3].has(item))) < 50
}

test "the bag is even, however often it's refilled" (seed: Int) {
  var rng = random.new(seed)
  item_count = rng.between(24, 80)
  expect_even_and_distinct(draw_from_bag(item_count, 24, 30, edit rng), item_count, 24, 30)
}

test "if chance runs out of draws, the rest of the bases are taken in order" {
  var rng = random.new(1)
  hand_size = each(1..=5)
  count = each(1..=(count_possible_hands(4, hand_size - 1) else 0))
  bases = choose_bases(5, hand_size, count, max_draws: each(0, 3), edit rng)
  expect bases.size == count and Set.of(bases).size == count and bases[0] == numbers(hand_size)
  for base in bases {
    expect base[0] == 0 and base.size == hand_size and Set.of(base).size == hand_size
    expect base.all(item => item < 5)
  }
}

expect count_possible_hands(5, 3) == 60
expect count_possible_hands(75, 24) is none

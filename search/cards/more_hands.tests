import random
import ./hands { even_hands }

fn uses_of(hands: [Hand], item_count: Size) -> List<Int> {
  List<Int>.filled_by(item_count, item => hands.count(hand => hand.has(item)))
}

fn gap(uses: [Int]) -> Int { uses.sorted()[uses.size - 1] - uses.sorted()[0] }

// Whether some `count` of the free hands would make the uses even, by trying every choice.
fn can_even_out(uses: [Int], free: [Hand], count: Int) -> Bool {
  if count == 0 { return gap(uses) <= 1 }
  most = (uses.sum() + count * (free.first()?.size else 0)).ceil_div(uses.size)
  for at, hand in free {
    var next = copy uses
    for item in hand { next[item] += 1 }
    if next.all(use => use <= most) and can_even_out(next, free[at + 1..], count - 1) {
      return true
    }
  }

  false
}

fn all_hands(item_count: Size, hand_size: Size) -> List<Hand> {
  count = Size(count_possible_hands(item_count, hand_size) else 0)
  List.filled_by(count, position => nth_arrangement(numbers(item_count), hand_size, position))
}

fn expect_new_and_even(printed_hands: [Hand], added: [Hand], item_count: Size, count: Size) {
  expect added.size == count and Set.of(printed_hands + added).size == printed_hands.size + count
  expect gap(uses_of(printed_hands + added, item_count)) <= 1
}

test "hands are added to an even deal exactly when some choice keeps it even" {
  (item_count, hand_size) = each((4, 1), (4, 2), (5, 2), (6, 2), (7, 2), (4, 3), (5, 3), (3, 3))
  all = all_hands(item_count, hand_size)
  var rng = random.new(1)
  for size in 0..all.size {
    printed_hands = even_hands(item_count, hand_size, size, edit rng)
    free = all.filter(hand => not printed_hands.has(hand))
    for count in 1..=free.size {
      match more_hands(
        printed_hands,
        item_count,
        hand_size,
        count,
        must_be_even: true,
        2000,
        edit rng,
      ) {
        some(added) => expect_new_and_even(printed_hands, added, item_count, count)
        none => expect not can_even_out(uses_of(printed_hands, item_count), free, count)
      }
    }
  }
}

// Items 0 and 1 are the least used, and both of their layouts are taken.
fn cornered() -> List<Hand> {
  [[0, 1], [1, 0], [2, 3], [3, 2], [4, 5], [5, 4], [2, 4], [3, 5]]
}

test "one more hand may be impossible where two are not" {
  var rng = random.new(each(1..=10))
  expect more_hands(cornered(), 6, 2, count: 1, must_be_even: true, 100, edit rng) is none
  added = more_hands(cornered(), 6, 2, count: 2, must_be_even: true, 100, edit rng) else []
  expect_new_and_even(cornered(), added, 6, count: 2)
}

test "uneven hands get any number more, up to all that there are" (seed: Int) {
  var rng = random.new(seed)
  all = all_hands(5, 2)
  printed_hands = rng.sample(all, rng.between(2, 18))
  if gap(uses_of(printed_hands, 5)) <= 1 { return }
  for count in 1..=all.size - printed_hands.size {
    added = more_hands(printed_hands, 5, 2, count, must_be_even: false, 0, edit rng) else []
    expect Set.of(printed_hands + added).size == printed_hands.size + count
      and added.all(hand => all.has(hand))
  }
}

test "uneven hands are evened out by the least used items" {
  var rng = random.new(each(1..=10))
  printed_hands: List<Hand> = [[0, 1], [0, 2], [1, 2]]
  added = more_hands(printed_hands, 6, 2, count: 3, must_be_even: false, 0, edit rng) else []
  expect uses_of(printed_hands + added, 6) == [2; 6]
}

test "any of the least used items may be on any square" {
  var rng = random.new(1)
  draws =
    List.filled_by(200, _ => more_hands([[0, 1]], 6, 2, count: 1, must_be_even: true, 0, edit rng))
  expect Set.of(draws).size == 4 * 3
}

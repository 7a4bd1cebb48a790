// Deals hands that are all different, and that use the items evenly.

must not panic

import random { Rng }
import ../../game/layouts { count_layouts, one_more_square }
import ../sets { is_set_of, numbers }

// The items on a card's squares, apart from the free ones. An item is its position in the deck's
// list. The searches know a card only by its number, which is its hand's position among the hands.
pub type Hand = List<Size>

// Drawing all n of n bases takes about ln(n) draws for each, so this is nearly always enough.
const draws_per_base = 32

// Returns how many different hands there are, or none if that's more than an Int holds.
pub fn count_possible_hands(item_count: Size, hand_size: Size) -> Int? {
  claim if result is some(count) { count == count_layouts(item_count, hand_size) }

  var count = 1
  for taken in 0..hand_size {
    proof one_more_square(item_count, taken)
    count = try count.checked_mul(item_count - taken)
  }

  count
}

pub fn even_hands(
  item_count: Size,
  hand_size: Size,
  hand_count: Size,
  edit rng: Rng,
) -> List<Hand> {
  require 1 <= hand_size <= item_count
  require count_possible_hands(item_count, hand_size) is not some(most) or hand_count <= most
  proved require hand_size * hand_count <= 1 << 56
  claim every hand in result { is_hand(hand, item_count, hand_size) }

  hands = draw_from_bag(item_count, hand_size, hand_count, edit rng)
  if Set.of(hands).size == hand_count { return hands }

  // Chance only repeats a hand when there are few to choose from, and then it would do so again.
  rotate_hands(item_count, hand_size, hand_count, edit rng)
}

// Draws at random from a bag of all the items, which is only refilled once it's empty.
fn draw_from_bag(item_count: Size, hand_size: Size, hand_count: Size, edit rng: Rng) -> List<Hand> {
  proved require hand_size <= item_count
  claim every hand in result { is_hand(hand, item_count, hand_size) }

  var hands = List<Hand>(), bag = List<Size>()
  for _ in 0..hand_count {
    invariant is_set_of(bag, item_count)
    invariant every hand in hands { is_hand(hand, item_count, hand_size) }

    var hand = bag.split_off(max(bag.size - hand_size, 0))
    if hand.size < hand_size {
      held = Set.of(hand)
      refill = shuffled_numbers(item_count, edit rng)
      bag = refill.filter(item => not held.has(item))
      proof pigeonhole(refill.filter(item => held.has(item)), item => item, hand)
      prove bag.size + hand.size >= item_count
      prove is_set_of(bag, item_count) and every item in bag { not hand.has(item) }
      hand.append(bag.split_off(bag.size - (hand_size - hand.size)))
      prove is_hand(hand, item_count, hand_size)
      bag.extend(held.keys())
      prove is_set_of(bag, item_count)
      rng.shuffle(edit bag)
    }

    rng.shuffle(edit hand)
    hands.push(hand)
  }

  hands
}

// Works even if every possible hand is needed. With the items in a ring, moving each item of a hand
// the same number of steps along gives another hand. A hand's full set of these rotations uses
// every item equally, and has just one hand that begins with item 0, which stands for the set.
fn rotate_hands(item_count: Size, hand_size: Size, hand_count: Size, edit rng: Rng) -> List<Hand> {
  proved require 1 <= hand_size <= item_count and hand_size * hand_count <= 1 << 56
  claim every hand in result { is_hand(hand, item_count, hand_size) }

  ring = shuffled_numbers(item_count, edit rng)
  run = numbers(hand_size)
  base_count = hand_count.ceil_div(item_count)
  bases = choose_bases(item_count, hand_size, base_count, draws_per_base * base_count, edit rng)

  var hands = List<Hand>()
  for base in bases {
    if base == run { continue }
    for steps in 0..item_count { hands.push(rotated(base, steps, ring)) }
  }

  // The last set may be cut short. It stays even because its hands are runs that lie end to end
  // around the ring. Whenever they come back to where they began, they move on by one.
  runs_per_cycle = item_count / item_count.gcd(hand_size)
  for at in 0..hand_count - hands.size {
    hands.push(rotated(run, (at * hand_size + at / runs_per_cycle) % item_count, ring))
  }

  rng.shuffle(edit hands)
  hands
}

// Returns `count` different hands that begin with item 0, and the first is 0, 1, 2 and so on.
// Chance could go on repeating itself, so whatever `max_draws` draws haven't found is taken in
// order.
fn choose_bases(
  item_count: Size,
  hand_size: Size,
  count: Size,
  max_draws: Int,
  edit rng: Rng,
) -> List<Hand> {
  require 1 <= hand_size <= item_count
  claim every base in result { is_hand(base, item_count, hand_size) }

  later_items = numbers(item_count).split_off(1)
  var bases = Set.of([numbers(hand_size)])
  for _ in 0..max_draws {
    if bases.size >= count { break }
    _ = bases.add([Size(0)] + rng.sample(later_items, hand_size - 1))
  }

  for position in 0..count {
    invariant every base in bases { is_hand(base, item_count, hand_size) }

    if bases.size >= count { break }
    _ = bases.add([Size(0)] + nth_arrangement(copy later_items, hand_size - 1, position))
  }

  bases.keys()
}

// Each digit of the position picks one of the items that are left.
pub fn nth_arrangement(take items: List<Size>, size: Size, position: Size) -> List<Size> {
  require size <= items.size
  proved require items.all_distinct(item => item)
  claim result.size == size and result.all_distinct(item => item)
  claim every item in result { (old items).has(item) }

  var picked = List<Size>(), digits = position
  for done in 0..size {
    invariant items.size >= size - done and picked.size == done
    invariant items.all_distinct(item => item) and picked.all_distinct(item => item)

    digit = digits % items.size
    digits /= items.size
    picked.push(items.remove(digit))
  }

  picked
}

fn rotated(hand: Hand, steps: Size, ring: [Size]) -> Hand {
  proved require is_set_of(hand, ring.size) and is_set_of(ring, ring.size) and steps < ring.size
  claim is_hand(result, ring.size, hand.size)

  hand.map(item => ring[(item + steps) % ring.size])
}

pub fn shuffled_numbers(count: Size, edit rng: Rng) -> List<Size> {
  claim is_hand(result, count, count)

  var shuffled = numbers(count)
  rng.shuffle(edit shuffled)
  shuffled
}

pub spec fn is_hand(hand: [Size], item_count: Int, hand_size: Int) -> Bool {
  hand.size == hand_size and is_set_of(hand, item_count)
}

pub spec fn have_same_sizes(a: [Hand], b: [Hand]) -> Bool {
  a.size == b.size and every at, hand in a { hand.size == b[at].size }
}

// Deals more hands to go with some that are printed, and so can't change.

must only panic explicitly

import random { Rng }
import ../sets { is_set_of, numbers }
import ./hands { Hand, count_possible_hands, is_hand, nth_arrangement }
import ./least_used { least_used_first }

const most_put_back = 4

// Returns `count` hands that differ from each other and from the printed ones, and that favor the
// least used items. There have to be that many left. With `must_be_even`, all the hands together
// use the items evenly, or else it returns none after `max_redraws` tries.
pub fn more_hands(
  printed_hands: [Hand],
  item_count: Size,
  hand_size: Size,
  count: Size,
  must_be_even: Bool,
  max_redraws: Size,
  edit rng: Rng,
) -> List<Hand>? {
  proved require 1 <= hand_size <= item_count
  proved require every hand in printed_hands { is_hand(hand, item_count, hand_size) }
  claim must_be_even or result is not none
  claim if result is some(hands) {
    hands.size == count and every hand in hands { is_hand(hand, item_count, hand_size) }
  }

  var tally = Tally { holders: List.filled(item_count, Set<Int>()), in_use: Set() }
  for card, hand in printed_hands { tally.add(card, hand) }
  var hands = List<Hand>()
  for place in 0..count {
    hands.push(tally.draw(printed_hands.size + place, hand_size, edit rng))
  }

  // In a game with few possible hands, all those of the least used items may be taken. Other
  // choices for the earlier hands may leave one free, so a few are put back and drawn again.
  var redraws_left = max_redraws
  while must_be_even and not tally.is_even() {
    if redraws_left == 0 { return none }
    redraws_left -= 1
    places = rng.sample(numbers(count), rng.between(1, most_put_back))
    for place in places { tally.remove(printed_hands.size + place, hands[place]) }
    for place in places {
      hands[place] = tally.draw(printed_hands.size + place, hand_size, edit rng)
    }
  }

  hands
}

// `holders` has, for each item, the cards whose hands hold it.
type Tally { holders: List<Set<Int>>, in_use: Set<Hand> }

fn Tally.add(edit self, card: Int, hand: Hand) {
  proved require is_set_of(hand, @holders.size)
  claim @holders.size == old @holders.size

  _ = @in_use.add(hand)
  for item in hand { _ = @holders[item].add(card) }
}

fn Tally.remove(edit self, card: Int, hand: Hand) {
  proved require is_set_of(hand, @holders.size)
  claim @holders.size == old @holders.size

  _ = @in_use.swap_remove(hand)
  for item in hand { _ = @holders[item].swap_remove(card) }
}

fn Tally.uses(self) -> List<Size> {
  claim result.size == @holders.size

  @holders.map(cards => Size(cards.size))
}

fn Tally.is_even(self) -> Bool {
  uses = @uses()
  fewest = uses.min() else return true
  uses.all(count => count <= fewest + 1)
}

// Adds a hand of the least used items. If every layout of those is taken, it lets in the next item,
// and so on.
fn Tally.draw(edit self, card: Int, hand_size: Size, edit rng: Rng) -> Hand {
  claim @holders.size == old @holders.size and is_hand(result, @holders.size, hand_size)

  items = least_used_first(@uses(), edit rng)
  for pool_size in hand_size..=items.size {
    hand = @free_hand(rng.sample(items[..pool_size], pool_size), hand_size) else continue
    @add(card, hand)
    return hand
  }

  panic("no more hands are asked for than there are")
}

// Returns the first arrangement of some of these items that isn't in use.
fn Tally.free_hand(self, items: [Size], hand_size: Size) -> Hand? {
  proved require hand_size <= items.size and is_set_of(items, @holders.size)
  claim if result is some(hand) { is_hand(hand, @holders.size, hand_size) }

  enough = @in_use.size + 1
  for position in 0..min(count_possible_hands(items.size, hand_size) else enough, enough) {
    hand = nth_arrangement(copy items, hand_size, position)
    if not @in_use.has(hand) { return hand }
  }

  none
}

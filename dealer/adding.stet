// Chooses the items of the cards that are added to a deck, by running each search for them in turn.

must only panic explicitly

import random { Rng }
import ../game/balance { has_even_use, is_balanced }
import ../game/deck { Deck }
import ../search/cards/hands { Hand }
import ../search/cards/more_hands { more_hands }
import ../search/cards/one_hand { find_hand, most_shared }
import ../search/cards/trading { Market, lower_overlap }
import ../search/cards/uneven { put_overlap_first }
import ./draft { are_hands_for, hands_of }

// Returns the printed cards' hands and then `count` new ones, which may still break the deck's
// limit. Returns none if it can't keep an even deck even. No overlap can be lower than `floor`.
pub fn choose_added_hands<Item: Key + Copy + Owned>(
  printed: Deck<Item>,
  count: Size,
  floor: Int,
  max_trades: Size,
  edit rng: Rng,
) -> List<Hand>? {
  proved require count >= 1 and floor >= 0
  claim if result is some(hands) { are_hands_for(hands, printed) }
  claim if result is none { has_even_use(printed.cards, printed.items) }

  item_count = printed.items.size
  hand_size = printed.grid.items_per_card()
  printed_count = printed.cards.size
  is_even = is_balanced(printed)

  // The new hands are drawn from the least used items.
  var hands = hands_of(printed)
  hands += try more_hands(hands, item_count, hand_size, count, is_even, max_trades, edit rng)

  // Their overlap is lowered, at no cost in even use.
  goal = printed.max_overlap else floor
  hands = lower_overlap(Market(hands, item_count, printed_count), goal, max_trades, edit rng)

  // In an uneven deck, it's lowered further at the cost of some of the least used items.
  if not is_even {
    allowed = printed.max_overlap else max(printed.overlap, floor)
    hands = put_overlap_first(hands, printed_count, item_count, allowed, max_trades, edit rng)
  }

  // A single card has few enough choices to try them all before it's refused.
  if count == 1 and printed.max_overlap is some(limit) {
    printed_hands = hands[..printed_count]
    if most_shared(hands[printed_count], printed_hands) <= limit { return hands }
    found = find_hand(printed_hands, item_count, hand_size, limit, is_even, max_trades, edit rng)
    if found is some(hand) { return printed_hands + [hand] }
  }

  hands
}

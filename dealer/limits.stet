// What no cards for a deck's items and grid can do, so that it's refused without a search.

must not panic

import ../game/deck { Deck }
import ../game/grid { Grid }
import ../game/layouts { layouts_run_out, make_at_most }
import ../game/sharing { floor_is_forced, must_share }
import ../search/cards/hands { count_possible_hands }
import ../search/cards/trading { overlap_floor }

// Returns how many cards the deck could have in all.
pub fn most_cards<Item: Key + Copy + Owned>(deck: Deck<Item>) -> Int {
  spec squares = deck.grid.is_free.count_of(false)

  claim is_most_cards(result, deck.items, deck.grid)
  claim 0 <= result * squares <= 1 << 56
  claim count_possible_hands(deck.items.size, squares) is not some(possible) or result <= possible

  proof layouts_run_out(deck.items, deck.grid)
  hand_size = deck.grid.items_per_card()

  // All the cards' items together have to be few enough to count as a size.
  most = (1 << 56) / hand_size
  min(most, count_possible_hands(deck.items.size, hand_size) else most)
}

// Returns an overlap that some two cards would have to reach, if the deck had `card_count` in all.
pub fn forced_overlap<Item: Key + Copy + Owned>(deck: Deck<Item>, card_count: Size) -> Int {
  proved require deck.grid.is_free.count_of(false) * card_count <= 1 << 56
  claim result >= 0
  claim if card_count < 2 {
    result == 0
  } else {
    must_share(deck.items, deck.grid, card_count, result)
  }

  hand_size = deck.grid.items_per_card()
  floor = overlap_floor(deck.items.size, hand_size, card_count)
  prove if card_count > 1 { must_share(deck.items, deck.grid, card_count, floor) } by {
    uses = hand_size * card_count / deck.items.size
    floor_is_forced(deck.items, deck.grid, card_count, floor, uses)
  }

  floor
}

pub spec fn is_most_cards<Item: Key + Copy + Owned>(most: Int, items: [Item], grid: Grid) -> Bool {
  make_at_most(items, grid, most) or (most + 1) * grid.is_free.count_of(false) > 1 << 56
}

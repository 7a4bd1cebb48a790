// Changes the new cards so that more cards can win alone, and checks that this cost nothing.

must only panic explicitly

import random { Rng }
import ../game/balance { has_even_use }
import ../game/deck { Deck }
import ../game/lone_win { can_win_alone }
import ../search/arranging { arrange }
import ../search/chances { cards_without_chance }
import ../search/hands { Hand }
import ./draft { are_hands_for, checked_deck, grows_from, shapes_of }

// Returns the deck with items moved within the cards that aren't printed, if that lets more cards
// win alone.
pub fn give_chances<Item: Key + Copy + Owned>(
  take deck: Deck<Item>,
  printed: Deck<Item>,
  hands: [Hand],
  rng: Rng,
) -> Deck<Item> {
  spec before = old deck

  proved require hands.size == deck.cards.size and are_hands_for(hands, deck)
  proved require grows_from(deck, printed) and printed.cards.size < deck.cards.size
  claim grows_from(result, printed)

  // It costs no card, no overlap and no evenness, and it can't fail.
  claim result.cards.size == before.cards.size and result.overlap == before.overlap
  claim if has_even_use(printed.cards, printed.items) and has_even_use(before.cards, before.items) {
    has_even_use(result.cards, result.items)
  }

  // Cards that can all win alone are left as they are.
  claim if every card in 0..before.cards.size { can_win_alone(before, card) } {
    result.cards == before.cards
  }

  waiting = cards_without_chance(deck)
  if waiting.is_empty() { return deck }
  prove not can_win_alone(deck, waiting[0])

  var own_rng = branch_off(rng)
  arranged = arrange(
    hands,
    printed.cards.size,
    deck.items.size,
    shapes_of(deck),
    waiting,
    edit own_rng,
  ) else return deck
  helped = checked_deck(printed, arranged, deck.cards.size)
  if helped.overlap != deck.overlap { panic("moving squares changed the overlap") }
  helped
}

// Says whether a new card can't win alone, or a printed one no longer can.
pub fn adds_unlucky_cards<Item: Key + Copy + Owned>(
  larger: Deck<Item>,
  printed: Deck<Item>,
) -> Bool {
  unlucky = cards_without_chance(larger).size
  unlucky > 0 and unlucky > cards_without_chance(printed).size
}

// The caller's generator is left as it is, so what a seed deals next doesn't depend on who can win.
pub fn branch_off(rng: Rng) -> Rng {
  var spare_rng = copy rng
  random.new(spare_rng.next())
}

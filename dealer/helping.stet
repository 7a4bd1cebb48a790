// Changes the new cards so that more cards can win alone, and checks that this cost nothing.

must only panic explicitly

import random { Rng }
import ../game/deck { Deck }
import ../game/lone_win { can_win_alone }
import ../search/cards/arranging { arrange }
import ../search/cards/protecting { protect_chances }
import ../search/chances { cards_without_chance }
import ./draft { Draft, grows_from, keeps_even_use, shapes_of }

// Returns the draft with other items or layouts on its new cards, if those take a printed card's
// chance or have none of their own.
pub fn protect_printed<Item: Key + Copy + Owned>(
  take draft: Draft<Item>,
  printed: Deck<Item>,
  rng: Rng,
) -> Draft<Item> {
  spec before = old draft.deck

  proved require grows_from(draft.deck, printed) and printed.cards.size < draft.deck.cards.size
  claim grows_from(result.deck, printed)

  // It costs no card, no overlap and no evenness, and it can't fail.
  claim result.deck.cards.size == before.cards.size and result.deck.overlap <= before.overlap
  claim if keeps_even_use(before, printed) { keeps_even_use(result.deck, printed) }

  if not adds_unlucky_cards(draft.deck, printed) { return draft }
  var own_rng = branch_off(rng)
  hands = protect_chances(
    draft.hands,
    printed.cards.size,
    printed.items.size,
    shapes_of(printed),
    draft.deck.overlap,
    edit own_rng,
  )
  protected = Draft(printed, hands, draft.deck.cards.size)
  if protected.deck.overlap > draft.deck.overlap {
    panic("protecting the printed cards raised the overlap")
  }

  protected
}

// Returns the draft's deck, with items moved within its new cards if that lets more cards win
// alone.
pub fn give_chances<Item: Key + Copy + Owned>(
  take draft: Draft<Item>,
  printed: Deck<Item>,
  rng: Rng,
) -> Deck<Item> {
  spec before = old draft.deck

  proved require grows_from(draft.deck, printed) and printed.cards.size < draft.deck.cards.size
  claim grows_from(result, printed)

  // It costs no card, no overlap and no evenness, and it can't fail.
  claim result.cards.size == before.cards.size and result.overlap == before.overlap
  claim if keeps_even_use(before, printed) { keeps_even_use(result, printed) }

  // Cards that can all win alone are left as they are.
  claim if every card in 0..before.cards.size { can_win_alone(before, card) } {
    result.cards == before.cards
  }

  waiting = cards_without_chance(draft.deck)
  if waiting.is_empty() { return draft.deck }
  prove not can_win_alone(draft.deck, waiting[0])

  var own_rng = branch_off(rng)
  hands = arrange(
    draft.hands,
    printed.cards.size,
    printed.items.size,
    shapes_of(printed),
    waiting,
    edit own_rng,
  ) else return draft.deck
  helped = Draft(printed, hands, draft.deck.cards.size)
  if helped.deck.overlap != draft.deck.overlap { panic("moving squares changed the overlap") }
  helped.deck
}

// Says whether a new card can't win alone, or a printed one no longer can.
fn adds_unlucky_cards<Item: Key + Copy + Owned>(larger: Deck<Item>, printed: Deck<Item>) -> Bool {
  unlucky = cards_without_chance(larger).size
  unlucky > 0 and unlucky > cards_without_chance(printed).size
}

// The caller's generator is left as it is, so what a seed deals next doesn't depend on who can win.
fn branch_off(rng: Rng) -> Rng {
  var copied = copy rng
  random.new(copied.next())
}

// Turns the searches' hands into a checked deck, and a deck back into hands.

must only panic explicitly

import ../game/balance { has_even_use, is_balanced }
import ../game/card { Card }
import ../game/deck { Deck, fills, is_card_of }
import ../game/grid { Grid }
import ../game/overlap { is_drawn_from, is_numbering, numbering }
import ../game/sharing { fills_every_square }
import ../search/cards/hands { Hand, is_hand }
import ../search/cards/shapes { Shape, is_shape }
import ../search/sets { numbers }

// A deck that has passed the checks, with the hands that a search can go on changing. Other modules
// can only get one from `Draft.new`, so they can't change one without the other.
pub type Draft<Item: Key + Copy + Owned> {
  pub readonly deck: Deck<Item>,
  pub readonly hands: List<Hand>,
}
  claim @hands.size == @deck.cards.size and are_hands_for(@hands, @deck)

// The deck has the printed cards, and a card for each of the hands that come after theirs.
pub fn Draft.new(printed: Deck<Item>, take hands: List<Hand>, card_count: Int) -> Draft<Item> {
  proved require printed.cards.size <= card_count and are_hands_for(hands, printed)
  claim grows_from(result.deck, printed) and result.deck.cards.size == card_count
  claim keeps_even_use(result.deck, printed)

  if hands.size != card_count { panic("the dealer miscounted") }
  added = hands[printed.cards.size..].map(hand => lay_out(hand, printed.items, printed.grid))
  deck = Deck.of(printed.items, printed.grid, printed.patterns, printed.cards + added) catch e {
    panic("the dealer broke a rule: {e}")
  }

  if not is_balanced(deck) and is_balanced(printed) { panic("the deal is uneven") }
  Draft { deck, hands }
}

// Returns, for each pattern, the positions in a hand that it needs.
pub fn shapes_of<Item: Key + Copy + Owned>(deck: Deck<Item>) -> List<Shape> {
  claim result.size > 0
  claim every shape in result { is_shape(shape, deck.grid.is_free.count_of(false)) }

  positions = numbers(deck.grid.items_per_card())
  card = lay_out(positions, positions, deck.grid)
  deck.patterns.map(pattern => pattern.squares.filter_map(square => card[square]))
}

pub fn hands_of<Item: Key + Copy + Owned>(deck: Deck<Item>) -> List<Hand> {
  claim result.size == deck.cards.size and are_hands_for(result, deck)

  number_of = numbering(deck.items)
  deck.cards.map(card => hand_of(card, deck, number_of))
}

fn hand_of<Item: Key + Copy + Owned>(
  card: [Item?],
  deck: Deck<Item>,
  number_of: Map<Item, Size>,
) -> Hand {
  proved require is_card_of(card, deck.items, deck.grid) and is_numbering(number_of, deck.items)
  claim is_hand(result, deck.items.size, deck.grid.is_free.count_of(false))

  proof fills_every_square(card, deck.grid.is_free)
  card.filter_map(square => square).map(item => number_of[item])
}

fn lay_out<Item: Key + Copy + Owned>(hand: Hand, items: [Item], grid: Grid) -> Card<Item> {
  proved require is_hand(hand, items.size, grid.is_free.count_of(false))
  claim fills(result, grid) and is_drawn_from(result, items)

  var card = Card<Item>(), placed = 0
  for is_free in grid.is_free {
    if is_free {
      card.push(none)
    } else {
      card.push(items[hand[placed]])
      placed += 1
    }
  }

  card
}

// It's the same game, and each printed card is as it was, under its number.
pub spec fn grows_from<Item: Key + Copy + Owned>(deck: Deck<Item>, printed: Deck<Item>) -> Bool {
  deck.items == printed.items
    and deck.grid == printed.grid
    and deck.patterns == printed.patterns
    and deck.cards.size >= printed.cards.size
    and deck.cards[..printed.cards.size] == printed.cards
}

pub spec fn keeps_even_use<Item: Key + Copy + Owned>(
  deck: Deck<Item>,
  printed: Deck<Item>,
) -> Bool {
  not has_even_use(printed.cards, printed.items) or has_even_use(deck.cards, deck.items)
}

pub spec fn are_hands_for<Item: Key + Copy + Owned>(hands: [Hand], deck: Deck<Item>) -> Bool {
  every hand in hands {
    is_hand(hand, deck.items.size, deck.grid.is_free.count_of(false))
  }
}

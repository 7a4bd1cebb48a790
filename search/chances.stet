// Finds the cards that can't win alone.

must not panic

import ../game/deck { Deck }
import ./hands { numbers }
import ./line_index { LineIndex }
import ./lines { lines_of }

// A card can win alone just if it has a lone line, whose items complete no other card's line.
pub fn cards_without_chance<Item: Key + Copy + Owned>(deck: Deck<Item>) -> List<Size> {
  claim every card in result { card < deck.cards.size }

  lines = lines_of(deck)
  index = LineIndex(lines)
  var can_win = List.filled(deck.cards.size, false)
  for line in lines {
    if not can_win[line.card] and index.is_lone(line) { can_win[line.card] = true }
  }

  numbers(deck.cards.size).filter(card => not can_win[card])
}

// Finds the cards that can't win alone.

must not panic

import ../game/deck { Deck }
import ../game/lone_win { can_win_alone, is_only_winner }
import ./line_index { LineIndex }
import ./lines { is_lone, lines_of, lone_line_wins, winner_has_lone_line }
import ./sets { numbers }

// A card can win alone just if it has a lone line, whose items complete no other card's line.
pub fn cards_without_chance<Item: Key + Copy + Owned>(deck: Deck<Item>) -> List<Size> {
  claim every card in result { card < deck.cards.size }
  claim every card in 0..deck.cards.size { result.has(card) == not can_win_alone(deck, card) }
  claim every at in 1..result.size { result[at - 1] < result[at] }

  // A card's shortest lines are the quickest to ask about, and the likeliest to be lone.
  var lines = lines_of(deck)
  lines.sort_by_int(line => line.items.size)
  index = LineIndex(lines)
  var can_win = List.filled(deck.cards.size, false)
  for done, line in lines {
    invariant can_win.size == deck.cards.size and every card, has_chance in can_win {
      has_chance == any each in lines[..done] { each.card == card and is_lone(each, lines) }
    }

    if not can_win[line.card] and index.is_lone(line) { can_win[line.card] = true }
  }

  prove every line in lines {
    if is_lone(line, lines) { can_win_alone(deck, line.card) }
  } by {
    lone_line_wins(deck, lines, line)
  }

  prove every card in 0..deck.cards.size {
    every called: List<Item> {
      if is_only_winner(deck, card, called) { can_win[card] }
    }
  } by {
    winner_has_lone_line(deck, lines, card, called)
  }

  numbers(deck.cards.size).filter(card => not can_win[card])
}

// Turns a deck into its lines, which the searches for cards and for calls both work on.

import ../game/card { has_won }
import ../game/deck { Deck, has_no_repeat }
import ../game/grid { Pattern }
import ../game/lone_win { can_win_alone, is_only_winner }
import ../game/overlap { is_drawn_from, is_numbering, numbering }
import ../game/round { Round, calls_each_item_once, has_one_first_winner }
import ./sets { is_set_of }

// One way for a card to win: the items that one pattern needs on it. An item is its position in the
// deck's list.
pub data Line { card: Size, items: List<Size> }

pub fn lines_of<Item: Key + Copy + Owned>(deck: Deck<Item>) -> List<Line> {
  claim every line in result { is_line(line, deck.items.size) }
  claim are_lines_of(result, deck)

  number_of = numbering(deck.items)
  var lines = List<Line>()
  for position, card in deck.cards {
    // These invariants keep the proof quick, since a user's release may repeat it.
    invariant every line in lines { is_line(line, deck.items.size) and is_line_of(line, deck) }

    for at, pattern in deck.patterns {
      invariant every line in lines { is_line(line, deck.items.size) and is_line_of(line, deck) }
      invariant every done in 0..position {
        every each in deck.patterns { has_line(lines, deck, done, each) }
      }

      invariant every each in deck.patterns[..at] { has_line(lines, deck, position, each) }

      lines.push(Line { card: position, items: needed_items(card, pattern, deck.items, number_of) })
    }
  }

  lines
}

fn needed_items<Item: Key + Copy + Owned>(
  card: [Item?],
  pattern: Pattern,
  items: [Item],
  number_of: Map<Item, Size>,
) -> List<Size> {
  proved require every square in pattern.squares { square < card.size }
  proved require has_no_repeat(card) and is_drawn_from(card, items)
  proved require is_numbering(number_of, items)
  proved require any square in pattern.squares { card[square] is not none }
  claim result.size > 0 and is_set_of(result, items.size)
  claim are_needed(result, card, pattern, items)

  pattern.squares.filter_map(square => card[square]).map(item => number_of[item])
}

pub spec fn is_line(line: Line, item_count: Size) -> Bool {
  line.items.size > 0 and is_set_of(line.items, item_count)
}

// A line is no use if its own items complete another card's line. Nor is it if they complete a
// shorter line on its own card, which gets its own attempts.
pub spec fn is_usable(line: Line, lines: [Line]) -> Bool {
  every other in lines {
    if every item in other.items { line.items.has(item) } {
      other.card == line.card and other.items.size >= line.items.size
    }
  }
}

// Calling a line's items would complete the rival, which is another card's.
pub spec fn is_rival(rival: Line, line: Line) -> Bool {
  rival.card != line.card and every item in rival.items { line.items.has(item) }
}

pub spec fn is_lone(line: Line, lines: [Line]) -> Bool {
  every other in lines { not is_rival(other, line) }
}

// There's a line for each pattern on each card, and no other.
pub spec fn are_lines_of<Item: Key + Copy + Owned>(lines: [Line], deck: Deck<Item>) -> Bool {
  (every line in lines { is_line_of(line, deck) }) and every card in 0..deck.cards.size {
    every pattern in deck.patterns { has_line(lines, deck, card, pattern) }
  }
}

spec fn is_line_of<Item: Key + Copy + Owned>(line: Line, deck: Deck<Item>) -> Bool {
  line.card < deck.cards.size and any pattern in deck.patterns {
    are_needed(line.items, deck.cards[line.card], pattern, deck.items)
  }
}

spec fn has_line<Item: Key + Copy + Owned>(
  lines: [Line],
  deck: Deck<Item>,
  card: Int,
  pattern: Pattern,
) -> Bool {
  0 <= card < deck.cards.size and any line in lines {
    line.card == card and are_needed(line.items, deck.cards[card], pattern, deck.items)
  }
}

// The numbers are those of the items on the pattern's squares, once each.
spec fn are_needed<Item: Exact>(
  numbers: [Size],
  card: [Item?],
  pattern: Pattern,
  items: [Item],
) -> Bool {
  opaque

  numbers.all_distinct(number => number)
    and (every number in numbers {
      number < items.size
        and any square in pattern.squares { card.get(square) == some(some(items[number])) }
    })
    and every square in pattern.squares {
      square < card.size
        and if card[square] is some(item) {
          any number in numbers { items[number] == item }
        }
    }
}

// If a round has one first winner, the shortest line that it completes is a usable one.
pub proof fn winner_has_usable_line<Item: Key + Copy + Owned>(
  round: Round<Item>,
  deck: Deck<Item>,
  lines: [Line],
) {
  require are_lines_of(lines, deck), has_one_first_winner(round, deck)
  require lines.size <= Size.max_items()
  claim any line in lines {
    line.items.size <= min(round.winning_turn, deck.items.size) and is_usable(line, lines)
  }

  called = round.calls[..round.winning_turn]
  prove has_won(deck.cards[round.winner], deck.patterns, called)
  prove every line in lines {
    if is_complete(line, deck.items, called) { line.card == round.winner }
  } by {
    prove has_won(deck.cards[line.card], deck.patterns, called)
  }

  if lines.filter(line => is_complete(line, deck.items, called)).min_by(line => line.items.size)
      is some(shortest) {
    pigeonhole(shortest.items, number => deck.items[number], called)
    pigeonhole_in_range(shortest.items, number => number, 0, deck.items.size)
    prove is_usable(shortest, lines)
  }
}

// Whatever line the only winner has completed is a lone one.
pub proof fn winner_has_lone_line<Item: Key + Copy + Owned>(
  deck: Deck<Item>,
  lines: [Line],
  card: Size,
  called: [Item],
) {
  require are_lines_of(lines, deck), is_only_winner(deck, card, called)
  claim any line in lines { line.card == card and is_lone(line, lines) }

  prove has_won(deck.cards[card], deck.patterns, called)
  prove every line in lines {
    if is_complete(line, deck.items, called) { line.card == card }
  } by {
    prove has_won(deck.cards[line.card], deck.patterns, called)
  }

  prove any line in lines { is_complete(line, deck.items, called) }
}

// A card that has won has a line that's no longer than the calls. It's a lone one if no other card
// has won.
pub proof fn winner_has_short_line<Item: Key + Copy + Owned>(
  deck: Deck<Item>,
  lines: [Line],
  card: Size,
  called: [Item],
) {
  require are_lines_of(lines, deck), card < deck.cards.size
  require has_won(deck.cards[card], deck.patterns, called)
  claim any line in lines {
    line.items.size <= called.size
      and if is_only_winner(deck, card, called) { is_lone(line, lines) }
  }

  prove every line in lines {
    if is_complete(line, deck.items, called) {
      has_won(deck.cards[line.card], deck.patterns, called)
    }
  }

  if lines.first_where(line => line.card == card and is_complete(line, deck.items, called))
      is some(won) {
    pigeonhole(won.items, number => deck.items[number], called)
    prove if is_only_winner(deck, card, called) { is_lone(won, lines) }
  }
}

// A lone line's card wins alone if that line's items are called first.
pub proof fn lone_line_wins<Item: Key + Copy + Owned>(deck: Deck<Item>, lines: [Line], line: Line) {
  require are_lines_of(lines, deck), lines.has(line), is_lone(line, lines)
  require is_line(line, deck.items.size)
  claim can_win_alone(deck, line.card)

  needed = line.items.map(number => deck.items[number])
  opening = deck.items.filter(item => needed.has(item))
  calls = opening + deck.items.filter(item => not needed.has(item))
  prove calls_each_item_once(calls, deck.items)
  prove calls[..opening.size] == opening
  prove every number in 0..deck.items.size {
    opening.has(deck.items[number]) == line.items.has(number)
  }

  complete_line_wins(deck, line, opening)
  prove every i, card in deck.cards {
    if has_won(card, deck.patterns, opening) { i == line.card }
  }
}

proof fn complete_line_wins<Item: Key + Copy + Owned>(
  deck: Deck<Item>,
  line: Line,
  called: [Item],
) {
  require is_line_of(line, deck), is_complete(line, deck.items, called)
  claim has_won(deck.cards[line.card], deck.patterns, called)
}

spec fn is_complete<Item: Exact>(line: Line, items: [Item], called: [Item]) -> Bool {
  every number in line.items { number < items.size and called.has(items[number]) }
}

// A calling order that has one first winner.

must not panic

import ./card { completes, has_won }
import ./deck { Deck, find_repeat }
import ./grid { Pattern }

// `calls` has every item once. The first call is turn 1, so `calls[..turn]` is what has been called
// by a turn. `winner` is a position in the deck's cards, and `finishing_turns` has the turn on
// which each of them first completes a pattern.
pub data Round<Item: Owned> {
  calls: List<Item>,
  winner: Size,
  winning_turn: Size,
  finishing_turns: List<Size>,
}

// Plays the calls against the deck. Returns none unless they have each item once, and one card wins
// before all the others.
pub fn play<Item: Key + Copy + Owned>(deck: Deck<Item>, take calls: List<Item>) -> Round<Item>? {
  claim if result is some(round) { calls_each_item_once(round.calls, deck.items) }
  claim if result is some(round) {
    are_finishing_turns(round.finishing_turns, deck, deck.patterns, round.calls)
  }

  claim if result is some(round) { has_one_first_winner(round, deck) }

  if not has_each_item_once(calls, deck.items) { return none }

  prove every card in deck.cards { has_won(card, deck.patterns, calls[..calls.size]) } by {
    prove completes(card, deck.patterns[0], calls)
  }

  finishing_turns = deck.finishing_turns(calls).map(turn => turn else panic("every item is called"))
  winning_turn = try finishing_turns.min()
  winner = try finishing_turns.find(winning_turn)
  if finishing_turns[winner + 1..].has(winning_turn) { return none }
  Round { calls, winner, winning_turn, finishing_turns }
}

pub fn has_each_item_once<Item: Key + Copy + Owned>(calls: [Item], items: [Item]) -> Bool {
  calls.size == items.size and find_repeat(calls) is none and Set.of(calls).has_all(Set.of(items))
}

pub spec fn calls_each_item_once<Item: Exact>(calls: [Item], items: [Item]) -> Bool {
  calls.size == items.size
    and calls.all_distinct(item => item)
    and every item in items { calls.has(item) }
}

// Each card has won from its finishing turn on, and not before.
pub spec fn are_finishing_turns<Item: Key + Copy + Owned>(
  turns: [Size],
  deck: Deck<Item>,
  patterns: [Pattern],
  calls: [Item],
) -> Bool {
  turns.size == deck.cards.size and every i, card in deck.cards {
    turns[i] <= calls.size and every turn in 0..=calls.size {
      has_won(card, patterns, calls[..turn]) == (turn >= turns[i])
    }
  }
}

// Nobody has won before the winning turn, and on that turn just the winner has.
pub spec fn has_one_first_winner<Item: Key + Copy + Owned>(
  round: Round<Item>,
  deck: Deck<Item>,
) -> Bool {
  round.winner < deck.cards.size
    and round.winning_turn <= round.calls.size
    and every i, card in deck.cards {
      every turn in 0..=round.winning_turn {
        has_won(card, deck.patterns, round.calls[..turn])
          == (i == round.winner and turn == round.winning_turn)
      }
    }
}

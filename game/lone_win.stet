// What it means for a card to have a chance.

import ./card { has_won }
import ./deck { Deck }
import ./round { Round, calls_each_item_once, has_one_first_winner }

// Some order of all the game's items makes the card the only first winner.
pub spec fn can_win_alone<Item: Key + Copy + Owned>(deck: Deck<Item>, card: Int) -> Bool {
  any calls: List<Item> {
    calls_each_item_once(calls, deck.items)
      and any turn in 0..=calls.size { is_only_winner(deck, card, calls[..turn]) }
  }
}

// A win is never undone, so a card that's the only one to have won was also the first.
pub spec fn is_only_winner<Item: Key + Copy + Owned>(
  deck: Deck<Item>,
  card: Int,
  called: [Item],
) -> Bool {
  0 <= card < deck.cards.size
    and every i, each in deck.cards { has_won(each, deck.patterns, called) == (i == card) }
}

pub proof fn first_winner_can_win_alone<Item: Key + Copy + Owned>(
  round: Round<Item>,
  deck: Deck<Item>,
) {
  require calls_each_item_once(round.calls, deck.items), has_one_first_winner(round, deck)
  claim can_win_alone(deck, round.winner)

  prove is_only_winner(deck, round.winner, round.calls[..round.winning_turn])
}

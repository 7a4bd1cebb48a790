// A calling order that gives each of several prizes to one card.

must not panic

import ./card { completes, finishing_turns, has_won }
import ./deck { Deck, are_good_patterns }
import ./grid { Pattern }
import ./prize { Prize }
import ./round { are_finishing_turns, calls_each_item_once, has_each_item_once }

// `calls` has every item once, and `wins` has one entry for each prize.
pub data PrizeRound<Item: Owned> { calls: List<Item>, wins: List<Win> }

// `winner` is a position in the deck's cards. `finishing_turns` has the turn on which each card
// first completes one of the prize's patterns, even a card that's out of play for it.
pub data Win { winner: Size, winning_turn: Size, finishing_turns: List<Size> }

// Plays the calls for the prizes. Returns none unless they have each item once, and each prize goes
// to just one card, in its stretch and after the prize before.
pub fn play_prizes<Item: Key + Copy + Owned>(
  deck: Deck<Item>,
  prizes: [Prize],
  one_per_card: Bool,
  take calls: List<Item>,
) -> PrizeRound<Item>? {
  proved require every prize in prizes { are_good_patterns(prize.patterns, deck.grid) }
  claim if result is some(round) { calls_each_item_once(round.calls, deck.items) }
  claim if result is some(round) {
    round.wins.size == prizes.size and gives_prizes(round, deck, prizes, prizes.size, one_per_card)
  }

  claim if result is some(round) {
    every at, win in round.wins {
      are_finishing_turns(win.finishing_turns, deck, prizes[at].patterns, round.calls)
    }
  }

  if not has_each_item_once(calls, deck.items) { return none }
  var wins = List<Win>()
  for done, prize in prizes {
    invariant wins.size == done and every at, win in wins {
      are_finishing_turns(win.finishing_turns, deck, prizes[at].patterns, calls)
        and is_first_win(win, deck, prizes[at].patterns, calls, wins[..at], one_per_card)
        and is_in_time(win, prizes[at], wins[..at])
    }

    win = try first_win(deck, prize.patterns, calls, wins, one_per_card)
    if not (prize.earliest <= win.winning_turn <= prize.latest) { return none }
    if wins.any(before => before.winning_turn >= win.winning_turn) { return none }
    wins.push(win)
  }

  PrizeRound { calls, wins }
}

// Returns none unless one card in play finishes before all the others in play.
fn first_win<Item: Key + Copy + Owned>(
  deck: Deck<Item>,
  patterns: [Pattern],
  calls: [Item],
  earlier: [Win],
  one_per_card: Bool,
) -> Win? {
  proved require are_good_patterns(patterns, deck.grid)
  proved require every item in deck.items { calls.has(item) }
  claim if result is some(win) {
    are_finishing_turns(win.finishing_turns, deck, patterns, calls)
  }

  claim if result is some(win) {
    is_first_win(win, deck, patterns, calls, earlier, one_per_card)
  }

  turns = finishing_turns(deck.cards, patterns, calls)
    .map(turn => turn else panic("every item is called"))
  winner = try sole_first(turns, earlier, one_per_card)
  Win { winner, winning_turn: turns[winner], finishing_turns: turns }
}

fn sole_first(turns: [Size], earlier: [Win], one_per_card: Bool) -> Size? {
  claim if result is some(winner) {
    winner < turns.size
      and is_in_play(winner, earlier, one_per_card)
      and every card, turn in turns {
        if card != winner and is_in_play(card, earlier, one_per_card) { turn > turns[winner] }
      }
  }

  in_play = List<Size>
    .filled_by(turns.size, card => card)
    .filter(card => not one_per_card or earlier.all(win => win.winner != card))
  winner = try in_play.min_by(card => turns[card])
  if in_play.any(card => card != winner and turns[card] == turns[winner]) { return none }
  winner
}

// The round keeps the rules for the first `count` prizes.
pub spec fn gives_prizes<Item: Key + Copy + Owned>(
  round: PrizeRound<Item>,
  deck: Deck<Item>,
  prizes: [Prize],
  count: Int,
  one_per_card: Bool,
) -> Bool {
  round.calls.size == deck.items.size
    and count <= min(prizes.size, round.wins.size)
    and every at in 0..count {
      is_first_win(
        round.wins[at],
        deck,
        prizes[at].patterns,
        round.calls,
        round.wins[..at],
        one_per_card,
      ) and is_in_time(round.wins[at], prizes[at], round.wins[..at])
    }
}

// No card in play has won before the winning turn, and on that turn just the winner has.
pub spec fn is_first_win<Item: Key + Copy + Owned>(
  win: Win,
  deck: Deck<Item>,
  patterns: [Pattern],
  calls: [Item],
  earlier: [Win],
  one_per_card: Bool,
) -> Bool {
  win.winner < deck.cards.size
    and is_in_play(win.winner, earlier, one_per_card)
    and win.winning_turn <= calls.size
    and every i, card in deck.cards {
      if is_in_play(i, earlier, one_per_card) {
        every turn in 0..=win.winning_turn {
          has_won(card, patterns, calls[..turn]) == (i == win.winner and turn == win.winning_turn)
        }
      }
    }
}

pub spec fn is_in_play(card: Int, earlier: [Win], one_per_card: Bool) -> Bool {
  not one_per_card or every win in earlier { win.winner != card }
}

pub spec fn is_in_time(win: Win, prize: Prize, earlier: [Win]) -> Bool {
  prize.earliest <= win.winning_turn <= prize.latest
    and every before in earlier { before.winning_turn < win.winning_turn }
}

// No calling order gives the prize at `last` and those before it.
pub spec fn is_out_of_reach<Item: Key + Copy + Owned>(
  deck: Deck<Item>,
  prizes: [Prize],
  last: Int,
  one_per_card: Bool,
) -> Bool {
  every round: PrizeRound<Item> {
    not gives_prizes(round, deck, prizes, last + 1, one_per_card)
  }
}

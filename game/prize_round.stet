// A calling order that gives each of several prizes to one card.

must not panic

import ./card { finishing_turns }
import ./deck { Deck, are_good_patterns }
import ./prize { Prize }
import ./round { has_each_item_once }

// `calls` has every item once, and `wins` has one entry for each prize.
pub data PrizeRound<Item: Owned> { calls: List<Item>, wins: List<Win> }

// `winner` is a position in the deck's cards. `finishing_turns` has the turn on which each card
// first completes one of the prize's patterns, even a card that's out of play for it.
pub data Win { winner: Size, winning_turn: Size, finishing_turns: List<Size> }

// Plays the calls for the prizes. Returns none unless they have each item once, and each prize goes
// to just one card, in its stretch and after the prize before.
pub fn play_prizes<Item: Key + Copy + Owned>(
  deck: Deck<Item>,
  prizes: [Prize],
  one_per_card: Bool,
  take calls: List<Item>,
) -> PrizeRound<Item>? {
  proved require every prize in prizes { are_good_patterns(prize.patterns, deck.grid) }

  if not has_each_item_once(calls, deck.items) { return none }
  var wins = List<Win>()
  for prize in prizes {
    turns = finishing_turns(deck.cards, prize.patterns, calls)
      .map(turn => turn else panic("every item is called"))
    out_of_play = if one_per_card { wins.map(win => win.winner) } else { List<Size>() }
    win = try sole_win(turns, out_of_play)
    if not (prize.earliest <= win.winning_turn <= prize.latest) { return none }
    if wins.last() is some(before) and before.winning_turn >= win.winning_turn { return none }
    wins.push(win)
  }

  PrizeRound { calls, wins }
}

// Returns none unless one card in play finishes before all the others in play.
fn sole_win(take turns: List<Size>, out_of_play: [Size]) -> Win? {
  in_play = List<Size>.filled_by(turns.size, card => card).filter(card => not out_of_play.has(card))
  winner = try in_play.min_by(card => turns[card])
  if in_play.any(card => card != winner and turns[card] == turns[winner]) { return none }
  Win { winner, winning_turn: turns[winner], finishing_turns: turns }
}

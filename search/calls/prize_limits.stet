// Finds prizes that no calling order can place, without a search.

must not panic

import ../../game/deck { Deck, with_patterns }
import ../../game/prize { Prize, is_good_prize }
import ../../game/prize_round { PrizeRound, gives_prizes, is_out_of_reach }
import ../line_index { LineIndex }
import ../lines { Line, are_lines_of, is_lone, lines_of, winner_has_short_line }
import ./opening { Opening, are_openings }
import ./stretch { Stretch }

// No order gives this prize and those before it.
pub data OutOfReach { prize: Size }

// Returns an opening for each prize, whose stretch leaves out the turns that are too soon after the
// prize before.
pub fn openings_of<Item: Key + Copy + Owned>(
  deck: Deck<Item>,
  prizes: [Prize],
  one_per_card: Bool,
) -> List<Opening> fails OutOfReach {
  proved require every prize in prizes { is_good_prize(prize, deck.grid, deck.items.size) }
  claim if succeeds {
    result.size == prizes.size and are_openings(result, deck.items.size)
  }

  claim if fails e {
    e.prize < prizes.size and is_out_of_reach(deck, prizes, e.prize, one_per_card)
  }

  var openings = List<Opening>(), earliest = 0
  for at, prize in prizes {
    invariant if at == 0 {
      earliest == 0
    } else {
      is_never_before(earliest, deck, prizes, at - 1, one_per_card)
    }

    earliest = max(prize.earliest, earliest + 1)
    latest = min(prize.latest, deck.items.size)
    if earliest > latest { fail OutOfReach { prize: at } }
    if one_per_card and at >= deck.cards.size {
      proof cards_run_out(deck, prizes, at)
      fail OutOfReach { prize: at }
    }

    game = with_patterns(deck, prize.patterns)
    lines = lines_of(game)
    if not can_be_won(lines, latest, all_in_play: at == 0 or not one_per_card) {
      proof needs_line(deck, prizes, at, one_per_card, game, lines)
      fail OutOfReach { prize: at }
    }

    openings.push(Opening(lines, deck.items.size, Stretch { earliest, latest }))
  }

  openings
}

// A line's rivals only rule it out if they're sure to be in play.
fn can_be_won(lines: [Line], latest: Size, all_in_play: Bool) -> Bool {
  proved require every line in lines { line.items.size > 0 }
  claim result == has_line_to_win(lines, latest, all_in_play)

  if not all_in_play { return lines.any(line => line.items.size <= latest) }
  index = LineIndex(lines)
  lines.any(line => line.items.size <= latest and index.is_lone(line))
}

spec fn has_line_to_win(lines: [Line], latest: Int, all_in_play: Bool) -> Bool {
  any line in lines {
    line.items.size <= latest and (not all_in_play or is_lone(line, lines))
  }
}

// No round gives the prize at `at` before this turn.
spec fn is_never_before<Item: Key + Copy + Owned>(
  turn: Int,
  deck: Deck<Item>,
  prizes: [Prize],
  at: Int,
  one_per_card: Bool,
) -> Bool {
  at >= 0 and every round: PrizeRound<Item> {
    if gives_prizes(round, deck, prizes, at + 1, one_per_card) {
      turn <= round.wins[at].winning_turn <= min(prizes[at].latest, deck.items.size)
    }
  }
}

proof fn cards_run_out<Item: Key + Copy + Owned>(deck: Deck<Item>, prizes: [Prize], at: Size) {
  require at >= deck.cards.size
  claim is_out_of_reach(deck, prizes, at, true)

  prove every round: PrizeRound<Item> {
    if gives_prizes(round, deck, prizes, at + 1, true) { at + 1 <= deck.cards.size }
  } by {
    pigeonhole_in_range(round.wins[..at + 1], win => win.winner, 0, deck.cards.size)
  }
}

// `game` is the deck with the prize's patterns.
proof fn needs_line<Item: Key + Copy + Owned>(
  deck: Deck<Item>,
  prizes: [Prize],
  at: Size,
  one_per_card: Bool,
  game: Deck<Item>,
  lines: [Line],
) {
  spec latest = min(prizes[at].latest, deck.items.size)
  spec all_in_play = at == 0 or not one_per_card

  require at < prizes.size, are_lines_of(lines, game)
  require game.cards == deck.cards, game.patterns == prizes[at].patterns

  claim has_line_to_win(lines, latest, all_in_play)
    or is_out_of_reach(deck, prizes, at, one_per_card)

  prove every round: PrizeRound<Item> {
    if gives_prizes(round, deck, prizes, at + 1, one_per_card) {
      has_line_to_win(lines, latest, all_in_play)
    }
  } by {
    win = round.wins[at]
    called = round.calls[..win.winning_turn]
    winner_has_short_line(game, lines, win.winner, called)
  }
}

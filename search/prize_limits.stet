// Finds prizes that no calling order can place, without a search.

must not panic

import ../game/deck { Deck, with_patterns }
import ../game/prize { Prize, is_good_prize }
import ./calling { Stretch }
import ./line_index { LineIndex }
import ./lines { Line, is_lone, lines_of }
import ./opening { Opening, are_openings }

// No order gives this prize and those before it.
pub data OutOfReach { prize: Size }

// Returns an opening for each prize, whose stretch leaves out the turns that are too soon after the
// prize before.
pub fn openings_of<Item: Key + Copy + Owned>(
  deck: Deck<Item>,
  prizes: [Prize],
  one_per_card: Bool,
) -> List<Opening> fails OutOfReach {
  proved require every prize in prizes { is_good_prize(prize, deck.grid, deck.items.size) }
  claim if succeeds {
    result.size == prizes.size and are_openings(result, deck.items.size)
  }

  claim if fails e { e.prize < prizes.size }

  var openings = List<Opening>(), earliest = 0
  for at, prize in prizes {
    invariant openings.size == at and are_openings(openings, deck.items.size)
    invariant 0 <= earliest <= deck.items.size

    earliest = max(prize.earliest, earliest + 1)
    latest = min(prize.latest, deck.items.size)
    if earliest > latest or (one_per_card and at >= deck.cards.size) {
      fail OutOfReach { prize: at }
    }

    lines = lines_of(with_patterns(deck, prize.patterns))
    if not can_be_won(lines, latest, all_in_play: at == 0 or not one_per_card) {
      fail OutOfReach { prize: at }
    }

    openings.push(Opening(lines, deck.items.size, Stretch { earliest, latest }))
  }

  openings
}

// A line's rivals only rule it out if they're sure to be in play.
fn can_be_won(lines: [Line], latest: Size, all_in_play: Bool) -> Bool {
  proved require every line in lines { line.items.size > 0 }
  claim result == any line in lines {
    line.items.size <= latest and (not all_in_play or is_lone(line, lines))
  }

  if not all_in_play { return lines.any(line => line.items.size <= latest) }
  index = LineIndex(lines)
  lines.any(line => line.items.size <= latest and index.is_lone(line))
}

// Finds prizes that no calling order can place, without a search.

must not panic

import ../game/deck { Deck, with_patterns }
import ../game/prize { Prize }
import ./calling { Stretch }
import ./line_index { LineIndex }
import ./lines { Line, lines_of }
import ./opening { Opening }

// No order gives this prize and those before it.
pub data OutOfReach { prize: Size }

// Returns an opening for each prize, whose stretch leaves out the turns that are too soon after the
// prize before.
pub fn openings_of<Item: Key + Copy + Owned>(
  deck: Deck<Item>,
  prizes: [Prize],
  one_per_card: Bool,
) -> List<Opening> fails OutOfReach {
  var openings = List<Opening>(), earliest = 0
  for at, prize in prizes {
    earliest = max(prize.earliest, earliest + 1)
    latest = min(prize.latest, deck.items.size)
    if earliest > latest or (one_per_card and at >= deck.cards.size) {
      fail OutOfReach { prize: at }
    }

    lines = lines_of(with_patterns(deck, prize.patterns))
    if not can_be_won(lines, latest, all_in_play: at == 0 or not one_per_card) {
      fail OutOfReach { prize: at }
    }

    openings.push(Opening(lines, deck.items.size, Stretch { earliest, latest }))
  }

  openings
}

// A line's rivals only rule it out if they're sure to be in play.
fn can_be_won(lines: [Line], latest: Size, all_in_play: Bool) -> Bool {
  if not all_in_play { return lines.any(line => line.items.size <= latest) }
  index = LineIndex(lines)
  lines.any(line => line.items.size <= latest and index.is_lone(line))
}

# Notes

## Open questions about the spec
None.

## Rules that must always hold
1. No card has the same item twice, and no two cards are the same.
2. No two cards share more items than the deck's overlap limit, whether it was dealt or is my own, before or after adding. My own cards are refused for their overlap exactly when it's over the limit that I gave.
3. No item is on two more cards than another. My own cards needn't start that way, but adding cards never makes an even deck uneven.
4. A card that I've already printed never changes, and neither does its number.
5. In a planned round, exactly one card wins first, on a turn in the stretch that I asked for. With prizes, that holds for each prize among the cards in play for it, counting from turn 1, and each is won on a later turn than the prize before. With one prize per card, no card wins twice.
6. I get all the cards or prizes that I asked for, or a failure, and never cards or calls that break these rules. Good input isn't refused, and what a failure tells me is true: if I'm told that no order exists, none does.
7. A claim is accepted exactly when the called items complete a winning pattern on that card. For a prize, it has to be one of that prize's patterns, and the card needn't be in play.
8. A card's finishing turn is the first turn on which its claim would be accepted.
9. A card is listed as unable to win exactly when no calling order makes it the only first winner.
10. Giving cards a chance to win alone never makes dealing or adding fail, and never costs more overlap or even use.

## Other rules

### Items, grids and patterns
- An item that's listed twice is refused, and not merged. Items are compared exactly, so "Cat" and "cat" are two items.
- Any item can be on any square. There are no B-I-N-G-O column ranges.
- A free square isn't an item, so it doesn't count toward overlap.
- A grid of one row or one column has just one line, and so no two lines.
- "Any two lines" has a pattern for each pair of lines, even where they cross or two pairs cover the same squares.
- A pattern is refused if it has only free squares, or was made for a grid of another size.
- Two patterns are equal if they have the same name, squares and size of grid.

### Decks
- Cards with the same items in other places are different cards.
- Given an overlap limit, dealing or adding stops lowering the overlap as soon as it meets it. With no limit, neither fails over overlap.
- A failure over overlap gives a number: one that some two cards would have to reach, the least that the search found, or my own cards' exact overlap. One over too many cards says how many I can have.
- A deal gives cards a chance to win alone by moving items within a card, and never between cards. A card that could already win alone still can, and if all can, nothing is moved.
- Giving cards a chance takes no numbers from my generator, so a later deal from the same generator isn't changed by it.
- My own cards are never changed or refused because they can't win alone. The cards that can't are listed in rising order.
- Any other fault in my own cards is named before their overlap. Fewer than two cards have an overlap of 0, so a limit below 0 is always refused.
- Two decks of the same cards are equal only if they have the same overlap limit, or neither has one. Cards that I give back without a limit have none.

### Adding cards
- Cards can be added to a deck that has none.
- A single card isn't refused over the limit until every choice of items has been tried, or `max_trades` runs out. The default is enough for a class with up to about 32 items. With no limit there's no such search, so the card may have more overlap than it needs.
- Cards added to an uneven deck with no limit only raise its overlap if the search can't keep it. They then favor the least used items as far as the new overlap allows.
- To protect a printed card's chance, a new card may get other items as well as another layout. It never gets more overlap for that, even where the limit has room, or more used items.

### Rounds
- A stretch includes both its ends. It may run past the last call, but has to begin at a turn of the game.
- `plan` tries, in a random order, each pattern whose items complete no other card's pattern and no shorter one of its own card. The first that fits the stretch wins. So over a whole game, a card's share of the wins is its share of those patterns.
- `plan` never gives up on a stretch that begins at turn 1, unless `max_attempts` is 0.
- Chance picks each winning turn within its stretch. The win comes sooner, but still in the stretch, if random calls run out of safe items before then, even where a harder search could reach that turn. So wins needn't be spread over all of the stretch.
- `plan` plans only the first win, and `plan_prizes` only the first win of each prize. Cards that finish later may tie.

### Prizes
- Prizes' stretches may overlap, and their patterns needn't be the deck's.
- Every card is in play for prize 0, and for every prize unless it's one prize per card. A prize's finishing turns include the cards that are out of play.
- An empty list of prizes is refused. Every prize is checked before any search, so a refusal comes before "no order exists", and it names the first prize at fault. A prize with bad patterns and a bad stretch is refused for its patterns.
- I'm told that no order exists if the stretches leave no room for rising turns, there are too few cards for one prize each, a prize's patterns are too long for its latest turn, or every card is in play for it and none can win alone by then. That names the first prize at which it's plain. An earlier prize may be out of reach too.
- A search that gives up names the first prize that it couldn't place together with those before it.

### Claims
- A claim ignores the order of the calls, repeated calls and items that aren't in the game. It's still accepted if it's made late, or outside its prize's stretch.
- A claim fails, and isn't just turned down, if there's no such prize, if there's no such card, or if the prize's patterns would be refused. It names the first of those.

# Notes

## Open questions about the spec
None.

## Rules that must always hold
1. No card has the same item twice, and no two cards are the same.
2. No two cards share more items than the deck's overlap limit, whether it was dealt or is my own, before or after adding. My own cards are refused for their overlap exactly when it's over the limit that I gave.
3. No item is on two more cards than another. My own cards needn't start that way, but adding cards never makes an even deck uneven.
4. A card that I've already printed never changes, and neither does its number.
5. In a planned round, exactly one card wins first, on a turn in the stretch that I asked for. With prizes, that holds for each prize among the cards in play for it, counting from turn 1, and each is won on a later turn than the prize before. With one prize per card, no card wins twice.
6. I get all the cards or prizes that I asked for, or a failure, and never cards or calls that break these rules. Good input isn't refused, and what a failure tells me is true: if I'm told that no order exists, none does.
7. A claim is accepted exactly when the called items complete a winning pattern on that card. For a prize, it has to be one of that prize's patterns, and the card needn't be in play.
8. A card's finishing turn is the first turn on which its claim would be accepted.
9. A card is listed as unable to win exactly when no calling order makes it the only first winner.
10. Giving cards a chance to win alone never costs me a deal, more overlap or even use.

## Other rules
- Cards with the same items in other places are different cards.
- Dealing or adding fails before it gives up even use to meet an overlap limit.
- A deal gives cards a chance to win alone by moving items within a card, and never between cards. A card that could already win alone still can.
- If every card can already win alone, nothing is moved.
- Moving items takes no numbers from my generator, so a later deal from the same generator isn't changed by it.
- Two decks of the same cards are equal only if they have the same overlap limit, or neither has one.
- Any other fault in my own cards is named before their overlap. Fewer than two cards have an overlap of 0, so a limit below 0 is always refused.
- Cards can be added to a deck that has none.
- Adding cards doesn't fail because a new card can't win alone, or because an old one no longer can.
- To protect a printed card's chance, a new card may get other items as well as another layout. It never gets more overlap for that, even where the limit has room, or more used items.
- If cards added to an uneven deck with no limit have to raise its overlap, they favor the least used items as far as the new overlap allows.
- An item that's listed twice is refused, and not merged. Items are compared exactly, so "Cat" and "cat" are two items.
- A pattern is refused if it has only free squares, or was made for a grid of another size.
- A free square isn't an item, so it doesn't count toward overlap.
- A grid of one row or one column has just one line.
- Given an overlap limit, dealing or adding stops lowering the overlap as soon as it meets it.
- Any item can be on any square. There are no B-I-N-G-O column ranges.
- A stretch includes both its ends. It may run past the last call, but has to begin at a turn of the game.
- Chance picks the winning turn within the stretch. The win comes sooner, but still in the stretch, if random calls run out of safe items before then, even where a harder search could reach that turn. So wins needn't be spread over all of the stretch. The same goes for each prize.
- The calls before, between and after the wins are in a random order, so they don't give the round away.
- `plan` plans only the first win, and `plan_prizes` only the first win of each prize. Cards that finish later may tie.
- Two patterns are equal if they have the same name, squares and size of grid.
- A claim ignores the order of the calls, repeated calls and items that aren't in the game. It's still accepted if it's made late.
- A claim for a card that isn't in the deck fails with `NoSuchCard`, and isn't just turned down.
- Every prize is checked before any search, so a refusal comes before "no order exists". A prize with bad patterns and a bad stretch is refused for its patterns.
- "No order exists" names the first prize at which that's plain: no order gives both it and the prizes before it. An earlier prize may be out of reach too.
- A search that gives up names the first prize that it couldn't place together with those before it.
- With one prize per card, every card is still in play for prize 0.
- A claim for a prize ignores the prize's stretch. It fails if the prize's patterns would be refused.
- "Any two lines" has a pattern for each pair of lines, even where two pairs cover the same squares.

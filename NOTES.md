# Notes

## Open questions about the spec
- **Who sets the overlap limit?** It isn't among the things that the user supplies. So it's optional here. Without one, the package deals with the least overlap that it finds, and says what that is.
- **Are two cards distinct if they have the same items in different places?** Here they are, since a teacher with 24 words and a 24-square card has no other choice. An overlap limit below the card's size rules such cards out.
- **How even is "even item use"?** Here it's as even as can be: no item is on two more cards than another. A deal fails before it gives that up to meet an overlap limit.
- **Should every card be able to win?** The spec doesn't ask for it, so a deal isn't refused or changed when some cards can only ever tie. With 9 items on 3 × 3 cards, about 20 of 30 never win, and in the most crowded decks nobody does. README.md warns of it, under "Who wins". The alternative is for `deal` to rearrange squares until each card can win alone, and to fail if it can't.
- **Should the win be spread over the whole stretch?** The spec only asks that it falls there, so the search works hard for the first turn of the stretch and no later one. With 30 classic cards and turns 30 to 45, the win hardly ever comes after turn 41, though asking for turn 45 alone succeeds. The alternative is to work as hard for the turn that chance picked, which is slower.

## Rules that must always hold
1. No card has the same item twice, and no two cards are the same.
2. No two cards share more items than the overlap limit.
3. No item is on two more cards than another.
4. In a planned round, exactly one card wins first, on a turn in the stretch that I asked for.
5. If a search finds nothing, I'm told so, and what I'm told is true. Good input isn't refused. I'm never handed cards or calls that break these rules.
6. A claim is accepted exactly when the called items complete a winning pattern on that card.
7. A card's finishing turn is the first turn on which its claim would be accepted.

## Other rules
- An item that's listed twice is refused, and not merged. Items are compared exactly, so "Cat" and "cat" are two items.
- A pattern is refused if it has only free squares, or was made for a grid of another size.
- A free square isn't an item, so it doesn't count toward overlap.
- A grid of one row or one column has just one line.
- Given an overlap limit, a deal stops as soon as it meets it.
- Any item can be on any square. There are no B-I-N-G-O column ranges.
- A stretch includes both its ends. It may run past the last call, but has to begin at a turn of the game.
- Chance picks the winning turn within the stretch. The win comes sooner, but still in the stretch, if random calls run out of safe items before then, even where a harder search could reach that turn.
- The calls before the win are in a random order, and so are those after it, so they don't give the round away.
- Only the first win is planned. Cards that finish later may tie.
- Two patterns are equal if they have the same name, squares and size of grid.
- A claim ignores the order of the calls, repeated calls and items that aren't in the game. It's still accepted if it's made late.
- A claim for a card that isn't in the deck fails with `NoSuchCard`, and isn't just turned down.

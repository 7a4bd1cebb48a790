# Notes

## Open questions about the spec
- **Who sets the overlap limit?** It isn't among the things that the user supplies. So it's optional here. Without one, the package deals with the least overlap that it finds, and says what that is.
- **Are two cards distinct if they have the same items in different places?** Here they are, since a teacher with 24 words and a 24-square card has no other choice. An overlap limit below the card's size rules such cards out.
- **How even is "even item use"?** Here it's as even as can be: no item is on two more cards than another. A deal fails before it gives that up to meet an overlap limit.

## Rules that must always hold
1. No card has the same item twice, and no two cards are the same.
2. No two cards share more items than the overlap limit.
3. No item is on two more cards than another.
4. In a planned round, exactly one card wins first, on a turn in the stretch that I asked for.
5. If a search finds nothing, I'm told so. I'm never handed cards or calls that break these rules.
6. A claim is accepted exactly when the called items complete a winning pattern on that card.
7. A card's finishing turn is the first turn on which its claim would be accepted.

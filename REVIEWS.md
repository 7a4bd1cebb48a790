# Reviews

## 2027-01-08: the whole package, after "Add cards for latecomers"

**No bug found.** Some gaps that README.md or NOTES.md names could hurt a user, and are listed below.

### What I tried
- 3,000 random games, on grids from 1 × 1 to 5 × 5, with dealt decks and my own, with and without a limit. Each deck was added to three times and then played. A separate program checked the printed cards, overlap, even use, who can't win, the calls and the finishing turns. Nothing was wrong, and nothing panicked.
- 6,464 rounds with prizes, each built around the wins of a real shuffle. The search gave up on 3, all with exact turns, and never said that no order exists.
- One or two latecomers for 50 kinds of class deck, a dozen added one by one, and the latecomers' share of the wins, which was like the others'.
- Times, with many items, large grids, crowded decks and nearly every possible card taken. Adding 50 to 1,000 classic cards took 0.2 s, and the slowest addition 1.4 s, for cards of 50 × 50.
- A prize for each of 32 cards, late prizes with up to 10,000 items, odd texts as items, README.md's three programs and slow/add_package.sh.

### For the owner to decide
Items are the numbers from 0, and the patterns are the usual lines unless I say otherwise. One generator, from the seed given, deals and then adds.

1. **At some class sizes, one latecomer is refused where two aren't.** Even use can leave just one choice of items for a single card. Deal 24 classic cards from 75 items with `max_overlap: 10`, from seed 1, and add 1: it fails with `overlap_not_reached(11)`. That happened for 84 of 100 seeds, and for 14 with a limit of 12, while adding 2 never failed. Without a limit, the overlap rose from 8 to between 10 and 13 for 95 seeds. 29 cards of 4 × 4 from 30 items are much the same. Should even use give way for a latecomer? This is the open question in NOTES.md.
2. **A latecomer can take a printed card's chance to win when it needn't.** Deal 25 cards of 3 × 3 with a free center from 12 items, from seed 5, and add 1. Every card could win before, and now card 2 never can. The new card is `10 8 5 / 4 free 3 / 1 6 0`. As `3 10 4 / 8 free 1 / 5 0 6`, it would let all 26 win. An old card lost its chance for 4 of 100 seeds, avoidably each time, and for 27 when adding 5. Only `cards_that_cannot_win` shows it. Should adding search harder, or fail?
3. **Cards added to an uneven deck of your own can all have the same items.** Deal 30 cards of 4 × 4 from 30 items, from seed 1. Give them to `Deck.of` with 46 items and the full card as the pattern, and add 3. All three get the 16 unused items, so the overlap goes from 9 to 16 and none of them can ever win, though there's plenty of room. Should low overlap come before the least used items here?
4. **Saving the cards loses the overlap limit, and nothing can put it back.** Deal the 24 classic cards with `max_overlap: 9`, from seed 1, give them to `Deck.of` as README.md advises for printed cards, and add 1. It succeeds, with an overlap of 11. Should `Deck.of` take a limit?
5. **A tight limit can refuse a card that exists.** Deal 30 cards of 4 × 4 from 30 items with `max_overlap: 9`, and add 1. It fails for seeds 1, 3 and 4, though an exhaustive search finds a card that keeps the limit and even use. In five other kinds of deck, none of 92 such refusals had missed a card.
6. **A round that was planned before adding can get another first winner, and nothing warns of it.** With 30 cards of 4 × 4 from 30 items and 2 added, a latecomer tied with or beat the winner in 188 of 1,000 rounds planned for turns 8 to 12.

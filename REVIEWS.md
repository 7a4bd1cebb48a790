# Reviews

## 2027-01-08: the whole package, after "Add cards for latecomers"

**No bug found.** Some gaps that README.md or NOTES.md names could hurt a user, and are listed below.

### What I tried
- 3,000 random games, on grids from 1 × 1 to 5 × 5, with dealt decks and my own, with and without a limit. Each deck was added to three times and then played. A separate program checked the printed cards, overlap, even use, who can't win, the calls and the finishing turns. Nothing was wrong, and nothing panicked.
- 6,464 rounds with prizes, each built around the wins of a real shuffle. The search gave up on 3, all with exact turns, and never said that no order exists.
- One or two latecomers for 50 kinds of class deck, a dozen added one by one, and the latecomers' share of the wins, which was like the others'.
- Times, with many items, large grids, crowded decks and nearly every possible card taken. Adding 50 to 1,000 classic cards took 0.2 s, and the slowest addition 1.4 s, for cards of 50 × 50.
- A prize for each of 32 cards, late prizes with up to 10,000 items, odd texts as items, README.md's three programs and slow/add_package.sh.

### For the owner to decide
Items are the numbers from 0, and the patterns are the usual lines unless I say otherwise. One generator, from the seed given, deals and then adds.

1. **At some class sizes, one latecomer is refused where two aren't.** Even use can leave just one choice of items for a single card. Deal 24 classic cards from 75 items with `max_overlap: 10`, from seed 1, and add 1: it fails with `overlap_not_reached(11)`. That happened for 84 of 100 seeds, and for 14 with a limit of 12, while adding 2 never failed. Without a limit, the overlap rose from 8 to between 10 and 13 for 95 seeds. 29 cards of 4 × 4 from 30 items are much the same. Should even use give way for a latecomer? This is the open question in NOTES.md.
2. **A latecomer can take a printed card's chance to win when it needn't.** Deal 25 cards of 3 × 3 with a free center from 12 items, from seed 5, and add 1. Every card could win before, and now card 2 never can. The new card is `10 8 5 / 4 free 3 / 1 6 0`. As `3 10 4 / 8 free 1 / 5 0 6`, it would let all 26 win. An old card lost its chance for 4 of 100 seeds, avoidably each time, and for 27 when adding 5. Only `cards_that_cannot_win` shows it. Should adding search harder, or fail?
3. **Cards added to an uneven deck of your own can all have the same items.** Deal 30 cards of 4 × 4 from 30 items, from seed 1. Give them to `Deck.of` with 46 items and the full card as the pattern, and add 3. All three get the 16 unused items, so the overlap goes from 9 to 16 and none of them can ever win, though there's plenty of room. Should low overlap come before the least used items here?
4. **Saving the cards loses the overlap limit, and nothing can put it back.** Deal the 24 classic cards with `max_overlap: 9`, from seed 1, give them to `Deck.of` as README.md advises for printed cards, and add 1. It succeeds, with an overlap of 11. Should `Deck.of` take a limit?
5. **A tight limit can refuse a card that exists.** Deal 30 cards of 4 × 4 from 30 items with `max_overlap: 9`, and add 1. It fails for seeds 1, 3 and 4, though an exhaustive search finds a card that keeps the limit and even use. In five other kinds of deck, none of 92 such refusals had missed a card.
6. **A round that was planned before adding can get another first winner, and nothing warns of it.** With 30 cards of 4 × 4 from 30 items and 2 added, a latecomer tied with or beat the winner in 188 of 1,000 rounds planned for turns 8 to 12.

## 2027-01-08: a second look, where the first review didn't

**One bug found, and it's only about time.** I saw no wrong answer, and no panic but for running out of memory in gap 11.

Items are the numbers from 0, and the patterns are the usual lines unless I say otherwise. One generator, from the seed given, deals and then plans. Times are from `stet build`, and a range covers two runs.

### The bug
**With "any two lines" as the patterns, a large deck of few items takes minutes to deal, and to ask who can't win.**
- **Input:** `deal(items, grid, grid.two_lines(), 10_000, edit rng)`, with 20 items, `Grid(4, 4)` and seed 1. Then `cards_that_cannot_win(deck)`.
- **The right answer** takes seconds. README.md says that 10,000 cards take about 20 seconds to deal, and that helping those that can't win adds a few. The same deal for the full card, or for single lines, takes 5. A separate program made the same list of 5,241 cards in 0.02 s.
- **What it did:** `deal` took 141 to 213 s, and `cards_that_cannot_win` another 65 to 98 s. The list was right.
- **It happens even if every card can win.** Take a big event's buzzword bingo, with 24 items on 5 × 5 with a free center, for two lines. Dealing 10,000 took 69 to 109 s, against under 2 for the full card, and asking took 74 to 106 s, against the separate program's 0.07. Each call took about 25 s for 5,000 cards, 10 for 3,000 and half a second for 1,000. Adding just 2 cards to the 3,000 took 7 s.
- **Classic cards show it less.** With 75 items and two lines, asking about 10,000 took 7 to 11 s, where README.md gives a quarter of a second and names no patterns.

### What else I tried
- 1,200 random games, built both from today's code and from before cards could be added. Every card, round and failure was the same, and so was the generator's next number.
- The same 40 games with eleven other kinds of item, such as optionals, lists, records, variants and 20 KB pictures. All matched the games with numbers. Cards that were saved as JSON came back as an equal deck.
- The least and greatest Ints, and others near each limit, as sizes, counts, limits, turns and card numbers, with an effort of 0, 1 and 200. Also planning for an empty deck, and changing a deck, a grid or a pattern from outside, which doesn't compile.
- Every turn of 500 decks with 12 to 20 items, against a search of every set of called items. Of 2,626 turns on which a card can win alone, `plan` gave up on 10 and `plan_prizes` on 19. Neither gave a round for any other turn.
- README.md's three tables, on 100 or 200 seeds for a class and 12 for 1,000 cards. They held, but for one round with prizes that wasn't found.
- Who wins, and on which turn, over 24,000 rounds with one win or three prizes. No card was favored for its number.
- Deals for which a perfect answer is known, and very short games with prizes.

### For the owner to decide
These are gaps that README.md or NOTES.md names. The numbers go on from the first review's.

7. **An ordinary stretch can shut out half a class, and nothing shows it.** Deal 30 cards of 3 × 3 with a free center from 15 items, from seed 1. README.md says that every card of such a deck can win, and `cards_that_cannot_win` is empty. But 14 of them can only win alone on turn 2, so they won none of 3,000 rounds planned for turns 3 to 8. Over 50 seeds, 13 cards were shut out on average. Should `cards_that_cannot_win` take a stretch?
8. **A very short game with one prize per card is usually refused, though it often exists.** Deal 30 cards of 4 × 4 from 90 items, from seed 2. Ask for a line on turns 5 to 10, two lines on 11 to 15 and the full card on 16 to 20. It fails with `not_found(2)`, and `max_attempts: 5000` finds a round. It gave up for 95 of 100 seeds, and that effort found 54 of those. With 30 items it never gave up.
9. **A deck in which any two cards share just one picture isn't found.** 57 cards of 2 × 4 from 57 items with `max_overlap: 1` are known to exist, but failed with `overlap_not_reached(2)` for all of 20 seeds. 31 cards of 2 × 3 from 31 items failed for 12. Are such matching games meant to be covered?
10. **A card that's out of play usually has a claim that's accepted.** In README.md's game of three prizes with one per card, from seed 1, `check_prize_claim` accepted an earlier winner's claim for a later prize by that prize's winning turn in 639 of 1,000 rounds. That's rule 13 in NOTES.md, but a host who goes by the check alone would give one card two prizes. Should there be a check that knows who has won?
11. **A size that's far too large stops the program.** `Grid(100_000_000, 100_000_000)` runs out of memory, and doesn't fail with `bad_size`, whose message says that a grid has to fit in memory. A program that takes sizes from its users has to limit them itself.

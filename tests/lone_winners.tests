// Which cards can win alone.

import bingo { Card, Deck, Grid, Pattern }
import random

const letters: List<Text> = ["a", "b", "c", "d", "e", "f"]

fn cards_of(spellings: [Str]) -> List<Card<Text>> {
  spellings.map(spelling => spelling.words().map(word => some(Text(word))))
}

test "a card is listed if each of its patterns ties with another card's" {
  grid = Grid(2, 2)
  cards = cards_of(["a b c d", "b a c e", "d c e f"])
  deck = Deck.of(letters, grid, grid.lines()[..2], cards)
  expect deck.cards == cards
  expect deck.cards_that_cannot_win() == [0]
}

test "a card is listed if another has won before its longer pattern is complete" {
  grid = Grid(1, 3)
  patterns = [grid.pattern("first", [(0, 0)]), grid.pattern("rest", [(0, 1), (0, 2)])]
  deck = Deck.of(letters, grid, patterns, cards_of(["a b c", "a c d", "b e f"]))
  expect deck.cards_that_cannot_win() == [0]
}

test "a card doesn't tie with itself, and an empty deck lists nothing" {
  grid = Grid(1, 2)
  patterns = [grid.full_card(), grid.full_card(), grid.pattern("first", [(0, 0)])]
  expect Deck.of(letters, grid, patterns, cards_of(["a b"])).cards_that_cannot_win() == []
  expect Deck.of(letters, grid, patterns, []).cards_that_cannot_win() == []
}

fn classic() -> Grid { Grid(5, 5, free: [(2, 2)]) }

fn deal_balls(
  count: Size,
  grid: Grid,
  patterns: [Pattern],
  card_count: Int,
  seed: Int,
) -> Deck<Int> {
  var rng = random.new(seed)
  bingo.deal(List<Int>.filled_by(count, at => at + 1), grid, patterns, card_count, edit rng)
}

test "cards with the same items are dealt for a full card, and all are listed" {
  deck = deal_balls(24, classic(), [classic().full_card()], 30, seed: 1)
  expect deck.cards_that_cannot_win() == List<Size>.filled_by(30, card => card)

  var rng = random.new(1)
  expect bingo.plan(deck, 1, 24, edit rng) fails :impossible
  expect deal_balls(24, classic(), [classic().full_card()], 1, seed: 1).cards_that_cannot_win()
    == []
}

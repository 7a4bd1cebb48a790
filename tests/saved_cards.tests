// Saves a deck's cards, and gives them back as my own.

import bingo { AddError, Deck, Grid }
import random

fn dealt() -> Deck<Int> {
  var rng = random.new(1)
  grid = Grid(5, 5, free: [(2, 2)])
  bingo.deal(
    List<Int>.filled_by(75, item => item),
    grid,
    grid.lines(),
    24,
    edit rng,
    max_overlap: 9,
  )
}

fn give_back(deck: Deck<Int>) -> Deck<Int> {
  Deck.of(deck.items, deck.grid, deck.patterns, deck.cards, deck.max_overlap)
}

fn add(deck: Deck<Int>, count: Int) -> Deck<Int> {
  var rng = random.new(1)
  bingo.add_cards(deck, count, edit rng)
}

// Even use leaves a single card just one choice of items.
test "saved cards keep their overlap limit when cards are added" {
  saved = give_back(dealt())
  expect add(saved, 1) fails AddError.overlap_not_reached(11)
  expect saved == dealt()
  expect add(saved, 2).cards.size == 26 and add(saved, 2).overlap == 9
}

// Saves a deck's cards, and gives them back as my own.

import bingo { AddError, Card, CardError, Deck, Grid }
import ./games { add, classic, dealt, numbers }

fn printed() -> Deck<Int> { dealt(numbers(75), classic(), 24, max_overlap: 9) }

fn give_back(deck: Deck<Int>, max_overlap: Int?) -> Deck<Int> {
  Deck.of(deck.items, deck.grid, deck.patterns, deck.cards, max_overlap)
}

// Even use leaves a single card just one choice of items.
test "saved cards keep their overlap limit when cards are added" {
  saved = give_back(printed(), max_overlap: 9)
  expect add(saved, 1) fails AddError.overlap_not_reached(11)
  expect saved == printed()
  expect add(saved, 2).cards.size == 26 and add(saved, 2).overlap == 9
}

test "saved cards that are given back without a limit have none" {
  larger = add(give_back(printed(), none), 1)
  expect larger.cards.size == 25 and larger.overlap == 11
}

test "cards that are already over the limit are refused, and I'm told their overlap" {
  expect give_back(printed(), max_overlap: each(8, 0, Int.min_value())) fails CardError.over_limit(
    9
  )
  expect "{CardError.over_limit(9)}" == "the cards' overlap is 9, which is over the limit"
}

test "cards that share nothing keep a limit of 0, and none below it" {
  letters = "abcdefgh".char_list()
  grid = Grid(1, 2)
  both: List<Card<Char>> = [['a', 'b'], ['c', 'd']]
  cards = copy both[..each(0..=2)]
  expect Deck.of(letters, grid, grid.lines(), cards, max_overlap: 0).max_overlap == 0
  expect Deck.of(letters, grid, grid.lines(), cards, max_overlap: -1) fails CardError.over_limit(0)
}

fn pairs(cards: List<Card<Int>>, max_overlap: Int?) -> Deck<Int> {
  Deck<Int>.of([0, 1, 2, 3], Grid(1, 2), Grid(1, 2).lines(), cards, max_overlap)
}

test "a repeated or a bad card is named before the cards' overlap" {
  expect pairs([[0, 1], [0, 2]], max_overlap: 0) fails CardError.over_limit(1)
  expect pairs([[0, 1], [0, 2], [0, 1]], max_overlap: 0) fails CardError.repeated_card(2)
  expect pairs([[0, 1], [0, 2], [3, 3]], max_overlap: 0) fails CardError.bad_card(2)
}

test "decks of the same cards are equal only if they have the same limit" {
  cards: List<Card<Int>> = [[0, 1], [2, 3]]
  expect pairs(cards, none) != pairs(cards, 0) and pairs(cards, none) != pairs(cards, 1)
  expect pairs(cards, 0) != pairs(cards, 1)
  expect pairs(cards, 1) == pairs(cards, 1)
}

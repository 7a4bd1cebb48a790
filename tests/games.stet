// The games that the tests in this folder and the scripts in test/ are played with.

import bingo { Card, Deck, Grid, Pattern, Round }
import random

pub fn classic() -> Grid { Grid(5, 5, free: [(2, 2)]) }

pub fn free_center() -> Grid { Grid(3, 3, free: [(1, 1)]) }

// Returns items that count from 0.
pub fn numbers(count: Size) -> List<Int> { List.filled_by(count, at => at) }

// Returns items that count from 1.
pub fn balls(count: Size) -> List<Int> { List.filled_by(count, at => at + 1) }

// Deals afresh from a seed. What's left out is the usual lines, no limit and the default effort.
pub fn dealt(
  items: [Int],
  grid: Grid,
  card_count: Int,
  seed: Int = 1,
  max_overlap: Int? = none,
  patterns: List<Pattern>? = none,
  max_trades: Size? = none,
) -> Deck<Int> {
  var rng = random.new(seed)
  goals = patterns else grid.lines()
  match max_trades {
    some(trades) => bingo.deal(items, grid, goals, card_count, edit rng, max_overlap, trades)
    none => bingo.deal(items, grid, goals, card_count, edit rng, max_overlap)
  }
}

// Adds cards afresh from a seed.
pub fn add<Item: Key + Copy + Owned>(deck: Deck<Item>, count: Int, seed: Int = 1) -> Deck<Item> {
  var rng = random.new(seed)
  bingo.add_cards(deck, count, edit rng)
}

// Plans one round after another, from seed 1.
pub fn plan_many(deck: Deck<Int>, earliest: Int, latest: Int, count: Size) -> List<Round<Int>> {
  var rng = random.new(1), rounds = List<Round<Int>>()
  for _ in 0..count { rounds.push(bingo.plan(deck, earliest, latest, edit rng)) }
  rounds
}

// Returns my own cards of one row, whose items count from 0.
pub fn strips(item_count: Size, card_size: Size, cards: List<Card<Int>>) -> Deck<Int> {
  grid = Grid(1, card_size)
  Deck.of(numbers(item_count), grid, grid.lines(), cards)
}

// Returns a card for each text, whose words are its items.
pub fn cards_of(spellings: [Str]) -> List<Card<Text>> {
  spellings.map(spelling => spelling.words().map(word => some(Text(word))))
}

// Returns how many more cards the most used item is on than the least used.
pub fn gap<Item: Key + Copy + Owned>(cards: [Card<Item>], items: [Item]) -> Int {
  uses = items.map(item => cards.count(card => card.has(item))).sorted()
  uses[uses.size - 1] - uses[0]
}

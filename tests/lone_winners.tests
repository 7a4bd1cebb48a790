// Which cards can win alone.

import bingo { Deck, Grid, cards_that_cannot_win }
import crc
import random
import ./games { balls, cards_of, classic, dealt, free_center }

const letters: List<Text> = ["a", "b", "c", "d", "e", "f"]

test "a card is listed if each of its patterns ties with another card's" {
  grid = Grid(2, 2)
  cards = cards_of(["a b c d", "b a c e", "d c e f"])
  deck = Deck.of(letters, grid, grid.lines()[..2], cards)
  expect deck.cards == cards
  expect cards_that_cannot_win(deck) == [0]
}

test "a card is listed if another has won before its longer pattern is complete" {
  grid = Grid(1, 3)
  patterns = [grid.pattern("first", [(0, 0)]), grid.pattern("rest", [(0, 1), (0, 2)])]
  deck = Deck.of(letters, grid, patterns, cards_of(["a b c", "a c d", "b e f"]))
  expect cards_that_cannot_win(deck) == [0]
}

test "a card doesn't tie with itself, and an empty deck lists nothing" {
  grid = Grid(1, 2)
  patterns = [grid.full_card(), grid.full_card(), grid.pattern("first", [(0, 0)])]
  expect cards_that_cannot_win(Deck.of(letters, grid, patterns, cards_of(["a b"]))) == []
  expect cards_that_cannot_win(Deck.of(letters, grid, patterns, [])) == []
}

test "cards with the same items are dealt for a full card, and all are listed" {
  patterns: List<bingo.Pattern> = [classic().full_card()]
  deck = dealt(balls(24), classic(), 30, patterns: patterns)
  expect cards_that_cannot_win(deck) == List<Size>.filled_by(30, card => card)

  var rng = random.new(1)
  expect bingo.plan(deck, 1, 24, edit rng) fails :impossible
  expect cards_that_cannot_win(dealt(balls(24), classic(), 1, patterns: patterns)) == []
}

test "with nine items on nine squares, all of 30 cards can win" {
  expect cards_that_cannot_win(dealt(balls(9), Grid(3, 3), 30, seed: each(1..=100))) == []
}

test "with nine items on nine squares, all of 30 cards do win" {
  deck = dealt(balls(9), Grid(3, 3), 30, seed: 1)
  var rng = random.new(1), winners = Set<Int>()
  for _ in 0..3000 { _ = winners.add(bingo.plan(deck, 1, 9, edit rng).winner) }
  expect winners.size == 30
}

test "with a free center and a few items to spare, all can win at no cost in overlap" {
  (item_count, card_count, overlap) = each((15, 30, 5), (12, 25, 6))
  deck = dealt(balls(item_count), free_center(), card_count, seed: each(1..=100))
  expect cards_that_cannot_win(deck) == [] and deck.overlap <= overlap
}

test "with eight items on eight squares, a third or more of 30 cards can win" {
  seed = each(1..=100)
  deck = dealt(balls(8), free_center(), 30, seed)
  listed = cards_that_cannot_win(deck)
  var rng = random.new(seed)
  expect listed.size <= 20 and not listed.has(bingo.plan(deck, 1, 8, edit rng).winner)
}

test "with eight items on eight squares, about half of 30 cards can win" {
  var listed = 0
  for seed in 1..=10 {
    listed += cards_that_cannot_win(dealt(balls(8), free_center(), 30, seed)).size
  }

  expect listed <= 16 * 10
}

// The checksum is of the cards that were dealt before `deal` looked at who can win.
test "classic cards can all win as they are, so a seed gives the same ones as ever" {
  deck = dealt(balls(75), classic(), 30, seed: 1)
  expect crc.crc32(0, "{deck.cards.map(card => card.filter_map(square => square))}") == 1072520953
  expect cards_that_cannot_win(deck) == []
}

// Chance puts an item on a square of 3 or 4 of these cards, and gives two cards one square alike.
test "rearranged cards still look shuffled" {
  (item_count, grid) = each((9, Grid(3, 3)), (8, free_center()))
  deck = dealt(balls(item_count), grid, 30, seed: each(1..=10))
  var squares_alike = 0
  for square in 0..9 {
    for item in deck.items {
      count = deck.cards.count(card => card[square] == item)
      expect count < 15
      squares_alike += count * (count - 1) / 2
    }
  }

  expect squares_alike <= 30 * 29 / 2 * 5 / 4
}

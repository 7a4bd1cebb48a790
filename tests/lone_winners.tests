// Which cards can win alone, and how the wins are shared among them.

import bingo { Card, Deck, Grid, Pattern, cards_that_cannot_win }
import crc
import random
import ./games { balls, cards_of, classic, dealt, free_center, numbers, plan_many }

const letters: List<Text> = ["a", "b", "c", "d", "e", "f"]

test "a card is listed if each of its patterns ties with another card's" {
  grid = Grid(2, 2)
  cards = cards_of(["a b c d", "b a c e", "d c e f"])
  deck = Deck.of(letters, grid, grid.lines()[..2], cards)
  expect deck.cards == cards
  expect cards_that_cannot_win(deck) == [0]
}

test "a card is listed if another has won before its longer pattern is complete" {
  grid = Grid(1, 3)
  patterns = [grid.pattern("first", [(0, 0)]), grid.pattern("rest", [(0, 1), (0, 2)])]
  deck = Deck.of(letters, grid, patterns, cards_of(["a b c", "a c d", "b e f"]))
  expect cards_that_cannot_win(deck) == [0]
}

test "a card doesn't tie with itself, and an empty deck lists nothing" {
  grid = Grid(1, 2)
  patterns = [grid.full_card(), grid.full_card(), grid.pattern("first", [(0, 0)])]
  expect cards_that_cannot_win(Deck.of(letters, grid, patterns, cards_of(["a b"]))) == []
  expect cards_that_cannot_win(Deck.of(letters, grid, patterns, [])) == []
}

test "cards with the same items are dealt for a full card, and all are listed" {
  patterns: List<Pattern> = [classic().full_card()]
  deck = dealt(balls(24), classic(), 30, patterns: patterns)
  expect cards_that_cannot_win(deck) == List<Size>.filled_by(30, card => card)

  var rng = random.new(1)
  expect bingo.plan(deck, 1, 24, edit rng) fails :impossible
  expect cards_that_cannot_win(dealt(balls(24), classic(), 1, patterns: patterns)) == []
}

test "with nine items on nine squares, all of 30 cards can win" {
  expect cards_that_cannot_win(dealt(balls(9), Grid(3, 3), 30, seed: each(1..=100))) == []
}

test "with nine items on nine squares, all of 30 cards do win" {
  deck = dealt(balls(9), Grid(3, 3), 30, seed: 1)
  var rng = random.new(1), winners = Set<Int>()
  for _ in 0..3000 { _ = winners.add(bingo.plan(deck, 1, 9, edit rng).winner) }
  expect winners.size == 30
}

test "with a free center and a few items to spare, all can win at no cost in overlap" {
  (item_count, card_count, overlap) = each((15, 30, 5), (12, 25, 6))
  deck = dealt(balls(item_count), free_center(), card_count, seed: each(1..=100))
  expect cards_that_cannot_win(deck) == [] and deck.overlap <= overlap
}

test "with eight items on eight squares, a third or more of 30 cards can win" {
  seed = each(1..=100)
  deck = dealt(balls(8), free_center(), 30, seed)
  listed = cards_that_cannot_win(deck)
  var rng = random.new(seed)
  expect listed.size <= 20 and not listed.has(bingo.plan(deck, 1, 8, edit rng).winner)
}

test "with eight items on eight squares, about half of 30 cards can win" {
  var listed = 0
  for seed in 1..=10 {
    listed += cards_that_cannot_win(dealt(balls(8), free_center(), 30, seed)).size
  }

  expect listed <= 16 * 10
}

// The checksum is of the cards as they first fall, so it would change if any item were moved.
test "classic cards can all win as they are, so none of their items are moved" {
  deck = dealt(balls(75), classic(), 30, seed: 1)
  expect crc.crc32(0, "{deck.cards.map(card => card.filter_map(square => square))}") == 1072520953
  expect cards_that_cannot_win(deck) == []
}

// Chance puts an item on a square of 3 or 4 of these cards, and gives two cards one square alike.
test "rearranged cards still look shuffled" {
  (item_count, grid) = each((9, Grid(3, 3)), (8, free_center()))
  deck = dealt(balls(item_count), grid, 30, seed: each(1..=10))
  var squares_alike = 0
  for square in 0..9 {
    for item in deck.items {
      count = deck.cards.count(card => card[square] == item)
      expect count < 15
      squares_alike += count * (count - 1) / 2
    }
  }

  expect squares_alike <= 30 * 29 / 2 * 5 / 4
}

// Returns cards that are left to chance, as a user's own might be. `deal` would rearrange them.
fn random_deck(item_count: Size, grid: Grid, card_count: Int, seed: Int) -> Deck<Int> {
  var rng = random.new(seed), cards = Set<Card<Int>>()
  items = numbers(item_count)
  while cards.size < card_count {
    var hand = rng.sample(items, grid.items_per_card())
    _ = cards.add(grid.is_free.map(is_free => if is_free { none } else { hand.pop() }))
  }

  Deck.of(items, grid, grid.lines(), cards.keys())
}

fn crowded_deck(item_count: Size, card_count: Int, seed: Int) -> Deck<Int> {
  random_deck(item_count, free_center(), card_count, seed)
}

// Counts, for each card, the patterns whose items would win for it and for no other card.
fn count_lone_patterns(deck: Deck<Int>) -> List<Int> {
  var counts = List.filled(deck.cards.size, 0)
  for at, card in deck.cards {
    for pattern in deck.patterns {
      called = pattern.squares.filter_map(square => card[square])
      if deck.finishing_turns(called).count(turn => turn is not none) == 1 { counts[at] += 1 }
    }
  }

  counts
}

test "a card's share of the wins is its share of the patterns that can win alone" {
  deck = crowded_deck(15, 30, seed: each(1, 2))
  lone_patterns = count_lone_patterns(deck)
  expect lone_patterns.has(0) and lone_patterns.any(count => count >= 3)

  // Each of those patterns should win about 100 times. This allows four standard deviations.
  rounds = plan_many(deck, 1, 15, 100 * lone_patterns.sum())
  for card, count in lone_patterns {
    wins = rounds.count(round => round.winner == card)
    expect (wins - 100 * count).abs() <= 4 * (100 * count).isqrt()
  }
}

test "if only one card can win alone, it wins every round" {
  deck = crowded_deck(8, 25, seed: 3)
  lone_patterns = count_lone_patterns(deck)
  expect lone_patterns.count(count => count > 0) == 1
  expect plan_many(deck, 1, 8, 100).all(round => lone_patterns[round.winner] > 0)
}

test "with nine items on nine squares, most of 30 random cards never win" {
  deck = random_deck(9, Grid(3, 3), card_count: 30, seed: each(1..=5))
  expect 15 < count_lone_patterns(deck).count(count => count == 0) < 30
}

test "in about one random deck in six of the most crowded kind, nobody can win alone" {
  var rng = random.new(1), hopeless = 0
  for seed in 0..100 {
    deck = crowded_deck(8, 30, seed)
    if count_lone_patterns(deck).sum() == 0 {
      expect bingo.plan(deck, 1, 8, edit rng) fails :impossible
      hopeless += 1
    }
  }

  expect 10 <= hopeless <= 25
}

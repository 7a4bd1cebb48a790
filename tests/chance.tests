// Deals and plans many times over, to see who wins, and that nothing gives a round away.

import bingo { Card, Deck, Grid, Round }
import random
import ./games { free_center, numbers, strips }

fn plan_many(deck: Deck<Int>, earliest: Int, latest: Int, count: Size) -> List<Round<Int>> {
  var rng = random.new(1), rounds = List<Round<Int>>()
  for _ in 0..count { rounds.push(bingo.plan(deck, earliest, latest, edit rng)) }
  rounds
}

// Expects `kinds` different outcomes, each within a quarter of an equal share. With a share of 400,
// that's five standard deviations.
fn expect_equal_shares<T: Key + Copy + Owned>(outcomes: [T], kinds: Size) {
  var counts = Map<T, Int>()
  for outcome in outcomes { counts.increment(outcome) }
  share = outcomes.size / kinds
  expect counts.size == kinds
  for _, count in counts { expect (count - share).abs() <= share / 4 }
}

// Two of the card's items come in the first four calls, and the third wins.
test "the winner's items are scattered through the calls before the win" {
  rounds = plan_many(strips(8, 3, [[0, 1, 2]]), 5, 5, 2400)
  expect_equal_shares(rounds.map(round => round.calls[..4].map(item => item <= 2)), kinds: 6)
}

test "the winner's items come in any order, and the items that are left do too" {
  rounds = plan_many(strips(6, 3, [[0, 1, 2]]), 3, 3, 2400)
  expect_equal_shares(rounds.map(round => copy round.calls[..3]), kinds: 6)
  expect_equal_shares(rounds.map(round => copy round.calls[3..]), kinds: 6)
}

test "any of the spare items may come before the win" {
  rounds = plan_many(strips(6, 2, [[0, 1]]), 4, 4, 2400)
  expect_equal_shares(rounds.map(round => round.calls[4..].sorted()), kinds: 6)
}

test "with nothing in the way, each turn of the stretch is as likely to win" {
  rounds = plan_many(strips(8, 3, [[0, 1, 2]]), 4, 7, 1600)
  expect_equal_shares(rounds.map(round => round.winning_turn), kinds: 4)
}

// Returns cards that are left to chance, as a user's own might be. `deal` would rearrange them.
fn random_deck(item_count: Size, grid: Grid, card_count: Int, seed: Int) -> Deck<Int> {
  var rng = random.new(seed), cards = Set<Card<Int>>()
  items = numbers(item_count)
  while cards.size < card_count {
    var hand = rng.sample(items, grid.items_per_card())
    _ = cards.add(grid.is_free.map(is_free => if is_free { none } else { hand.pop() }))
  }

  Deck.of(items, grid, grid.lines(), cards.keys())
}

fn crowded_deck(item_count: Size, card_count: Int, seed: Int) -> Deck<Int> {
  random_deck(item_count, free_center(), card_count, seed)
}

// Counts, for each card, the patterns whose items would win for it and for no other card.
fn count_lone_patterns(deck: Deck<Int>) -> List<Int> {
  var counts = List.filled(deck.cards.size, 0)
  for at, card in deck.cards {
    for pattern in deck.patterns {
      called = pattern.squares.filter_map(square => card[square])
      if deck.finishing_turns(called).count(turn => turn is not none) == 1 { counts[at] += 1 }
    }
  }

  counts
}

test "a card's share of the wins is its share of the patterns that can win alone" {
  deck = crowded_deck(15, 30, seed: each(1, 2))
  lone_patterns = count_lone_patterns(deck)
  expect lone_patterns.has(0) and lone_patterns.any(count => count >= 3)

  // Each of those patterns should win about 100 times. This allows four standard deviations.
  rounds = plan_many(deck, 1, 15, 100 * lone_patterns.sum())
  for card, count in lone_patterns {
    wins = rounds.count(round => round.winner == card)
    expect (wins - 100 * count).abs() <= 4 * (100 * count).isqrt()
  }
}

test "if only one card can win alone, it wins every round" {
  deck = crowded_deck(8, 25, seed: 3)
  lone_patterns = count_lone_patterns(deck)
  expect lone_patterns.count(count => count > 0) == 1
  expect plan_many(deck, 1, 8, 100).all(round => lone_patterns[round.winner] > 0)
}

test "with nine items on nine squares, most of 30 random cards never win" {
  deck = random_deck(9, Grid(3, 3), card_count: 30, seed: each(1..=5))
  expect 15 < count_lone_patterns(deck).count(count => count == 0) < 30
}

test "in about one random deck in six of the most crowded kind, nobody can win alone" {
  var rng = random.new(1), hopeless = 0
  for seed in 0..100 {
    deck = crowded_deck(8, 30, seed)
    if count_lone_patterns(deck).sum() == 0 {
      expect bingo.plan(deck, 1, 8, edit rng) fails :impossible
      hopeless += 1
    }
  }

  expect 10 <= hopeless <= 25
}

// The second card gets the item that the first left in the bag.
test "an item that's left over from one card may be on any square of the next" {
  var rng = random.new(1), is_first = List<Bool>()
  grid = Grid(1, 2)
  for _ in 0..800 {
    cards = bingo.deal([0, 1, 2], grid, grid.lines(), card_count: 2, edit rng, max_trades: 0).cards
    is_first.push(not cards[0].has(cards[1][0]))
  }

  expect_equal_shares(is_first, kinds: 2)
}

// Adds cards to small random decks, and compares that with a slow model that tries every choice.

import bingo { AddError, Card, DealError, Deck, Grid }
import random { Rng }

fn strips(item_count: Size, card_size: Size, cards: List<Card<Int>>) -> Deck<Int> {
  grid = Grid(1, card_size)
  Deck.of(List<Int>.filled_by(item_count, item => item), grid, grid.lines(), cards)
}

fn all_cards(items: [Int], size: Int) -> List<Card<Int>> {
  if size == 0 { return [[]] }
  items.flat_map(first => {
    all_cards(items.filter(item => item != first), size - 1).map(rest => [some(first)] + rest)
  })
}

fn gap(cards: [Card<Int>], items: [Int]) -> Int {
  uses = items.map(item => cards.count(card => card.has(item))).sorted()
  uses[uses.size - 1] - uses[0]
}

fn most_shared(card: Card<Int>, others: [Card<Int>]) -> Int {
  others.map(other => card.count(square => other.has(square))).max() else 0
}

// Whether some `count` of the free cards keep the limit, and leave the use of items even.
fn can_add(cards: [Card<Int>], free: [Card<Int>], items: [Int], count: Int, limit: Int) -> Bool {
  if gap(cards, items) > count + 1 { return false }
  if count == 0 { return true }
  for at, card in free {
    if most_shared(card, cards) > limit { continue }
    if can_add(cards + [card], free[at + 1..], items, count - 1, limit) { return true }
  }

  false
}

// Returns the least overlap of any larger deck that's even, or none if there's no such deck.
fn least_overlap(deck: Deck<Int>, count: Int) -> Int? {
  card_size = deck.grid.columns
  free = all_cards(deck.items, card_size).filter(card => not deck.cards.has(card))
  for limit in deck.overlap..=card_size {
    if can_add(deck.cards, free, deck.items, count, limit) { return limit }
  }

  none
}

// Returns a deck that was dealt, with or without a limit, or none if the deal fails.
fn random_deal(edit rng: Rng) -> Deck<Int>? {
  card_size = Size(rng.between(1, 3))
  game = strips(Size(rng.between(card_size, 7)), card_size, [])
  limit = if rng.chance(0.5) { some(rng.between(card_size - 2, card_size)) } else { none }
  card_count = rng.between(1, 9)
  bingo.deal(
    game.items,
    game.grid,
    game.patterns,
    card_count,
    edit rng,
    limit,
    max_trades: 50,
  ) catch DealError(_) {
    return none
  }
}

fn expect_grown(larger: Deck<Int>, deck: Deck<Int>, count: Int) {
  expect larger.cards[..deck.cards.size] == deck.cards
  expect larger.cards.size == deck.cards.size + count
  expect Set.of(larger.cards).size == larger.cards.size
  expect larger.max_overlap == deck.max_overlap
  for at, card in larger.cards {
    expect most_shared(card, larger.cards[..at]) <= (deck.max_overlap else larger.overlap)
  }
}

fn check_dealt_deck(seed: Int) {
  var rng = random.new(seed)
  deck = random_deal(edit rng) else return
  count = rng.between(1, 3)
  room = all_cards(deck.items, deck.grid.columns).size - deck.cards.size
  least = least_overlap(deck, count)
  larger = bingo.add_cards(deck, count, edit rng) catch problem {
    match problem {
      :too_many_cards(most) => expect most == room and room < count
      :uneven => expect count <= room and least is none
      :overlap_impossible(floor) =>
        expect deck.max_overlap is some(limit) and limit < floor <= (least else floor)
      :overlap_not_reached(best) =>
        expect deck.max_overlap is some(limit) and limit < best and best == least
      :no_cards => expect false
    }

    return
  }

  expect_grown(larger, deck, count)
  expect gap(larger.cards, larger.items) <= 1
  expect deck.max_overlap is not none or larger.overlap == least
}

test "in a small game, cards are added exactly when they can be, with the least overlap" (
  seed: Int,
) {
  check_dealt_deck(seed)
}

test "an uneven deck of my own takes any number of cards that there's room for" (seed: Int) {
  var rng = random.new(seed)
  card_size = Size(rng.between(1, 3))
  game = strips(Size(rng.between(card_size, 6)), card_size, [])
  all = all_cards(game.items, card_size)
  deck = strips(game.items.size, card_size, rng.sample(all, Size(rng.below(all.size))))
  if gap(deck.cards, deck.items) <= 1 { return }

  count = rng.between(1, all.size - deck.cards.size)
  expect_grown(bingo.add_cards(deck, count, edit rng, max_trades: 50), deck, count)
}

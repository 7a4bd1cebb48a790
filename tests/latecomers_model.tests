// Adds cards to small random decks, and compares that with a slow model that tries every choice.

import bingo { Card, DealError, Deck, Pattern }
import random { Rng }
import ./games { gap, strips }

fn all_cards(items: [Int], size: Int) -> List<Card<Int>> {
  if size == 0 { return [[]] }
  items.flat_map(first => {
    all_cards(items.filter(item => item != first), size - 1).map(rest => [some(first)] + rest)
  })
}

fn most_shared(card: Card<Int>, others: [Card<Int>]) -> Int {
  others.map(other => card.count(square => other.has(square))).max() else 0
}

// Whether some `count` of the free cards keep the limit, and leave the use of items even.
fn can_add(cards: [Card<Int>], free: [Card<Int>], items: [Int], count: Int, limit: Int) -> Bool {
  if gap(cards, items) > count + 1 { return false }
  if count == 0 { return true }
  for at, card in free {
    if most_shared(card, cards) > limit { continue }
    if can_add(cards + [card], free[at + 1..], items, count - 1, limit) { return true }
  }

  false
}

// Returns the least overlap of any larger deck that's even, or none if there's no such deck.
fn least_overlap(deck: Deck<Int>, count: Int) -> Int? {
  card_size = deck.grid.columns
  free = all_cards(deck.items, card_size).filter(card => not deck.cards.has(card))
  for limit in deck.overlap..=card_size {
    if can_add(deck.cards, free, deck.items, count, limit) { return limit }
  }

  none
}

// Returns a deck that was dealt, with or without a limit, or none if the deal fails.
fn random_deal(edit rng: Rng) -> Deck<Int>? {
  card_size = Size(rng.between(1, 3))
  game = strips(Size(rng.between(card_size, 7)), card_size, [])
  limit = if rng.chance(0.5) { some(rng.between(card_size - 2, card_size)) } else { none }
  card_count = rng.between(1, 9)
  bingo.deal(
    game.items,
    game.grid,
    game.patterns,
    card_count,
    edit rng,
    limit,
    max_trades: 50,
  ) catch DealError(_) {
    return none
  }
}

fn expect_grown(larger: Deck<Int>, deck: Deck<Int>, count: Int) {
  expect larger.cards[..deck.cards.size] == deck.cards
  expect larger.cards.size == deck.cards.size + count
  expect Set.of(larger.cards).size == larger.cards.size
  expect larger.max_overlap == deck.max_overlap
  for at, card in larger.cards {
    expect most_shared(card, larger.cards[..at]) <= (deck.max_overlap else larger.overlap)
  }
}

fn check_dealt_deck(seed: Int) {
  var rng = random.new(seed)
  deck = random_deal(edit rng) else return
  count = rng.between(1, 3)
  room = all_cards(deck.items, deck.grid.columns).size - deck.cards.size
  least = least_overlap(deck, count)
  larger = bingo.add_cards(deck, count, edit rng) catch problem {
    match problem {
      :too_many_cards(most) => expect most == room and room < count
      :uneven => expect count <= room and least is none
      :overlap_impossible(floor) =>
        expect deck.max_overlap is some(limit) and limit < floor <= (least else floor)
      :overlap_not_reached(best) =>
        expect deck.max_overlap is some(limit) and limit < best and best == least
      :no_cards => expect false
    }

    return
  }

  expect_grown(larger, deck, count)
  expect gap(larger.cards, larger.items) <= 1
  expect deck.max_overlap is not none or larger.overlap == least
}

test "in a small game, cards are added exactly when they can be, with the least overlap" (
  seed: Int,
) {
  check_dealt_deck(seed)
}

test "an uneven deck of my own takes any number of cards that there's room for" (seed: Int) {
  var rng = random.new(seed)
  card_size = Size(rng.between(1, 3))
  game = strips(Size(rng.between(card_size, 6)), card_size, [])
  all = all_cards(game.items, card_size)
  deck = strips(game.items.size, card_size, rng.sample(all, Size(rng.below(all.size))))
  if gap(deck.cards, deck.items) <= 1 { return }

  count = rng.between(1, all.size - deck.cards.size)
  expect_grown(bingo.add_cards(deck, count, edit rng, max_trades: 50), deck, count)
}

// With a given number of cards, this is less the more the least used items are favored.
fn unevenness(cards: [Card<Int>], items: [Int]) -> Int {
  items.sum(item => cards.count(card => card.has(item)).pow(2))
}

// Returns the least unevenness that `count` of the free cards can leave within the limit.
fn least_unevenness(
  cards: [Card<Int>],
  free: [Card<Int>],
  items: [Int],
  count: Int,
  limit: Int,
) -> Int? {
  if count == 0 { return unevenness(cards, items) }
  var outcomes = List<Int>()
  for at, card in free {
    if most_shared(card, cards) > limit { continue }
    if least_unevenness(cards + [card], free[at + 1..], items, count - 1, limit) is some(least) {
      outcomes.push(least)
    }
  }

  outcomes.min()
}

// Returns an uneven deck in which no two cards have the same items, with or without a limit that
// keeps it so, and a card of each set of items.
fn random_uneven_deck(edit rng: Rng) -> (Deck<Int>, List<Card<Int>>) {
  loop {
    card_size = Size(rng.between(2, 4))
    game = strips(Size(rng.between(card_size + 1, 7)), card_size, [])
    sets =
      all_cards(game.items, card_size).filter(card => card.filter_map(item => item).is_sorted())
    deck = strips(game.items.size, card_size, rng.sample(sets, Size(rng.between(2, 6))))
    if gap(deck.cards, deck.items) <= 1 { continue }
    limit = if rng.chance(0.5) { some(rng.between(deck.overlap, card_size - 1)) } else { none }
    return (Deck.of(deck.items, deck.grid, deck.patterns, deck.cards, limit), sets)
  }
}

test "in a small uneven deck, low overlap comes first, and then the least used items" (seed: Int) {
  var rng = random.new(seed)
  (deck, sets) = random_uneven_deck(edit rng)
  count = rng.between(1, 3)
  for limit in (deck.max_overlap else deck.overlap)..=(deck.max_overlap
      else deck.grid.columns - 1) {
    least = least_unevenness(deck.cards, sets, deck.items, count, limit) else continue
    larger = bingo.add_cards(deck, count, edit rng)
    expect_grown(larger, deck, count)
    expect larger.overlap <= limit and unevenness(larger.cards, larger.items) == least
    return
  }

  if deck.max_overlap is none {
    expect bingo.add_cards(deck, count, edit rng).overlap == deck.grid.columns
  } else {
    expect bingo.add_cards(deck, count, edit rng) fails :overlap_impossible(_)
      | :overlap_not_reached(_)
  }
}

// Whether some item of the card could give way to a less used one, with no more overlap than this.
fn can_favor_more(deck: Deck<Int>, at: Size, limit: Int) -> Bool {
  uses = deck.items.map(item => deck.cards.count(card => card.has(item)))
  others = deck.cards[..at] + deck.cards[at + 1..]
  card = deck.cards[at]
  card.filter_map(square => square).any(given => deck.items.any(taken => {
    uses[taken] + 1 < uses[given]
      and not card.has(taken)
      and most_shared(card.map(item => if item == given { some(taken) } else { item }), others)
        <= limit
  }))
}

test "a class's deck with new items keeps its overlap, and favors them as far as that allows" (
  seed: Int,
) {
  var rng = random.new(seed)
  game = strips(Size(rng.between(20, 30)), Size(rng.between(8, 16)), [])
  dealt = bingo.deal(game.items, game.grid, game.patterns, 20, edit rng, max_trades: 200)
  deck = strips(game.items.size + Size(rng.between(6, 20)), game.grid.columns, dealt.cards)
  larger = bingo.add_cards(deck, rng.between(1, 6), edit rng, max_trades: 2000)
  expect larger.overlap == deck.overlap
  for at in 20..larger.cards.size { expect not can_favor_more(larger, at, deck.overlap) }
}

// Returns the cards that have a pattern whose items complete no pattern of any other card.
fn lone_winners(cards: [Card<Int>], patterns: [Pattern]) -> List<Int> {
  List<Int>.filled_by(cards.size, at => at).filter(at => patterns.any(pattern => {
    called = pattern.squares.map(square => cards[at][square])
    cards.count(card => patterns.any(each => each.squares.all(square => called.has(card[square]))))
      == 1
  }))
}

// Returns how many of the deck's cards can win alone among these, and then how many new ones can.
fn count_chances(cards: [Card<Int>], deck: Deck<Int>) -> (Int, Int) {
  winners = lone_winners(cards, deck.patterns)
  (winners.count(at => at < deck.cards.size), winners.count(at => at >= deck.cards.size))
}

// Returns a few cards of my own, even or not, whose patterns are short enough to be in one
// another's way. Any limit is one that every card keeps, so that it doesn't keep them apart.
fn random_crowded_deck(edit rng: Rng) -> Deck<Int> {
  card_size = Size(rng.between(2, 4))
  game = strips(Size(rng.between(max(card_size, 3), 5)), card_size, [])
  places = List<(Int, Int)>.filled_by(card_size, column => (0, column))
  patterns = List.filled_by(rng.between(1, 3), at => {
    game.grid.pattern("{at}", rng.sample(places, Size(rng.between(1, card_size))))
  })

  cards = rng.sample(all_cards(game.items, card_size), Size(rng.between(1, 4)))
  limit = if rng.chance(0.5) { some(Int(card_size)) } else { none }
  Deck.of(game.items, game.grid, patterns, cards, limit)
}

fn choices(free: [Card<Int>], count: Int) -> List<List<Card<Int>>> {
  if count == 0 { return [[]] }
  var all = List<List<Card<Int>>>()
  for at, card in free {
    all += choices(free[..at], count - 1).map(rest => rest + [card])
  }

  all
}

fn check_printed_chances(seed: Int) {
  var rng = random.new(seed)
  deck = random_crowded_deck(edit rng)
  free = all_cards(deck.items, deck.grid.columns).filter(card => not deck.cards.has(card))
  count = if free.size < 60 { rng.between(1, 2) } else { 1 }
  larger = bingo.add_cards(deck, count, edit rng, max_trades: 200) catch :uneven { return }
  expect_grown(larger, deck, count)
  (printed_chances, _) = count_chances(larger.cards, deck)
  for added in choices(free, count) {
    cards = deck.cards + added
    if unevenness(cards, deck.items) > unevenness(larger.cards, deck.items) { continue }
    if strips(deck.items.size, deck.grid.columns, copy cards).overlap > larger.overlap { continue }
    expect count_chances(cards, deck).0 <= printed_chances
  }
}

test "in a small game, no cards that are as even and overlap no more keep more printed chances" (
  seed: Int,
) {
  check_printed_chances(seed)
}

// Here any one move toward the best cards would repeat a card, or raise the overlap.
test "printed chances are kept even where that takes several moves at once" {
  check_printed_chances(each(4381, 8554, 249108103171))
}

fn check_own_chance(seed: Int) {
  var rng = random.new(seed)
  deck = random_crowded_deck(edit rng)
  larger = bingo.add_cards(deck, 1, edit rng, max_trades: 200) catch :uneven { return }
  items = larger.cards[deck.cards.size].filter_map(square => square)
  for card in all_cards(items, items.size).filter(card => not deck.cards.has(card)) {
    expect count_chances(deck.cards + [card], deck) <= count_chances(larger.cards, deck)
  }
}

test "in a small game, a single card can win if some layout lets it at no printed card's cost" (
  seed: Int,
) {
  check_own_chance(seed)
}

test "a single card gets its chance even where no printed card's was at stake" {
  check_own_chance(-16736465949315422)
}

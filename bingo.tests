import random
import ./tests/games { balls, classic, dealt, strips }

// A tenth of the default effort is enough for these games.
fn quick_deal(
  ball_count: Size,
  grid: Grid,
  card_count: Int,
  seed: Int = 1,
  max_overlap: Int? = none,
) -> Deck<Int> {
  dealt(balls(ball_count), grid, card_count, seed, max_overlap, max_trades: 2000)
}

test "30 classic cards have each ball 9 or 10 times, and a free center" {
  cards = quick_deal(75, classic(), 30).cards
  expect cards.size == 30 and cards.all(card => card[12] is none)
  for ball in 1..=75 { expect 9 <= cards.count(card => card.has(ball)) <= 10 }
}

test "a seed deals the same cards again, and another deals others" {
  cards = quick_deal(75, classic(), 5, seed: 7).cards
  expect cards == quick_deal(75, classic(), 5, seed: 7).cards
  expect cards != quick_deal(75, classic(), 5, seed: 8).cards
}

test "with just enough items for one card, the cards differ in their layout" {
  expect Set.of(quick_deal(24, classic(), 30).cards).size == 30
  expect Set.of(quick_deal(4, Grid(2, 2), 24).cards).size == 24
}

test "a number of cards that can't be dealt is refused" {
  expect quick_deal(4, Grid(2, 2), 25) fails DealError.too_many_cards(24)
  expect quick_deal(75, classic(), Int.max_value()) fails DealError.too_many_cards(_)
  expect quick_deal(75, classic(), each(0, -1)) fails DealError.no_cards
  expect quick_deal(23, classic(), 1) fails SetupError.too_few_items(24)
}

test "items are compared exactly, and one that's listed twice is refused" {
  var rng = random.new(1)
  grid = Grid(1, 2)
  cards = deal<Text>(["cat", "Cat"], grid, grid.lines(), 2, edit rng).cards
  expect cards.size == 2 and cards.has(["cat", "Cat"]) and cards.has(["Cat", "cat"])

  repeating: List<Text> = ["cat", "Cat", "cat"]
  expect deal(repeating, grid, grid.lines(), 2, edit rng) fails SetupError.repeated_item(2)
}

test "without a limit, 30 classic cards share as few balls as they can" {
  expect quick_deal(75, classic(), 30).overlap == 8
  expect quick_deal(75, classic(), 30, max_overlap: 7) fails DealError.overlap_impossible(8)
}

test "an overlap limit is kept" {
  limit = each(8, 10, 24, Int.max_value())
  cards = quick_deal(75, classic(), 30, max_overlap: limit).cards
  for at, card in cards {
    for other in cards[..at] {
      expect card.count(square => square is not none and other.has(square)) <= limit
    }
  }
}

test "a deal stops lowering the overlap once it meets the limit" {
  expect quick_deal(75, classic(), 30, max_overlap: 10).overlap == 10
}

test "a deck remembers the limit that it was dealt with, and one of my own that's given none has none" {
  deck = quick_deal(75, classic(), 30, max_overlap: 20)
  expect deck.max_overlap == 20 and deck.overlap < 20
  expect quick_deal(75, classic(), 30).max_overlap is none
  expect Deck.of(deck.items, deck.grid, deck.patterns, deck.cards).max_overlap is none
}

test "cards share nothing if there are items enough" {
  expect quick_deal(72, classic(), 3, max_overlap: 0).overlap == 0
  expect quick_deal(71, classic(), 3, max_overlap: 0) fails DealError.overlap_impossible(1)
  expect quick_deal(72, classic(), 1, max_overlap: -1) fails DealError.overlap_impossible(0)
}

// From most deals of this size, the best trade only leads to one that the next best undoes.
test "a few cards meet a tight limit" {
  expect quick_deal(10, Grid(2, 3), 4, seed: each(1..=5), max_overlap: 3).overlap == 3
}

// Eleven items make only 17 triples that share at most one, though the floor doesn't show it.
test "a search that can't meet the limit says how near it came" {
  expect quick_deal(11, Grid(1, 3), 18, max_overlap: 1) fails DealError.overlap_not_reached(2)
}

fn plan_round(deck: Deck<Int>, earliest: Int, latest: Int, seed: Int = 1) -> Round<Int> {
  var rng = random.new(seed)
  plan(deck, earliest, latest, edit rng)
}

// Returns the cards whose claims would be accepted.
fn winners(deck: Deck<Int>, called: [Int]) -> List<Int> {
  var accepted = List<Int>()
  for card in 0..deck.cards.size {
    if deck.check_claim(card, called) is not none { accepted.push(card) }
  }

  accepted
}

test "the one first winner comes on the very turn that's asked for" {
  deck = quick_deal(75, classic(), 30)
  turn = each(4, 5, 20, 35, 43)
  round = plan_round(deck, turn, turn)
  expect round.winning_turn == turn and round.finishing_turns[round.winner] == turn
  expect round.calls.sorted() == balls(75)
  expect winners(deck, round.calls[..turn - 1]) == []
  expect winners(deck, round.calls[..turn]) == [round.winner]
}

test "in a roomy deck, the cards win about equally often, on any turn of the stretch" {
  deck = quick_deal(20, Grid(3, 3), 5)
  var rng = random.new(1), wins = [0; 5], turns = Set<Int>()
  for _ in 0..500 {
    round = plan(deck, 5, 8, edit rng)
    wins[round.winner] += 1
    _ = turns.add(round.winning_turn)
  }

  expect wins.all(count => 70 <= count <= 130)
  expect turns.keys().sorted() == [5, 6, 7, 8]
}

test "a stretch has to hold a turn of the game, but may run past its end" {
  deck = quick_deal(20, Grid(3, 3), 5)
  (earliest, latest) = each((0, 5), (6, 5), (21, 30), (Int.min_value(), Int.max_value()))
  expect plan_round(deck, earliest, latest) fails :bad_stretch
  expect plan_round(deck, 5, Int.max_value()).winning_turn >= 5
}

test "nobody can win before the shortest pattern is called" {
  expect plan_round(quick_deal(75, classic(), 30), 1, 3) fails :impossible
}

test "cards with the same items always tie for a full card" {
  var rng = random.new(1)
  deck = deal(balls(24), classic(), [classic().full_card()], 2, edit rng)
  expect plan_round(deck, 1, 24) fails :impossible
}

test "a search that can't hold off the win for long enough says so" {
  expect plan_round(quick_deal(20, Grid(3, 3), 5), 20, 20) fails :not_found
}

test "a failure to plan says whether there may be an order" {
  deck = strips(4, 2, [[0, 1], [2, 3]])
  expect plan_round(deck, 1, 1) fails problem
    and "{problem}" == "no card can be the only winner by the latest turn"
  expect plan_round(deck, 4, 4) fails problem
    and "{problem}"
      == "no order with one first winner in that stretch was found within max_attempts"
}

test "a failure's message gives the number that the user needs" {
  expect "{DealError.too_many_cards(24)}"
    == "at most 24 different cards can be dealt from these items"
  expect "{DealError.overlap_impossible(8)}" == "two of these cards must share 8 or more items"
  expect "{DealError.overlap_not_reached(9)}" == "the least overlap found within max_trades was 9"
  expect "{SetupError.too_few_items(24)}" == "a card needs 24 different items"
}

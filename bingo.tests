import random

fn balls(count: Size) -> List<Int> { List.filled_by(count, at => at + 1) }

fn deal_balls(
  ball_count: Size,
  grid: Grid,
  card_count: Int,
  seed: Int = 1,
  max_overlap: Int? = none,
) -> Deck<Int> {
  var rng = random.new(seed)
  deal(balls(ball_count), grid, grid.lines(), card_count, edit rng, max_overlap, max_trades: 2000)
}

fn classic() -> Grid { Grid(5, 5, free: [(2, 2)]) }

test "30 classic cards have each ball 9 or 10 times, and a free center" {
  cards = deal_balls(75, classic(), 30).cards
  expect cards.size == 30 and cards.all(card => card[12] is none)
  for ball in 1..=75 { expect 9 <= cards.count(card => card.has(ball)) <= 10 }
}

test "a seed deals the same cards again, and another deals others" {
  cards = deal_balls(75, classic(), 5, seed: 7).cards
  expect cards == deal_balls(75, classic(), 5, seed: 7).cards
  expect cards != deal_balls(75, classic(), 5, seed: 8).cards
}

test "with just enough items for one card, the cards differ in their layout" {
  expect Set.of(deal_balls(24, classic(), 30).cards).size == 30
  expect Set.of(deal_balls(4, Grid(2, 2), 24).cards).size == 24
}

test "a number of cards that can't be dealt is refused" {
  expect deal_balls(4, Grid(2, 2), 25) fails DealError.too_many_cards(24)
  expect deal_balls(75, classic(), Int.max_value()) fails DealError.too_many_cards(_)
  expect deal_balls(75, classic(), each(0, -1)) fails DealError.no_cards
  expect deal_balls(23, classic(), 1) fails SetupError.too_few_items(24)
}

test "without a limit, 30 classic cards share as few balls as they can" {
  expect deal_balls(75, classic(), 30).overlap == 8
  expect deal_balls(75, classic(), 30, max_overlap: 7) fails DealError.overlap_impossible(8)
}

test "an overlap limit is kept" {
  limit = each(8, 10, 24, Int.max_value())
  cards = deal_balls(75, classic(), 30, max_overlap: limit).cards
  for at, card in cards {
    for other in cards[..at] {
      expect card.count(square => square is not none and other.has(square)) <= limit
    }
  }
}

test "cards share nothing if there are items enough" {
  expect deal_balls(72, classic(), 3, max_overlap: 0).overlap == 0
  expect deal_balls(71, classic(), 3, max_overlap: 0) fails DealError.overlap_impossible(1)
  expect deal_balls(72, classic(), 1, max_overlap: -1) fails DealError.overlap_impossible(0)
}

// Eleven items make only 17 triples that share at most one, though the floor doesn't show it.
test "a search that can't meet the limit says how near it came" {
  expect deal_balls(11, Grid(1, 3), 18, max_overlap: 1) fails DealError.overlap_not_reached(2)
}

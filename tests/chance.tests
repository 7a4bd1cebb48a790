// Plans many rounds on the same cards, to see that the calls don't give a round away.

import bingo { Deck, Grid, Round }
import random

fn strips(item_count: Size, cards: List<List<Int?>>) -> Deck<Int> {
  grid = Grid(1, cards[0].size)
  Deck.of(List<Int>.filled_by(item_count, item => item), grid, grid.lines(), cards)
}

fn plan_many(deck: Deck<Int>, earliest: Int, latest: Int, count: Size) -> List<Round<Int>> {
  var rng = random.new(1), rounds = List<Round<Int>>()
  for _ in 0..count { rounds.push(bingo.plan(deck, earliest, latest, edit rng)) }
  rounds
}

// Expects `kinds` different outcomes, each within a quarter of an equal share. With a share of 400,
// that's five standard deviations.
fn expect_equal_shares<T: Key + Copy + Owned>(outcomes: [T], kinds: Size) {
  var counts = Map<T, Int>()
  for outcome in outcomes { counts.increment(outcome) }
  share = outcomes.size / kinds
  expect counts.size == kinds
  for _, count in counts { expect (count - share).abs() <= share / 4 }
}

// Two of the card's items come in the first four calls, and the third wins.
test "the winner's items are scattered through the calls before the win" {
  rounds = plan_many(strips(8, [[0, 1, 2]]), 5, 5, 2400)
  expect_equal_shares(rounds.map(round => round.calls[..4].map(item => item <= 2)), kinds: 6)
}

test "the winner's items come in any order, and the items that are left do too" {
  rounds = plan_many(strips(6, [[0, 1, 2]]), 3, 3, 2400)
  expect_equal_shares(rounds.map(round => copy round.calls[..3]), kinds: 6)
  expect_equal_shares(rounds.map(round => copy round.calls[3..]), kinds: 6)
}

test "any of the spare items may come before the win" {
  rounds = plan_many(strips(6, [[0, 1]]), 4, 4, 2400)
  expect_equal_shares(rounds.map(round => round.calls[4..].sorted()), kinds: 6)
}

test "with nothing in the way, each turn of the stretch is as likely to win" {
  rounds = plan_many(strips(8, [[0, 1, 2]]), 4, 7, 1600)
  expect_equal_shares(rounds.map(round => round.winning_turn), kinds: 4)
}

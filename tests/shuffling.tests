// Deals and plans many times over, to see that nothing gives a round away.

import bingo { Grid }
import random
import ./games { plan_many, strips }

// Expects `kinds` different outcomes, each within a quarter of an equal share. With a share of 400,
// that's five standard deviations.
fn expect_equal_shares<T: Key + Copy + Owned>(outcomes: [T], kinds: Size) {
  var counts = Map<T, Int>()
  for outcome in outcomes { counts.increment(outcome) }
  share = outcomes.size / kinds
  expect counts.size == kinds
  for _, count in counts { expect (count - share).abs() <= share / 4 }
}

// Two of the card's items come in the first four calls, and the third wins.
test "the winner's items are scattered through the calls before the win" {
  rounds = plan_many(strips(8, 3, [[0, 1, 2]]), 5, 5, 2400)
  expect_equal_shares(rounds.map(round => round.calls[..4].map(item => item <= 2)), kinds: 6)
}

test "the winner's items come in any order, and the items that are left do too" {
  rounds = plan_many(strips(6, 3, [[0, 1, 2]]), 3, 3, 2400)
  expect_equal_shares(rounds.map(round => copy round.calls[..3]), kinds: 6)
  expect_equal_shares(rounds.map(round => copy round.calls[3..]), kinds: 6)
}

test "any of the spare items may come before the win" {
  rounds = plan_many(strips(6, 2, [[0, 1]]), 4, 4, 2400)
  expect_equal_shares(rounds.map(round => round.calls[4..].sorted()), kinds: 6)
}

test "with nothing in the way, each turn of the stretch is as likely to win" {
  rounds = plan_many(strips(8, 3, [[0, 1, 2]]), 4, 7, 1600)
  expect_equal_shares(rounds.map(round => round.winning_turn), kinds: 4)
}

// The second card gets the item that the first left in the bag.
test "an item that's left over from one card may be on any square of the next" {
  var rng = random.new(1), is_first = List<Bool>()
  grid = Grid(1, 2)
  for _ in 0..800 {
    cards = bingo.deal([0, 1, 2], grid, grid.lines(), card_count: 2, edit rng, max_trades: 0).cards
    is_first.push(not cards[0].has(cards[1][0]))
  }

  expect_equal_shares(is_first, kinds: 2)
}

// Rounds with several prizes, as a host would use them.

import bingo {
  Deck, Grid, NoSuchCard, NoSuchPrize, Pattern, Prize, PrizeRound, SetupError, check_prize_claim,
  plan_prizes,
}
import random
import ./games { balls, cards_of, classic, dealt, strips }

fn prize(patterns: [Pattern], earliest: Int, latest: Int) -> Prize {
  Prize { patterns, earliest, latest }
}

fn strip() -> Grid { Grid(1, 2) }

fn first_square() -> Pattern { strip().pattern("first square", [(0, 0)]) }

fn letter_pairs(spellings: [Str]) -> Deck<Text> {
  Deck<Text>.of(["a", "b", "c", "d"], strip(), strip().lines(), cards_of(spellings))
}

fn square_then_card(latest: Int) -> List<Prize> {
  [prize([first_square()], 1, 1), prize([strip().full_card()], 2, latest)]
}

test "a claim is judged by its prize's patterns" {
  deck = letter_pairs(["a b", "c d"])
  prizes = square_then_card(latest: 2)
  expect check_prize_claim(deck, prizes, prize: 1, card: 0, ["a", "b"]) == strip().full_card()
  expect check_prize_claim(deck, prizes, prize: 1, card: 1, ["a", "b"]) is none
  expect check_prize_claim(deck, prizes, prize: 0, card: 0, ["a"]) == first_square()
  expect check_prize_claim(deck, prizes, prize: 1, card: 0, ["a"]) is none
}

test "a claim gets the first of the prize's patterns that's complete" {
  prizes = [prize([strip().full_card(), first_square()], 1, 4)]
  expect check_prize_claim(letter_pairs(["a b"]), prizes, 0, 0, ["a", "b"]) == strip().full_card()
  expect check_prize_claim(letter_pairs(["a b"]), prizes, 0, 0, ["a", "c"]) == first_square()
}

test "a claim fails for a prize or a card that doesn't exist, or a pattern of another grid" {
  deck = letter_pairs(["a b", "c d"])
  prizes = square_then_card(latest: 2)
  missing = each(-1, 2)
  expect check_prize_claim(deck, prizes, missing, 0, ["a", "b"]) fails NoSuchPrize { .. }
  expect check_prize_claim(deck, prizes, 0, missing, ["a", "b"]) fails NoSuchCard { .. }

  foreign = [prize([Grid(3, 3).corners()], 1, 4)]
  expect check_prize_claim(deck, foreign, 0, 0, ["a"]) fails SetupError.pattern_of_other_grid(_)
}

test "a claim ignores its prize's stretch, and names a missing prize or card before bad patterns" {
  deck = strips(4, 2, [[0, 1], [2, 3]])
  backward = [prize([strip().full_card()], 9, 0)]
  expect check_prize_claim(deck, backward, prize: 0, card: 0, [1, 0]) == strip().full_card()

  bare = [prize([], 9, 0)]
  expect check_prize_claim(deck, bare, prize: 0, card: 0, [1, 0]) fails SetupError.no_patterns
  expect check_prize_claim(deck, bare, prize: 0, card: 2, [1, 0]) fails NoSuchCard { card: 2 }
  expect check_prize_claim(deck, bare, prize: 1, card: 2, [1, 0]) fails NoSuchPrize { prize: 1 }
}

fn plan<Item: Key + Copy + Owned>(
  deck: Deck<Item>,
  prizes: [Prize],
  one_per_card: Bool = true,
  seed: Int = 1,
) -> PrizeRound<Item> {
  var rng = random.new(seed)
  plan_prizes(deck, prizes, edit rng, one_per_card)
}

fn winners<Item: Owned>(round: PrizeRound<Item>) -> List<Size> { round.wins.map(win => win.winner) }

fn turns<Item: Owned>(round: PrizeRound<Item>) -> List<Size> {
  round.wins.map(win => win.winning_turn)
}

fn line_two_lines_and_card() -> List<Prize> {
  [
    prize(classic().lines(), 25, 30),
    prize(classic().two_lines(), 40, 45),
    prize([classic().full_card()], 65, 68),
  ]
}

test "a line, two lines and the full card go to three cards, whose claims are good just in time" {
  seed = each(1..=20)
  deck = dealt(balls(75), classic(), 30, seed)
  prizes = line_two_lines_and_card()
  round = plan(deck, prizes, seed: seed)
  expect Set.of(winners(round)).size == 3 and round.calls.sorted() == deck.items
  for at, win in round.wins {
    turn = win.winning_turn
    expect prizes[at].earliest <= turn <= prizes[at].latest
    expect check_prize_claim(deck, prizes, at, win.winner, round.calls[..turn]) is not none
    expect check_prize_claim(deck, prizes, at, win.winner, round.calls[..turn - 1]) is none
  }

  exact = [
    prize(classic().lines(), 20, 20),
    prize([classic().corners()], 35, 35),
    prize([classic().full_card()], 60, 60),
  ]

  expect turns(plan(deck, exact, seed: seed)) == [20, 35, 60]
}

test "a class's first three places are won on the turns that are asked for" {
  seed = each(1..=20)
  deck = dealt(balls(30), Grid(4, 4), 30, seed)
  round = plan(deck, [10, 12, 14].map(turn => prize(deck.patterns, turn, turn)), seed: seed)
  expect turns(round) == [10, 12, 14] and Set.of(winners(round)).size == 3
  for card in 0..30 {
    expect (deck.check_claim(card, round.calls[..14]) is not none) == winners(round).has(card)
  }
}

test "in stretches that overlap, the turns rise, and every card wins every prize" {
  deck = dealt(balls(20), Grid(3, 3), 30)
  prizes = [4, 5, 6].map(turn => prize(deck.patterns, turn, turn + 1))
  var rng = random.new(1), wins = Set<(Int, Int)>(), timings = Set<List<Size>>()
  for _ in 0..1000 {
    round = plan_prizes(deck, prizes, edit rng, one_per_card: true)
    _ = timings.add(turns(round))
    for at, winner in winners(round) { _ = wins.add((at, winner)) }
  }

  expect timings.keys().sorted() == [[4, 5, 6], [4, 5, 7], [4, 6, 7], [5, 6, 7]]
  expect wins.size == 3 * 30
}

test "a card wins several prizes unless it's one prize per card" {
  seed = each(1..=10)
  deck = letter_pairs(["a b", "c d"])
  shared = plan(deck, square_then_card(latest: 2), one_per_card: false, seed)
  expect Set.of(winners(shared)).size == 1 and turns(shared) == [1, 2]
  expect plan(deck, square_then_card(latest: 2), seed: seed) fails :not_found(1)

  round = plan(deck, square_then_card(latest: 4), seed: seed)
  expect winners(round).sorted() == [0, 1] and 3 <= turns(round)[1] <= 4
}

test "cards that share items win in just the orders that have no tie" {
  deck = letter_pairs(["a b", "a c", "d c"])
  prizes = List.filled(3, prize([strip().full_card()], 1, 4))
  var rng = random.new(1), orders = Set<List<Size>>()
  for _ in 0..200 {
    round = plan_prizes(deck, prizes, edit rng, one_per_card: true)
    expect turns(round) == [2, 3, 4]
    _ = orders.add(winners(round))
  }

  expect orders.keys().sorted() == [[0, 1, 2], [1, 0, 2], [1, 2, 0], [2, 1, 0]]
}

test "bad prizes are refused, and the first of them is named" {
  deck = dealt(balls(75), classic(), 30)
  line = prize(classic().lines(), 20, 25)
  too_late = prize([classic().full_card()], 76, 80)
  gift = prize([classic().pattern("center", [(2, 2)])], 30, 40)
  expect plan(deck, []) fails :no_prizes
  expect plan(deck, [line, too_late, gift]) fails :bad_stretch(1)
  expect plan(deck, [line, gift, too_late]) fails :bad_patterns(1, :pattern_needs_no_call("center"))
  expect plan(deck, [prize([], 0, 0), line]) fails :bad_patterns(0, :no_patterns)
  expect plan(deck, [line, prize(Grid(3, 3).lines(), 30, 40)]) fails :bad_patterns(
    1,
    :pattern_of_other_grid(_),
  )

  // The first two prizes leave no room for rising turns, but a refusal comes first.
  (earliest, latest) = each((0, 5), (6, 5), (Int.min_value(), Int.max_value()))
  early = prize(classic().lines(), 4, 5)
  expect plan(deck, [line, early, prize(deck.patterns, earliest, latest)]) fails :bad_stretch(2)
}

test "no order exists if the stretches leave no room for rising turns" {
  deck = dealt(balls(75), classic(), 30)
  line = prize(classic().lines(), 20, 25)
  expect plan(deck, [line, prize([classic().corners()], 10, 20)]) fails :impossible(1)
  expect plan(deck, List.filled(7, line)) fails :impossible(6)
  expect plan(deck, List.filled(2, prize(deck.patterns, 75, Int.max_value()))) fails :impossible(1)
}

test "no order exists if there are too few cards for one prize each" {
  any_time = prize([strip().full_card()], 1, 4)
  expect plan(letter_pairs(["a b", "a c", "d c"]), List.filled(4, any_time)) fails :impossible(3)
  expect plan(letter_pairs(["a b"]), [prize([first_square()], 1, 4), any_time]) fails :impossible(1)
  expect plan(letter_pairs([]), [any_time], one_per_card: each(true, false)) fails :impossible(0)
}

test "cards with the same items tie for the full card, unless just one is left in play" {
  deck = dealt(balls(24), classic(), 2)
  line = prize(classic().lines(), 8, 12)
  full_card = prize([classic().full_card()], 13, 24)
  expect plan(deck, [line, full_card], one_per_card: false) fails :impossible(1)

  round = plan(deck, [line, full_card], seed: each(1..=10))
  expect winners(round).sorted() == [0, 1] and turns(round)[1] == 24
  expect round.wins[1].finishing_turns == [24, 24]

  // Nobody is out of play for the first prize.
  expect plan(deck, [full_card]) fails :impossible(0)
}

test "no order exists if a prize ends too soon for its patterns, however hard an earlier one is" {
  deck = dealt(balls(30), Grid(4, 4), 30)
  prizes = [prize(deck.patterns, 14, 14), prize([deck.grid.full_card()], 15, 15)]
  expect plan(deck, prizes, one_per_card: each(true, false)) fails :impossible(1)

  var rng = random.new(1)
  expect plan_prizes(deck, prizes, edit rng, max_attempts: 0) fails :impossible(1)
}

test "a search that gives up names the prize that it couldn't place" {
  deck = dealt(balls(20), Grid(3, 3), 30)
  (stretches, hard) = each(([15, 16, 17], 0), ([4, 15, 16], 1), ([4, 5, 15], 2))
  prizes = stretches.map(turn => prize(deck.patterns, turn, turn))
  expect plan(deck, prizes) fails :not_found(named) and named == hard
}

test "more attempts find a round that fewer miss" {
  deck = dealt(balls(30), Grid(4, 4), 30)
  prizes = [11, 13, 15].map(turn => prize(deck.patterns, turn, turn))
  var rng = random.new(1)
  expect plan_prizes(deck, prizes, edit rng, one_per_card: true, max_attempts: 1) fails :not_found(
    _
  )
  expect turns(plan_prizes(deck, prizes, edit rng, one_per_card: true, max_attempts: 5000))
    == [11, 13, 15]
}

test "a failure's message names the prize" {
  expect "{bingo.PrizeError.bad_patterns(1, :no_patterns)}"
    == "prize 1: a game needs a winning pattern"
  expect "{bingo.PrizeError.impossible(2)}" == "no calling order can place prize 2"
  expect "{NoSuchPrize { prize: 3 }}" == "the round has no prize 3"
}

test "a seed gives the same round again, and another gives another" {
  deck = dealt(balls(75), classic(), 30)
  round = plan(deck, line_two_lines_and_card(), seed: 7)
  expect round == plan(deck, line_two_lines_and_card(), seed: 7)
  expect round.calls != plan(deck, line_two_lines_and_card(), seed: 8).calls
}

test "chance picks the turns, and the calls around the wins don't give the round away" {
  deck = dealt(balls(30), Grid(3, 3), 4)
  prizes = [prize(deck.patterns, 6, 9), prize([deck.grid.full_card()], 18, 21)]
  var rng = random.new(1), timings = Set<List<Size>>(), rises = [0; 30], on_full_card = [0; 30]
  for _ in 0..600 {
    round = plan_prizes(deck, prizes, edit rng, one_per_card: true)
    _ = timings.add(turns(round))
    for at in 0..29 {
      rises[at] += Int(round.calls[at] < round.calls[at + 1])
      on_full_card[at] += Int(deck.cards[winners(round)[1]].has(round.calls[at]))
    }
  }

  expect timings.size == 4 * 4
  expect rises[..29].all(count => 250 <= count <= 350)

  // Eight of the last winner's items are among the 18 or so calls before its win.
  expect on_full_card[..17].all(count => 150 <= count <= 350)
}

// The games are too large for the model, and crowded enough that calls have to be exchanged.
test "in a crowded game, a round that's found keeps the rules" (seed: Int) {
  var rng = random.new(seed), prizes = List<Prize>(), turn = 0
  grid = Grid(3, 3, free: if rng.chance(0.5) { [(1, 1)] } else { [] })
  items = balls(rng.between(20, 30))
  deck = bingo.deal(items, grid, grid.lines(), rng.between(4, 12), edit rng, max_overlap: 9)
  kinds = [grid.lines(), grid.lines() + [grid.corners()], grid.two_lines(), [grid.full_card()]]
  for at in 0..4 {
    turn = min(turn + rng.between(1, 7) + 3 * Int(at == 0), 20)
    if at == 0 or rng.chance(0.7) { prizes.push(prize(kinds[at], turn, turn + rng.below(3))) }
  }

  one_per_card = rng.chance(0.7)
  round = plan_prizes(deck, prizes, edit rng, one_per_card, max_attempts: 3) catch e {
    expect e is :not_found(_) | :impossible(_)
    return
  }

  expect turns(round).is_sorted() and Set.of(turns(round)).size == prizes.size
  for at, win in round.wins {
    expect prizes[at].earliest <= win.winning_turn <= prizes[at].latest
    for card in 0..deck.cards.size {
      if one_per_card and winners(round)[..at].has(card) { continue }
      claimed = check_prize_claim(deck, prizes, at, card, round.calls[..win.winning_turn])
      expect (claimed is not none) == (card == win.winner)
    }
  }
}

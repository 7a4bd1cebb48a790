// Rounds with several prizes, as a host would use them.

import bingo { Deck, Grid, NoSuchCard, NoSuchPrize, Pattern, Prize, SetupError, check_prize_claim }

fn prize(patterns: [Pattern], earliest: Int, latest: Int) -> Prize {
  Prize { patterns, earliest, latest }
}

fn strip() -> Grid { Grid(1, 2) }

fn first_square() -> Pattern { strip().pattern("first square", [(0, 0)]) }

fn strips(spellings: [Str]) -> Deck<Text> {
  cards = spellings.map(spelling => spelling.words().map(word => some(Text(word))))
  Deck<Text>.of(["a", "b", "c", "d"], strip(), strip().lines(), cards)
}

fn square_then_card(latest: Int) -> List<Prize> {
  [prize([first_square()], 1, 1), prize([strip().full_card()], 2, latest)]
}

test "a claim is judged by its prize's patterns" {
  deck = strips(["a b", "c d"])
  prizes = square_then_card(latest: 2)
  expect check_prize_claim(deck, prizes, prize: 1, card: 0, ["a", "b"]) == strip().full_card()
  expect check_prize_claim(deck, prizes, prize: 1, card: 1, ["a", "b"]) is none
  expect check_prize_claim(deck, prizes, prize: 0, card: 0, ["a"]) == first_square()
  expect check_prize_claim(deck, prizes, prize: 1, card: 0, ["a"]) is none
}

test "a claim gets the first of the prize's patterns that's complete" {
  prizes = [prize([strip().full_card(), first_square()], 1, 4)]
  expect check_prize_claim(strips(["a b"]), prizes, 0, 0, ["a", "b"]) == strip().full_card()
  expect check_prize_claim(strips(["a b"]), prizes, 0, 0, ["a", "c"]) == first_square()
}

test "a claim fails for a prize or a card that doesn't exist, or a pattern of another grid" {
  deck = strips(["a b", "c d"])
  prizes = square_then_card(latest: 2)
  missing = each(-1, 2)
  expect check_prize_claim(deck, prizes, missing, 0, ["a", "b"]) fails NoSuchPrize { .. }
  expect check_prize_claim(deck, prizes, 0, missing, ["a", "b"]) fails NoSuchCard { .. }

  foreign = [prize([Grid(3, 3).corners()], 1, 4)]
  expect check_prize_claim(deck, foreign, 0, 0, ["a"]) fails SetupError.pattern_of_other_grid(_)
}

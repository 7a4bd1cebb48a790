import ./grid { Grid }

// Plays for full cards, with a prize for each stretch.
fn play_pairs(
  calls: List<Int>,
  stretches: [(Int, Int)],
  one_per_card: Bool = true,
) -> PrizeRound<Int>? {
  grid = Grid(1, 2)
  deck = Deck<Int>.of([1, 2, 3, 4], grid, grid.lines(), [[1, 2], [1, 3], [4, 3]])
  prizes = stretches.map(((earliest, latest)) => Prize { patterns: grid.lines(), earliest, latest })
  play_prizes(deck, prizes, one_per_card, calls)
}

test "each prize has its winner, and the finishing turns of cards that are out of play too" {
  expect play_pairs([3, 1, 4, 2], [(1, 4), (3, 3)])?.wins == [
    Win { winner: 1, winning_turn: 2, finishing_turns: [4, 2, 3] },
    Win { winner: 2, winning_turn: 3, finishing_turns: [4, 2, 3] },
  ]
}

test "calls that tie for a later prize aren't a round" {
  expect play_pairs([1, 2, 4, 3], [(1, 4)]) is not none
  expect play_pairs([1, 2, 4, 3], [(1, 4), (1, 4)]) is none
}

test "nor are calls that give a prize outside its stretch" {
  expect play_pairs([3, 1, 4, 2], [(1, 4), each((1, 2), (4, 4))]) is none
}

test "nor are calls that give two prizes on one turn" {
  expect play_pairs([3, 1, 4, 2], [(1, 4), (1, 4)], one_per_card: false) is none
}

test "nor are calls that leave no card for a prize, or miss an item" {
  expect play_pairs([3, 1, 4, 2], [(1, 4), (1, 4), (1, 4), (1, 4)]) is none
  expect play_pairs([3, 1, 4], [(1, 4)]) is none
}

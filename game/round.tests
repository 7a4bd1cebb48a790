import ./grid { Grid }

fn pairs() -> Deck<Int> {
  Deck.of([1, 2, 3, 4], Grid(1, 2), Grid(1, 2).lines(), [[1, 2], [2, 3], [3, 4]])
}

test "a round has its winner and everyone's finishing turn, and later cards may tie" {
  calls: List<Int> = [4, 3, 1, 2]
  expect play(pairs(), calls)
    == Round { calls, winner: 2, winning_turn: 2, finishing_turns: [4, 4, 2] }
}

test "calls that tie for the first win aren't a round" {
  expect play(pairs(), [1, 3, 2, 4]) is none
}

test "nor are calls that miss, repeat or add an item" {
  wrong_calls: List<List<Int>> = [[1, 2, 3], [1, 2, 3, 3], [1, 2, 3, 5], [1, 2, 3, 4, 5]]
  expect play(pairs(), each(wrong_calls)) is none
}

import random

// Each card has one line, in a game of six items.
fn opening_of(cards: [List<Size>], latest: Size = 6) -> Opening {
  lines = List.filled_by(cards.size, card => Line { card, items: cards[card] })
  Opening(lines, 6, Stretch { earliest: 1, latest })
}

fn won_by(card: Size, items: List<Size>) -> List<Target> {
  [Target { line: Line { card, items }, winning_call: items[0] }]
}

fn Opening.calls(self) -> List<Size> { numbers(@item_count).filter(item => @has(item)) }

test "each aim starts afresh, at a line that wins alone by the latest turn" {
  var rng = random.new(1), winners = Set<Size>()
  var opening = opening_of([[0, 1], [1, 0], [2, 3], [3, 4], [0, 4, 5]], latest: 2)
  for _ in 0..50 {
    target = opening.aim([], one_per_card: true, edit rng) else panic("no target")
    expect opening.calls() == target.line.items and opening.turn() == 2
    _ = winners.add(target.line.card)
  }

  expect winners.keys().sorted() == [2, 3]
}

test "an earlier winner's line spoils the prize unless its card is out of play" {
  var rng = random.new(1), opening = opening_of([[0, 1], [1, 2]])
  expect opening.aim(won_by(0, [0, 1]), one_per_card: true, edit rng)?.winning_call == 2
  expect opening.calls() == [0, 1, 2] and opening.turn() == 3
  expect opening.aim(won_by(0, [0, 1]), one_per_card: false, edit rng) is none
}

test "an item's obstacles are the lines that it would complete, and the end of the stretch" {
  var rng = random.new(1), opening = opening_of([[0], [1, 2, 3], [1, 2, 3], [0, 4]], latest: 3)
  expect opening.aim([], one_per_card: false, edit rng)?.line.card == 0
  expect opening.cost(4) is none
  expect opening.cost(1) == 0 and opening.obstacle(1) == []

  expect opening.call(1) and opening.call(2) and not opening.call(3)
  expect opening.cost(3) == 3 and opening.obstacle(3) == [1, 2]
  expect opening.cost(5) == 1 and opening.obstacle(5) == [1, 2]
}

type Color = red | green | blue | black | white

test "a free square isn't an item that two cards share" {
  cards: List<Card<Int>> = [[1, none, 2], [3, none, 4], [4, none, 5]]
  expect largest_overlap([1, 2, 3, 4, 5], cards[..2]) == 0
  expect largest_overlap([1, 2, 3, 4, 5], cards) == 1
}

test "the largest overlap is that of some pair, and no pair has more" (cards: List<Card<Color>>) {
  var overlaps: List<Int> = [0]
  for at, first in cards {
    for second in cards[..at] {
      overlaps.push(second.count(square => square is not none and first.has(square)))
    }
  }

  expect largest_overlap(Color.all, cards) == overlaps.max()
}

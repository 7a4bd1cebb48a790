import ./grid { Grid }

fn is_even(items: List<Int>, cards: List<Card<Int>>) -> Bool {
  is_balanced(Deck.of(items, Grid(1, 2), Grid(1, 2).lines(), cards))
}

test "uses may differ by one, but not by two" {
  expect is_even([1, 2, 3], [[1, 2], [3, 1]])
  expect not is_even([1, 2, 3], [[1, 2], [3, 1], [1, 3], [2, 1]])
}

test "an item that's on no card counts too" {
  expect is_even([1, 2, 3], [[1, 2]])
  expect not is_even([1, 2, 3], [[1, 2], [2, 1]])
}

const numbers: List<Int> = [1, 2, 3, 4, 5, 6]

// The last square is free.
fn small_grid() -> Grid { Grid(2, 2, free: [(1, 1)]) }

fn deck_of(cards: List<Card<Int>>) -> Deck<Int> {
  Deck.of(numbers, small_grid(), small_grid().lines(), cards)
}

test "a deck measures its cards' overlap" {
  expect deck_of([[1, 2, 3, none]]).overlap == 0
  expect deck_of([[1, 2, 3, none], [4, 5, 6, none], [6, 1, 4, none]]).overlap == 2
  expect deck_of([[1, 2, 3, none], [3, 2, 1, none]]).overlap == 3
}

test "a claim is judged by the card that's named" {
  deck = deck_of([[1, 2, 3, none], [4, 5, 6, none]])
  expect deck.check_claim(0, [3])?.name == "row 2"
  expect deck.check_claim(1, [3]) is none
  expect deck.check_claim(each(-1, 2), [3]) fails NoSuchCard { .. }
  expect deck.finishing_turns([3]) == [1, none]
}

test "of several complete patterns, a claim gets the first in the list, and not the first called" {
  grid = small_grid()
  cards: List<Card<Int>> = [[1, 2, 3, none]]
  expect deck_of(cards).check_claim(0, [3, 2, 1])?.name == "row 1"
  expect deck_of(cards).check_claim(0, [2, 3])?.name == "row 2"

  backward = Deck.of(numbers, grid, grid.lines().reversed(), cards)
  expect backward.check_claim(0, [1, 2, 3])?.name == "rising diagonal"
}

test "a card has to fill the grid with different items from the list" {
  bad_cards: List<Card<Int>> = [
    [1, 2, 1, none],
    [1, 2, 7, none],
    [1, 2, 3, 4],
    [1, none, 3, none],
    [1, 2, 3],
    [1, 2, 3, none, 4],
  ]

  expect deck_of([[4, 5, 6, none], each(bad_cards)]) fails CardError.bad_card(1)
}

test "a card can't be in a deck twice" {
  expect deck_of([[1, 2, 3, none], [4, 5, 6, none], [1, 2, 3, none]]) fails CardError.repeated_card(
    2
  )
}

test "items that can't make a card are refused" {
  grid = small_grid()
  expect check_setup([1, 2, 3, 2], grid, grid.lines()) fails :repeated_item(3)
  expect check_setup([1, 2], grid, grid.lines()) fails :too_few_items(3)
}

test "patterns that can't make a game are refused" {
  grid = small_grid()
  expect check_setup(numbers, grid, []) fails :no_patterns
  expect check_setup(numbers, grid, [Grid(1, 4).corners()]) fails :pattern_of_other_grid("corners")
  expect check_setup(numbers, grid, [grid.pattern("gift", [(1, 1)])]) fails :pattern_needs_no_call(
    "gift"
  )
  expect check_setup(numbers, grid, [grid.pattern("empty", [])]) fails :pattern_needs_no_call(
    "empty"
  )
}

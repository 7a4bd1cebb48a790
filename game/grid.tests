fn squares_of(patterns: [Pattern]) -> List<List<Size>> { patterns.map(pattern => pattern.squares) }

test "the classic grid holds 24 items around a free center" {
  grid = Grid(5, 5, free: [(2, 2)])
  expect grid.items_per_card() == 24
  expect grid.is_free.find(true) == 12
}

test "a square grid's lines are its rows, columns and diagonals" {
  expect Grid(3, 3).lines().map(line => "{line.name} {line.squares}") == [
    "row 1 [0, 1, 2]",
    "row 2 [3, 4, 5]",
    "row 3 [6, 7, 8]",
    "column 1 [0, 3, 6]",
    "column 2 [1, 4, 7]",
    "column 3 [2, 5, 8]",
    "falling diagonal [0, 4, 8]",
    "rising diagonal [2, 4, 6]",
  ]
}

test "an oblong grid has no diagonals" {
  expect squares_of(Grid(2, 3).lines()) == [[0, 1, 2], [3, 4, 5], [0, 3], [1, 4], [2, 5]]
}

test "a strip is one line" {
  expect squares_of(Grid(1, 3).lines()) == [[0, 1, 2]]
  expect squares_of(Grid(3, 1).lines()) == [[0, 1, 2]]
  expect squares_of(Grid(1, 1).lines()) == [[0]]
}

test "any two lines has a pattern for each pair of lines, crossing or not" {
  pairs = Grid(2, 3).two_lines().map(pair => "{pair.name} {pair.squares}")
  expect pairs == [
    "row 1 and row 2 [0, 1, 2, 3, 4, 5]",
    "row 1 and column 1 [0, 1, 2, 3]",
    "row 1 and column 2 [0, 1, 2, 4]",
    "row 1 and column 3 [0, 1, 2, 5]",
    "row 2 and column 1 [0, 3, 4, 5]",
    "row 2 and column 2 [1, 3, 4, 5]",
    "row 2 and column 3 [2, 3, 4, 5]",
    "column 1 and column 2 [0, 1, 3, 4]",
    "column 1 and column 3 [0, 2, 3, 5]",
    "column 2 and column 3 [1, 2, 4, 5]",
  ]

  expect Grid(5, 5, free: [(2, 2)]).two_lines().size == 66
  expect Grid(2, 2).two_lines().size == 15
}

test "a strip has no two lines" {
  expect each(Grid(1, 3), Grid(3, 1), Grid(1, 1)).two_lines() == []
}

test "corners, the full card and a pattern of one's own name each square once" {
  grid = Grid(2, 3)
  expect grid.corners().squares == [0, 2, 3, 5]
  expect Grid(1, 3).corners().squares == [0, 2]
  expect grid.full_card().squares == [0, 1, 2, 3, 4, 5]
  expect grid.pattern("V", [(0, 2), (1, 1), (0, 0), (1, 1)]).squares == [0, 2, 4]
}

test "a pattern fits only a grid of its own size" {
  corners = Grid(2, 3).corners()
  expect Grid(2, 3, free: [(0, 0)]).fits(corners)
  expect not Grid(3, 2).fits(corners) and not Grid(3, 3).fits(corners)
  expect not Grid(2, 4).fits(corners)
}

test "a grid with no room for an item is refused" {
  expect Grid(each(0, -1), each(3, -1)) fails :bad_size
  expect Grid(3, 0) fails :bad_size
  expect Grid(Int.max_value(), each(1, 2)) fails :bad_size
  expect Grid(1, 2, free: [(0, 0), (0, 1)]) fails :all_free
}

test "a place outside the grid is refused" {
  place = each((2, 0), (0, 3), (-1, 0), (0, -1))
  expect Grid(2, 3, free: [place]) fails :outside_grid(_)
  expect Grid(2, 3).pattern("stray", [place]) fails :outside_grid(_)
}

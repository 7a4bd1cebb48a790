// The shape of a card, and the patterns that win on it.

// A row and a column. Both count from 0 at the top left.
pub type Place = (Int, Int)

// A grid's squares are numbered from 0 in reading order. A free square holds no item, and counts as
// marked from the start.
pub type Grid {
  pub readonly rows: Size,
  pub readonly columns: Size,
  pub readonly is_free: List<Bool>,
} where rows >= 1 and columns >= 1 and is_free.size == rows * columns

// Squares that win once they're all marked. A pattern keeps the size of the grid that made it,
// since its squares' numbers would mean other places on a grid of another size.
pub type Pattern {
  pub readonly name: Text,
  pub readonly squares: List<Size>,
  rows: Size,
  columns: Size,
}
  claim @squares.all_distinct(square => square)
  claim every square in @squares { square < @rows * @columns }

// Without this, its private fields would keep other packages from comparing a pattern or a deck.
Pattern is Equal

pub type GridError = bad_size | outside_grid(Place) | all_free

pub GridError is Shown {
  fn text(self) -> Text {
    match self {
      :bad_size => "a grid needs at least one row and one column, and has to fit in memory"
      :outside_grid((row, column)) => "row {row}, column {column} is outside the grid"
      :all_free => "a grid needs a square that isn't free"
    }
  }
}

// Returns a grid such as the classic `Grid(5, 5, free: [(2, 2)])`.
pub fn Grid.new(rows: Int, columns: Int, free: [Place] = []) -> Grid fails GridError {
  claim if succeeds { result.rows == rows and result.columns == columns }
  claim if succeeds {
    every square, is_free in result.is_free { is_free == lists_square(free, square, columns) }
  }

  // Bad input is refused, and a refusal names a real fault.
  claim if succeeds {
    result.is_free.has(false) and every place in free { is_inside(place, rows, columns) }
  }

  claim if fails :bad_size { rows < 1 or columns < 1 or rows * columns > 1 << 56 }
  claim if fails :outside_grid(place) { free.has(place) and not is_inside(place, rows, columns) }
  claim if fails :all_free {
    every square in 0..rows * columns { lists_square(free, square, columns) }
  }

  if rows < 1 or columns < 1 or Size.of(max(rows, columns)) is none { fail :bad_size }
  square_count = Size.of(rows.checked_mul(columns) else fail :bad_size) else fail :bad_size
  var grid = Grid { rows, columns, is_free: List.filled(square_count, false) }
  for place in free { grid.is_free[grid.square_at(place)] = true }
  if grid.items_per_card() == 0 { fail :all_free }
  grid
}

pub fn Grid.items_per_card(self) -> Size {
  claim result == @is_free.count_of(false)

  @is_free.count(is_free => not is_free)
}

// Returns the number of the square at a place, which is also its position in a card.
pub fn Grid.square_at(self, place: Place) -> Size fails GridError {
  claim succeeds == (0 <= place.0 < @rows and 0 <= place.1 < @columns)
  claim if succeeds {
    result == place.0 * @columns + place.1 and result < @is_free.size
  }

  claim if fails problem { problem == :outside_grid(place) }

  (row, column) = place
  if not (0 <= row < @rows and 0 <= column < @columns) { fail :outside_grid(place) }
  row * @columns + column
}

// Returns a pattern of your own.
pub fn Grid.pattern(self, name: Str, places: [Place]) -> Pattern fails GridError {
  claim succeeds == every place in places { is_inside(place, @rows, @columns) }
  claim if succeeds { @fits(result) and result.name == name }
  claim if succeeds {
    every square: Size {
      result.squares.has(square) == lists_square(places, square, @columns)
    }
  }

  claim if fails problem {
    problem is :outside_grid(place) and places.has(place) and not is_inside(place, @rows, @columns)
  }

  var squares = List<Size>()
  for place in places { squares.push(@square_at(place)) }
  @pattern_of(name, squares)
}

// Returns each row, each column and, if the grid is square, both diagonals. A grid that's a single
// row or column has just that line, or else any one call would win.
pub fn Grid.lines(self) -> List<Pattern> {
  spec row_count = if @columns > 1 or @rows == 1 { @rows } else { 0 }
  spec column_count = if @rows > 1 { @columns } else { 0 }
  spec has_diagonals = @rows == @columns and @rows > 1

  claim result.size > 0 and every line in result { @fits(line) }
  claim result.size == row_count + column_count + if has_diagonals { 2 } else { 0 }
  claim every row in 0..row_count { @is_line(result[row], (row, 0), (0, 1), @columns) }
  claim every column in 0..column_count {
    @is_line(result[row_count + column], (0, column), (1, 0), @rows)
  }

  claim if has_diagonals {
    @is_line(result[result.size - 2], (0, 0), (1, 1), @rows)
      and @is_line(result[result.size - 1], (0, @columns - 1), (1, -1), @rows)
  }

  var lines = List<Pattern>()
  if @columns > 1 or @rows == 1 {
    for row in 0..@rows {
      invariant lines.size == row
        and every done, line in lines { @is_line(line, (done, 0), (0, 1), @columns) }

      lines.push(@line("row {row + 1}", row * @columns, 1, @columns))
    }
  }

  if @rows > 1 {
    for column in 0..@columns {
      invariant every done in 0..column {
        @is_line(lines[row_count + done], (0, done), (1, 0), @rows)
      }

      lines.push(@line("column {column + 1}", column, @columns, @rows))
    }
  }

  if @rows == @columns and @rows > 1 {
    lines.push(@line("falling diagonal", 0, @columns + 1, @rows))
    lines.push(@line("rising diagonal", @columns - 1, @columns - 1, @rows))
  }

  lines
}

// Returns a pattern for each pair of the usual lines, which may cross. A grid with one line has
// none.
pub fn Grid.two_lines(self) -> List<Pattern> {
  spec usual = @lines()

  claim 2 * result.size == usual.size * (usual.size - 1) and every pair in result { @fits(pair) }
  claim every a in 0..usual.size {
    every b in a + 1..usual.size { has_join(result, usual[a], usual[b]) }
  }

  claim every pair in result { joins_two_of(pair, usual) }

  lines = @lines()
  var pairs = List<Pattern>()
  for at, first in lines {
    for other in at + 1..lines.size {
      invariant 2 * pairs.size == at * (2 * lines.size - at - 1) + 2 * (other - at - 1)
      invariant every pair in pairs { @fits(pair) and joins_two_of(pair, lines) }
      invariant every b in at + 1..other { has_join(pairs, first, lines[b]) }

      second = lines[other]
      pairs.push(@pattern_of("{first.name} and {second.name}", first.squares + second.squares))
    }
  }

  pairs
}

pub fn Grid.corners(self) -> Pattern {
  claim @fits(result)
  claim every square: Size {
    result.squares.has(square) == lists_square(
      [(0, 0), (0, @columns - 1), (@rows - 1, 0), (@rows - 1, @columns - 1)],
      square,
      @columns,
    )
  }

  @pattern_of("corners", [0, @columns - 1, @is_free.size - @columns, @is_free.size - 1])
}

pub fn Grid.full_card(self) -> Pattern {
  claim @fits(result) and every square in 0..@is_free.size { result.squares.has(square) }

  @line("full card", 0, 1, @is_free.size)
}

// Says whether a pattern was made for a grid of this size.
pub fn Grid.fits(self, pattern: Pattern) -> Bool {
  claim result == (pattern.rows == @rows and pattern.columns == @columns)

  pattern.rows == @rows
    and pattern.columns == @columns
    and pattern.squares.all(square => square < @is_free.size)
}

fn Grid.line(self, name: Str, first: Size, step: Size, length: Size) -> Pattern {
  require length >= 1 and first + (length - 1) * step < @is_free.size
  claim @fits(result)
  claim every square: Size {
    result.squares.has(square) == any i in 0..length { square == first + i * step }
  }

  @pattern_of(name, List<Size>.filled_by(length, i => first + i * step))
}

fn Grid.pattern_of(self, name: Str, take squares: List<Size>) -> Pattern {
  proved require every square in squares { square < @is_free.size }
  claim every square: Size { result.squares.has(square) == (old squares).has(square) }

  squares.sort()
  squares.dedup()
  Pattern { name, squares, rows: @rows, columns: @columns }
}

// This is what `fits` says. If a `proved require` called that ordinary function, a user's release
// couldn't prove the guards that rely on it.
pub spec fn is_made_for(pattern: Pattern, grid: Grid) -> Bool {
  pattern.rows == grid.rows and pattern.columns == grid.columns
}

// The pattern has just the `length` places that begin at `start`, and are each a `step` further on.
spec fn Grid.is_line(self, pattern: Pattern, start: Place, step: Place, length: Int) -> Bool {
  every square: Size {
    pattern.squares.has(square) == any i in 0..length {
      square == (start.0 + i * step.0) * @columns + start.1 + i * step.1
    }
  }
}

spec fn joins(pair: Pattern, first: Pattern, second: Pattern) -> Bool {
  every square: Size {
    pair.squares.has(square) == (first.squares.has(square) or second.squares.has(square))
  }
}

spec fn has_join(pairs: [Pattern], first: Pattern, second: Pattern) -> Bool {
  any pair in pairs { joins(pair, first, second) }
}

spec fn joins_two_of(pair: Pattern, lines: [Pattern]) -> Bool {
  any a in 0..lines.size {
    any b in a + 1..lines.size { joins(pair, lines[a], lines[b]) }
  }
}

spec fn is_inside(place: Place, rows: Int, columns: Int) -> Bool {
  0 <= place.0 < rows and 0 <= place.1 < columns
}

spec fn lists_square(places: [Place], square: Int, columns: Int) -> Bool {
  any place in places { place.0 * columns + place.1 == square }
}
